// A dialog that lists real pages, busiest first.
import fields
import icons { Icon }
import extra/data_table { Column, column }
import ../rules/pages { Page }
import ./figures { Address }
import ./table_dialog { TableDialog }

data Row { page: Text, visits: Int }
pub Row is fields.Fields

pub view PageList(
  title: Str,
  pages: List<Page>,
  removable: Set<Text> = Set(),
  on.remove: Text,
  on.close,
) {
  live columns = [
    column("page", "Page", cell_class: "wrap"),
    column("visits", "Visits", searchable: false),
    Column { ..data_table.actions_column("Remove"), hidden: removable.is_empty() },
  ]
  live table = data_table.table(
    pages.map(page => Row { page: page.name, visits: page.visits }),
    row => row.page,
    @columns,
    default_sort: "-visits",
  )

  <TableDialog class="page-list" title={title} table={@table} on.close={on.close()}>
    <data_table.Table table={@table} label={title} empty="There are no pages.">
      view cell(row, field) {
        match field {
          "page" => <Address text={row.page}/>
          "visits" => "{row.visits.with_commas()}"
          else => if removable.has(row.page) {
            <button
              class="ghost icon small"
              aria-label="Remove {row.page}"
              on.click={on.remove(row.page)}
            >
              <Icon name={icons.x}/>
            </button>
          }
        }
      }
    </data_table.Table>
  </TableDialog>
}
