// A dialog that lists real pages, busiest first.
import fields
import icons { Icon }
import extra/data_table { Column, column }
import widgets/dialog
import ../rules/pages { Page }
import ./figures { Address }

data Row { page: Text, visits: Int }
pub Row is fields.Fields

pub view PageList(
  title: Str,
  pages: List<Page>,
  removable: Set<Text> = Set(),
  on.remove: Text,
  on.close,
) {
  live columns = [
    column("page", "Page", cell_class: "wrap"),
    column("visits", "Visits", searchable: false),
    Column { ..data_table.actions_column("Remove"), hidden: removable.is_empty() },
  ]
  live table = data_table.table(
    pages.map(page => Row { page: page.name, visits: page.visits }),
    row => row.page,
    @columns,
    default_sort: "-visits",
  )

  <dialog.Dialog class="page-list" aria-label={title} on.close={on.close()}>
    <div class="heading">
      <h2>{title}</h2>
      <data_table.Search table={@table} label="Find a page" autofocus/>
      <button class="ghost icon" aria-label="Close" on.click={on.close()}>
        <Icon name={icons.x}/>
      </button>
    </div>
    <data_table.Table table={@table} label={title} empty="There are no pages.">
      view cell(row, field) {
        match field {
          "page" => <Address text={row.page}/>
          "visits" => "{row.visits.with_commas()}"
          else => if removable.has(row.page) {
            <button
              class="ghost icon small"
              aria-label="Remove {row.page}"
              on.click={on.remove(row.page)}
            >
              <Icon name={icons.x}/>
            </button>
          }
        }
      }
    </data_table.Table>
    <data_table.Footer table={@table}/>
  </dialog.Dialog>
}
