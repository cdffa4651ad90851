// A table of every neighbor on one side, for when there are more than the map has room for.
import fields
import icons { Icon }
import extra/data_table { DataTable, column }
import widgets/dialog
import ../rules/neighbors { Neighbor }
import ../rules/rates { rate }
import ../rules/tally { Tally }
import ./figures { RateCell, VisitsCell }

data Row { page: Text, visits: Int, bought: Int, rate: F64 }
pub Row is fields.Fields

fn row_for(neighbor: Neighbor) -> Row {
  tally = neighbor.tally
  Row { page: neighbor.page, visits: tally.visits, bought: tally.bought, rate: rate(tally) }
}

pub view AllNeighbors(title: Str, neighbors: List<Neighbor>, on.pick: Text, on.close) {
  live columns = [
    column("page", "Page", cell_class: "wrap"),
    column("visits", "Visits", searchable: false),
    column("bought", "Later bought", searchable: false),
    column("rate", "Rate", searchable: false),
  ]
  live table = data_table.table(
    neighbors.map(neighbor => row_for(neighbor)),
    row => row.page,
    @columns,
    default_sort: "-visits",
  )

  <dialog.Dialog class="all-neighbors" aria-label={title} on.close={on.close()}>
    <div class="heading">
      <h2>{title}</h2>
      <data_table.Search table={@table} label="Find a page" autofocus/>
      <button class="ghost icon" aria-label="Close" on.click={on.close()}>
        <Icon name={icons.x}/>
      </button>
    </div>
    <data_table.Table table={@table} label={title}>
      view cell(row, field) {
        tally = Tally { visits: row.visits, bought: row.bought }
        match field {
          "page" => <button class="link" aria-label="Add {row.page}" on.click={on.pick(row.page)}>
            {row.page}
          </button>
          "visits" => <VisitsCell tally={tally}/>
          "bought" => "{row.bought.with_commas()}"
          else => <RateCell tally={tally}/>
        }
      }
    </data_table.Table>
    <data_table.Footer table={@table}/>
  </dialog.Dialog>
}
