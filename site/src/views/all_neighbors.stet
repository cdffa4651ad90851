// A table of every neighbor on one side, for when there are more than the map has room for.
import extra/data_table
import ../rules/neighbors { Neighbor }
import ./table_dialog { TableDialog }
import ./tally_table { TallyTable, tally_columns, tally_rows }

pub view AllNeighbors(title: Str, neighbors: List<Neighbor>, on.pick: Text, on.close) {
  live table = data_table.table(
    tally_rows(neighbors.map(neighbor => (neighbor.page, neighbor.tally))),
    row => row.name,
    tally_columns("Page"),
    default_sort: "-visits",
  )

  <TableDialog class="all-neighbors" title={title} table={@table} on.close={on.close()}>
    <TallyTable table={@table} label={title}>
      view other_cell(row, _) {
        <button class="link" aria-label="Add {row.name}" on.click={on.pick(row.name)}>
          {row.name}
        </button>
      }
    </TallyTable>
  </TableDialog>
}
