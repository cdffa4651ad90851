// A table of neighbors or trails, each with its visits, how many later bought, and their rate.
import fields
import extra/data_table { Column, column }
import ../rules/rates { rate }
import ../rules/tally { Tally }
import ./figures { RateCell, VisitsCell }

// `index` is the row's place before any sorting.
pub data TallyRow { index: Int, name: Text, visits: Int, bought: Int, rate: F64 }
pub TallyRow is fields.Fields

pub fn tally_rows(named: [(Text, Tally)]) -> List<TallyRow> {
  List.filled_by(named.size, index => {
    (name, tally) = named[index]
    TallyRow { index, name, visits: tally.visits, bought: tally.bought, rate: rate(tally) }
  })
}

pub fn tally_columns(name_label: Str) -> List<Column> {
  [
    column("name", name_label, cell_class: "wrap"),
    column("visits", "Visits", searchable: false),
    column("bought", "Later bought", searchable: false),
    column("rate", "Rate", searchable: false),
  ]
}

// `other_cell` draws the name, and any column that the caller has added.
pub view TallyTable(
  table: data_table.table<TallyRow>,
  label: Str,
  empty: Str = "",
  other_cell: view(TallyRow, Text),
) {
  <data_table.Table table={table} label={label} empty={empty}>
    view header(index, shown) {
      <data_table.Header
        table={table}
        index={index}
        column={shown}
        class.over-rates={shown.field == "rate"}
      />
    }
    view cell(row, field) {
      tally = Tally { visits: row.visits, bought: row.bought }
      match field {
        "visits" => <VisitsCell tally={tally}/>
        "bought" => <span class="bought">{row.bought.with_commas()}</span>
        "rate" => <RateCell tally={tally}/>
        else => other_cell(row, field)
      }
    }
  </data_table.Table>
}
