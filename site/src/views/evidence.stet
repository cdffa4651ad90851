// The visits behind the figures, so that someone can check any of them by eye.
import fields
import icons { Icon }
import extra/data_table { Query, column }
import widgets/tabs
import ../rules/followers { list_followers }
import ../rules/story { Beat, View, tell }
import ../rules/tally { Outcome }
import ../state/dataset
import ../state/explorer
import ../state/purchase_pages
import ./figures { counted, utc_text }

const rows_on_a_page = 10

// `index` is the visit's place in the dataset.
data Row { index: Int, visitor: Text, started: Moment, outcome: Outcome }
pub Row is fields.Fields

table OutcomeTab | title: Str           | outcome: Outcome? {
  everyone       | "All"                | none
  later          | "Bought later"       | :bought_later
  before         | "Bought only before" | :bought_only_before
  unbought       | "Didn't buy"         | :did_not_buy
}

fn OutcomeTab.lists(self, row: Row) -> Bool { @outcome is none or @outcome == row.outcome }

fn trail_rows() -> List<Row> {
  list_followers(dataset.visits, explorer.trail, purchase_pages.in_force).map(follower => {
    first = dataset.visits[follower.index].first()
    Row {
      index: follower.index,
      visitor: first.visitor,
      started: first.time,
      outcome: follower.outcome,
    }
  })
}

pub view Evidence() {
  var selected = OutcomeTab.everyone
  live rows = trail_rows()

  <section class="card panel evidence" aria-label="Visits">
    <hgroup>
      <h2>"The visits behind the numbers"</h2>
      <p>
        "Each of these contains the whole trail in order. Its steps are numbered where it first took them."
      </p>
    </hgroup>
    <tabs.Tabs
      id="outcomes"
      aria-label="Outcome"
      items={OutcomeTab.all}
      selected={@selected}
      on.select={@selected = value}
    >
      view label(tab) {
        "{tab.title} " <span class="badge">{@rows.count(row => tab.lists(row)).with_commas()}</span>
      }
    </tabs.Tabs>
    <tabs.Panel id="outcomes">
      <VisitTable
        key={(@selected, explorer.trail.text())}
        rows={@rows.filter(row => @selected.lists(row))}
      />
    </tabs.Panel>
  </section>
}

view VisitTable(rows: List<Row>) {
  var query = Query { page_size: rows_on_a_page }
  live columns = [
    column("visitor", "Visitor", width: 130, cell_class: "wrap"),
    column("started", "Began (UTC)", width: 200),
    column("pages", "Pages", cell_class: "wrap", has_data: false),
  ]
  live table =
    data_table.table(rows, row => "{row.index}", @columns, @query, on.query: @query = value)

  <data_table.Table table={@table} label="Visits" empty="There are no such visits.">
    view cell(row, field) {
      match field {
        "visitor" => <span class="visitor">{row.visitor}</span>
        "started" => <span class="started">{utc_text(row.started)}</span>
        else => <Story index={row.index}/>
      }
    }
  </data_table.Table>
  <data_table.Footer table={@table}/>
}

view Story(index: Int) {
  visit = dataset.visits.get(index) else return

  <ol class="story">
    for at, beat in tell(visit, explorer.trail, purchase_pages.in_force) key at {
      match beat {
        :view(seen) => <PageView seen={seen}/>
        :folded(count) => <li class="folded">{counted(count, "other view")}</li>
      }
    }
  </ol>
}

view PageView(seen: View) {
  <li
    class.taken={seen.step is not none}
    class.credited={seen.purchase == :credited}
    class.too-early={seen.purchase == :too_early}
  >
    if seen.step is some(step) { <b>"{step + 1} "</b> }
    if seen.purchase is not none { <Icon name={icons.shopping_bag}/> }
    {seen.page}
    if seen.more > 0 { <span class="merged">" +{seen.more.with_commas()}"</span> }
    if seen.purchase == :too_early { <small>" (not credited)"</small> }
  </li>
}
