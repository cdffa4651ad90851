// The pinned trails in one table, on a shared scale.
import browser
import csv
import icons { Icon }
import extra/data_table
import ../rules/rates { is_small, likely_range, percent, rate }
import ../rules/trail { Trail }
import ../state/explorer
import ../state/pins { Pin }
import ./figures { TrailWords, counted }
import ./tally_table { TallyTable, tally_columns, tally_rows }

pub view PinButton() {
  live is_pinned = pins.trails.has(explorer.trail)

  <button
    class="small"
    aria-pressed={@is_pinned}
    data-tip="Keep this trail in the comparison below"
    on.click={pins.toggle(explorer.trail)}
  >
    <Icon name={icons.pin}/>
    if @is_pinned { "Pinned" } else { "Pin" }
  </button>
}

pub view Comparison() {
  live columns = tally_columns("Trail") + [data_table.actions_column("Unpin")]
  live rows = tally_rows(pins.shown.map(pin => (pin.trail.text(), pin.tally)))
  live table = data_table.table(@rows, row => row.name, @columns)

  <section class="card panel comparison" aria-label="Pinned trails" tabindex="-1">
    <header>
      <hgroup>
        <h2>"Compare trails"</h2>
        <p>
          "The upright line is the {percent(rate(explorer.baseline))} of all visits that bought. A gap between trails doesn't show what caused it."
        </p>
      </hgroup>
      <button
        class="ghost"
        disabled={pins.shown.is_empty()}
        on.click={Files.download(File([csv_text(pins.shown)], "trails.csv"))}
      >
        <Icon name={icons.download}/>"Download CSV"
      </button>
    </header>
    <TallyTable
      table={@table}
      label="Pinned trails"
      empty="Pin a trail, and it will be listed here."
    >
      view other_cell(row, field) {
        if pins.shown.get(row.index) is some(pin) { <PinCell pin={pin} field={field}/> }
      }
    </TallyTable>
    if @table.page_count > 1 { <data_table.Footer table={@table}/> }
    if pins.hidden_by_groups > 0 {
      <p class="hidden-pins">
        "{counted(pins.hidden_by_groups, "pin")} "
        if pins.hidden_by_groups == 1 {
          "is hidden because one of its pages is in a group."
        } else {
          "are hidden because each has a page that's in a group."
        }
      </p>
    }
  </section>
}

view PinCell(pin: Pin, field: Str) {
  match field {
    "name" => <button
      class="plain open"
      aria-label="Open {pin.trail.text()}"
      aria-current={pin.trail == explorer.trail}
      on.click={open(pin.trail)}
    >
      <TrailWords trail={pin.trail}/>
    </button>
    else => <button
      class="ghost icon small"
      aria-label="Unpin {pin.trail.text()}"
      on.click={pins.unpin(pin.trail)}
    >
      <Icon name={icons.x}/>
    </button>
  }
}

fn open(trail: Trail) {
  explorer.show(trail)
  Window.scroll_to("finding")
}

fn csv_text(shown: [Pin]) -> Text {
  var sheet = csv.Writer.for_people(',')
  sheet.write_row(["Trail", "Visits", "Later bought", "Rate", "Likely range", "Small sample"])
  for pin in shown {
    tally = pin.tally
    (rate_text, range) = if tally.visits == 0 {
      ("", "")
    } else {
      (percent(rate(tally)), likely_range(tally).text())
    }

    sheet.write_row([
      pin.trail.text(),
      "{tally.visits}",
      "{tally.bought}",
      rate_text,
      range,
      if is_small(tally) { "yes" } else { "no" },
    ])
  }

  // Excel needs this mark to read the arrows.
  "\u{feff}{sheet.take_text()}"
}
