// The fields with which someone corrects the guess at how their events are written.
import ../input/format { Format, has_header, has_year_last }
import ../state/draft

pub view FormatFields() {
  live format = draft.format

  <div class="format">
    <ColumnChoice
      label="Visitor"
      column={@format.visitor}
      on.choose={draft.correct(Format { ..@format, visitor: value })}
    />
    <ColumnChoice
      label="Time"
      column={@format.time}
      on.choose={draft.correct(Format { ..@format, time: value })}
    />
    <ColumnChoice
      label="Page"
      column={@format.page}
      on.choose={draft.correct(Format { ..@format, page: value })}
    />
    if draft.columns > 3 or @format.event_type is not none {
      <label>
        "Event type"
        <select
          value={@format.event_type}
          on.change={draft.correct(Format { ..@format, event_type: value })}
        >
          <option value="">"None"</option>
          <ColumnOptions/>
        </select>
      </label>
    }
  </div>
  <div class="switches">
    <label>
      <input
        type="checkbox"
        checked={@format.tidies_addresses}
        on.change={draft.correct(Format { ..@format, tidies_addresses: checked })}
      />
      "Ignore the site's name and the ?query in addresses"
    </label>
    if has_year_last(draft.rows, @format.time) {
      <label>
        <input
          type="checkbox"
          checked={@format.is_day_first}
          on.change={draft.correct(Format { ..@format, is_day_first: checked })}
        />
        "Dates have the day before the month"
      </label>
    }
  </div>
}

view ColumnChoice(label: Str, column: Int, on.choose: Int) {
  <label>
    {label}
    <select value={column} on.change={on.choose(value)}><ColumnOptions/></select>
  </label>
}

view ColumnOptions() {
  for column in 0..max(3, draft.columns) {
    name = if has_header(draft.rows) { draft.rows[0].cell(column) } else { "" }
    <option value={column}>
      if name.is_empty() { "Column {column + 1}" } else { {name} }
    </option>
  }
}
