// Works out which column holds what. It's only a guess, which the person can correct.
import json { Json }
import ./sheet { Row }
import ./timestamps { day_and_month, read_time }

// The first three are the positions of columns. `event_type` is that of a column which tells page
// views from purchases and other events, if there is one.
pub data Format {
  visitor: Int = 0,
  time: Int = 1,
  page: Int = 2,
  event_type: Int? = none,
  is_day_first: Bool = false,
  tidies_addresses: Bool = true,
}

// Saved work has the name that the field had at first.
pub Format is Json { event_type as "action" }

pub type EventType = page_view | purchase | other

pub fn read_event_type(cell: Str) -> EventType {
  match without_case_or_gaps(cell) {
    "" | "page" | "view" | "pageview" | "$pageview" | "pageviewed" | "screenview" => :page_view
    "purchase" | "purchased" | "buy" | "order" | "transaction" => :purchase
    "ordercompleted" | "checkoutcompleted" => :purchase
    else => :other
  }
}

// What a column's name may contain, with the likeliest first.
const time_words: List<Text> = ["timestamp", "time", "date", "when"]
const page_words: List<Text> = ["path", "url", "page", "screen"]
const address_words: List<Text> = ["path", "location", "url", "page", "screen"]

const visitor_words: List<Text> = [
  "visitor", "pseudo", "anonym", "distinct", "client", "user", "session", "customer", "id",
]

const type_words: List<Text> = ["event", "action", "type"]

// A name with one of these is about something other than who viewed which page and when, as
// "referrer_url" and "user_agent" are.
const misleading_words: List<Text> = [
  "refer", "landing", "entry", "exit", "prev", "first", "start", "agent", "type", "country",
  "eventid",
]

const rows_to_look_at = 50

// A first row names the columns if there's no time anywhere in it.
pub fn has_header(rows: [Row]) -> Bool {
  rows.first() is some(row) and row.cells.size > 1 and not row.cells.any(cell => is_time(cell))
}

// The numbers of the lines that have more cells than the header, as an unquoted comma gives them.
pub fn overlong_lines(rows: [Row]) -> List<Int> {
  if not has_header(rows) { return [] }
  width = rows[0].width()
  rows.filter_map(row => if row.width() > width { row.line } else { none })
}

pub fn guess_format(rows: [Row]) -> Format {
  claim if not has_header(rows) { result.event_type == first_view_column(rows) }
  claim result.event_type != result.visitor

  first = rows[..min(rows.size, rows_to_look_at)]
  names = if has_header(rows) { rows[0].cells.map(name => without_case_or_gaps(name)) } else { [] }
  fair_names: List<Text> = names.map(name => if is_misleading(name) { "" } else { name })
  var free = List.filled_by(column_count(rows), column => column)

  unnamed_type = if has_header(rows) { none } else { first_view_column(rows) }
  free.retain(column => column != unnamed_type)

  // Each column is chosen by its name if it has one, and otherwise by what it holds.
  times = columns_with(first, free, cell => is_time(cell))
  written_times = columns_with(first, times, cell => cell.has(':'))
  time = named(fair_names, times, time_words) else written_times.first() else times.last() else 1
  free.retain(column => column != time)

  addresses = columns_with(first, free, cell => cell.starts_with("/") or cell.starts_with("http"))
  page = named(fair_names, addresses, address_words)
    else named(fair_names, free, page_words)
    else addresses.first()
    else free.get(1)
    else 2
  free.retain(column => column != page)

  // If the type took the last free column, an empty one shows that the lines have no visitor.
  last_resort = if unnamed_type is some(column) { max(column_count(rows), column + 1) } else { 0 }
  visitor = named(fair_names, free, visitor_words) else free.first() else last_resort
  prove visitor != unnamed_type
  free.retain(column => column != visitor)

  // A column such as "page_type" may hold the word "order" without being about events.
  free.retain(column => named(names, [column], address_words) is none)
  free.retain(column => named(names, [column], type_words) is not none)

  prove not free.has(visitor)

  // Page views may leave this column blank, and the first purchase can be a long way down.
  event_type = unnamed_type else type_column(first, names, free) else type_column(rows, names, free)
  Format { visitor, time, page, event_type, is_day_first: looks_day_first(rows, time) }
}

fn type_column(rows: [Row], names: [Text], columns: [Int]) -> Int? {
  claim if result is some(column) { columns.has(column) }

  typed = columns_with(rows, columns, cell => cell != "" and read_event_type(cell) != :other)
  named(names, typed, type_words)
}

// The first column that has a cell reading "page_view" or "pageview", on any row.
fn first_view_column(rows: [Row]) -> Size? {
  rows
    .filter_map(row => row.cells.find_where(cell => {
      cell.equals_no_case_ascii("page_view") or cell.equals_no_case_ascii("pageview")
    }))
    .min()
}

pub fn column_count(rows: [Row]) -> Size {
  rows[..min(rows.size, rows_to_look_at)].map(row => row.cells.size).max() else 0
}

// Whether the times have dates such as 3/4/2026, which can be read in two ways.
pub fn has_year_last(rows: [Row], time: Int) -> Bool {
  rows[..min(rows.size, rows_to_look_at)].any(row => day_and_month(row.cell(time)) is not none)
}

fn looks_day_first(rows: [Row], time: Int) -> Bool {
  if not has_year_last(rows, time) { return false }
  for row in rows {
    (first, second) = day_and_month(row.cell(time)) else continue
    if first > 12 or row.cell(time).cut(' ').0.has('.') { return true }
    if second > 12 { return false }
  }

  false
}

pub fn without_case_or_gaps(name: Str) -> Text {
  name.lower_ascii().replace("_", "").replace(" ", "")
}

fn is_misleading(name: Str) -> Bool { misleading_words.any(word => name.contains(word)) }

fn is_time(cell: Str) -> Bool {
  read_time(cell, false) is not none or read_time(cell, true) is not none
}

fn columns_with(rows: [Row], columns: [Int], fits: fn(Str) -> Bool) -> List<Int> {
  columns.filter(column => rows.any(row => fits(row.cell(column))))
}

fn named(names: [Text], columns: [Int], words: [Text]) -> Int? {
  claim if result is some(column) { columns.has(column) }

  for word in words {
    for column in columns {
      if names.get(column) is some(name) and name.contains(word) { return column }
    }
  }

  none
}
