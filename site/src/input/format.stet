// Works out which column holds what. It's only a guess, which the person can correct.
import json { Json }
import ./sheet { Row }
import ./timestamps { day_and_month, read_time }

// The first three are the positions of columns. `event_type` is that of a column which tells page
// views from purchases and other events, if there is one.
pub data Format {
  visitor: Int = 0,
  time: Int = 1,
  page: Int = 2,
  event_type: Int? = none,
  is_day_first: Bool = false,
  tidies_addresses: Bool = true,
}

// Saved work has the name that the field had at first.
pub Format is Json { event_type as "action" }

pub type EventType = page_view | purchase | other

pub fn read_event_type(cell: Str) -> EventType {
  match without_case_or_gaps(cell) {
    "" | "page" | "view" | "pageview" | "$pageview" | "pageviewed" | "screenview" => :page_view
    "purchase" | "purchased" | "buy" | "order" | "transaction" => :purchase
    "ordercompleted" | "checkoutcompleted" => :purchase
    else => :other
  }
}

// What a column's name may contain, with the likeliest first.
const time_words: List<Text> = ["timestamp", "time", "date", "when"]
const page_words: List<Text> = ["path", "url", "page", "screen"]
const address_words: List<Text> = ["path", "location", "url", "page", "screen"]

const visitor_words: List<Text> = [
  "visitor", "pseudo", "anonym", "distinct", "client", "user", "session", "customer", "id",
]

const type_words: List<Text> = ["event", "action", "type"]

// A name with one of these is about something other than who viewed which page and when, as
// "referrer_url" and "user_agent" are.
const misleading_words: List<Text> = [
  "refer", "landing", "entry", "exit", "prev", "first", "start", "agent", "type", "country",
  "eventid",
]

const rows_to_look_at = 50

// A first row names the columns if there's no time anywhere in it.
pub fn has_header(rows: [Row]) -> Bool {
  rows.first() is some(row) and row.cells.size > 1 and not row.cells.any(cell => is_time(cell))
}

// The numbers of the lines that have more cells than the header, as an unquoted comma gives them.
pub fn overlong_lines(rows: [Row]) -> List<Int> {
  if not has_header(rows) { return [] }
  width = rows[0].width()
  rows.filter_map(row => if row.width() > width { row.line } else { none })
}

pub fn guess_format(rows: [Row]) -> Format {
  claim if not has_header(rows) { result.event_type == first_view_column(rows) }
  claim result.event_type != result.visitor

  if has_header(rows) { guess_with_header(rows) } else { guess_without_header(rows) }
}

// The type is picked last, from the columns that are left, since it has to be named as one.
fn guess_with_header(rows: [Row]) -> Format {
  claim result.event_type != result.visitor

  names = rows[0].cells.map(name => without_case_or_gaps(name))
  var picker = Picker(rows, names)
  time = picker.pick_time()
  page = picker.pick_page()
  visitor = picker.pick_visitor() else 0
  event_type = named_type_column(rows, names, picker.free)
  Format { visitor, time, page, event_type, is_day_first: looks_day_first(rows, time) }
}

// The type is picked first, since its column could otherwise pass for the visitor's or the page's.
fn guess_without_header(rows: [Row]) -> Format {
  claim result.event_type == first_view_column(rows)
  claim result.event_type != result.visitor

  var picker = Picker(rows, [])
  event_type = first_view_column(rows)
  if event_type is some(column) { _ = picker.pick(column) }
  time = picker.pick_time()
  page = picker.pick_page()

  // If the type took the last free column, an empty one shows that the lines have no visitor.
  visitor = picker.pick_visitor()
    else if event_type is some(column) { max(column_count(rows), column + 1) } else { 0 }
  Format { visitor, time, page, event_type, is_day_first: looks_day_first(rows, time) }
}

// Picks each column from those that are still free, by its name if it has a fitting one, and
// otherwise by what it holds. A misleading name is left blank.
type Picker { first_rows: [Row], names: List<Text>, free: List<Int> }

fn Picker.new(rows: [Row], names: [Text]) -> Picker {
  Picker {
    first_rows: first_rows(rows),
    names: names.map(name => if is_misleading(name) { "" } else { name }),
    free: List.filled_by(column_count(rows), column => column),
  }
}

fn Picker.pick(edit self, column: Int) -> Int {
  @free.retain(other => other != column)
  column
}

fn Picker.pick_time(edit self) -> Int {
  times = columns_with(@first_rows, @free, cell => is_time(cell))
  written_times = columns_with(@first_rows, times, cell => cell.has(':'))
  @pick(named(@names, times, time_words) else written_times.first() else times.last() else 1)
}

fn Picker.pick_page(edit self) -> Int {
  addresses =
    columns_with(@first_rows, @free, cell => cell.starts_with("/") or cell.starts_with("http"))
  @pick(
    named(@names, addresses, address_words)
      else named(@names, @free, page_words)
      else addresses.first()
      else @free.get(1)
      else 2
  )
}

fn Picker.pick_visitor(edit self) -> Int? {
  @pick(try (named(@names, @free, visitor_words) else @free.first()))
}

fn named_type_column(rows: [Row], names: [Text], free: [Int]) -> Int? {
  claim if result is some(column) { free.has(column) }

  // A column such as "page_type" may hold the word "order" without being about events.
  candidates = free.filter(column => {
    named(names, [column], address_words) is none and named(names, [column], type_words) is not none
  })

  // Page views may leave this column blank, and the first purchase can be a long way down.
  type_column(first_rows(rows), names, candidates) else type_column(rows, names, candidates)
}

fn type_column(rows: [Row], names: [Text], columns: [Int]) -> Int? {
  claim if result is some(column) { columns.has(column) }

  typed = columns_with(rows, columns, cell => cell != "" and read_event_type(cell) != :other)
  named(names, typed, type_words)
}

// The first column that has a cell reading "page_view" or "pageview", on any row.
fn first_view_column(rows: [Row]) -> Size? {
  rows
    .filter_map(row => row.cells.find_where(cell => {
      cell.equals_no_case_ascii("page_view") or cell.equals_no_case_ascii("pageview")
    }))
    .min()
}

fn first_rows(rows: [Row]) -> [Row] { rows[..min(rows.size, rows_to_look_at)] }

pub fn column_count(rows: [Row]) -> Size {
  first_rows(rows).map(row => row.cells.size).max() else 0
}

// Whether the times have dates such as 3/4/2026, which can be read in two ways.
pub fn has_year_last(rows: [Row], time: Int) -> Bool {
  first_rows(rows).any(row => day_and_month(row.cell(time)) is not none)
}

fn looks_day_first(rows: [Row], time: Int) -> Bool {
  if not has_year_last(rows, time) { return false }
  for row in rows {
    (first, second) = day_and_month(row.cell(time)) else continue
    if first > 12 or row.cell(time).cut(' ').0.has('.') { return true }
    if second > 12 { return false }
  }

  false
}

pub fn without_case_or_gaps(name: Str) -> Text {
  name.lower_ascii().replace("_", "").replace(" ", "")
}

fn is_misleading(name: Str) -> Bool { misleading_words.any(word => name.contains(word)) }

fn is_time(cell: Str) -> Bool {
  read_time(cell, false) is not none or read_time(cell, true) is not none
}

fn columns_with(rows: [Row], columns: [Int], fits: fn(Str) -> Bool) -> List<Int> {
  columns.filter(column => rows.any(row => fits(row.cell(column))))
}

fn named(names: [Text], columns: [Int], words: [Text]) -> Int? {
  claim if result is some(column) { columns.has(column) }

  for word in words {
    for column in columns {
      if names.get(column) is some(name) and name.contains(word) { return column }
    }
  }

  none
}
