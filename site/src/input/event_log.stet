// Turns rows into page events, and says why each row that it leaves out was left out.
import ../rules/visits { Event }
import ./addresses { tidy }
import ./format { Action, Format, has_header, read_action }
import ./sheet { Row }
import ./timestamps { read_time }

// The page that stands for a row whose event is a purchase.
pub const purchase_page = "purchase"

pub type Fault = broken_quotes | no_visitor | no_page | bad_time(Text) | other_event(Text)

pub fn Fault.text(self) -> Text {
  match self {
    :broken_quotes => "has a quote out of place"
    :no_visitor => "has no visitor"
    :no_page => "has no page"
    :bad_time("") => "has no time"
    :bad_time(cell) => "has “{cell.first_bytes(40)}” for a time, and not one like 2026-12-03 14:05"
    :other_event(cell) => "is a “{cell.first_bytes(40)}” event, and not a page view or a purchase"
  }
}

pub data Skipped { key line: Int, fault: Fault }
pub data EventLog { events: List<Event>, skipped: List<Skipped> }

pub fn read_log(rows: [Row], format: Format) -> EventLog {
  // Every row but the header is either an event or reported.
  claim result.events.size + result.skipped.size == rows.size - Int(has_header(rows))

  var events = List<Event>(), skipped = List<Skipped>()
  for row in rows[Int(has_header(rows))..] {
    event = read_event(row, format) catch fault {
      skipped.push(Skipped { line: row.line, fault })
      continue
    }

    events.push(event)
  }

  // Only their order tells apart two events with the same time, so it has to be the true one.
  if is_newest_first(events) { events.reverse() }
  EventLog { events, skipped }
}

fn read_event(row: Row, format: Format) -> Event fails Fault {
  if row.cells.is_empty() { fail Fault.broken_quotes }
  visitor = row.cell(format.visitor)
  if visitor.is_empty() { fail Fault.no_visitor }
  written = row.cell(format.time)
  time = read_time(written, format.is_day_first) else fail Fault.bad_time(written)
  Event { visitor, time, page: read_page(row, format) }
}

fn read_page(row: Row, format: Format) -> Text fails Fault {
  if format.action is some(column) {
    action = read_action(row.cell(column))
    if action == :purchase { return purchase_page }
    if action == :other { fail Fault.other_event(row.cell(column)) }
  }

  page = row.cell(format.page)
  if page.is_empty() { fail Fault.no_page }
  if format.tidies_addresses { tidy(page) } else { page }
}

// Whether some visitor's times run backward, and nobody's run forward.
fn is_newest_first(events: [Event]) -> Bool {
  var previous = Map<Text, Moment>(), has_fallen = false
  for event in events {
    if previous.get(event.visitor) is some(time) {
      if event.time > time { return false }
      if event.time < time { has_fallen = true }
    }

    previous[event.visitor] = event.time
  }

  has_fallen
}
