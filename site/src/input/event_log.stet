// Turns rows into page events, and says why each row that it leaves out was left out.
import ../rules/purchases { purchase_page }
import ../rules/visits { Event }
import ./addresses { tidy }
import ./format { Format, has_header, read_event_type }
import ./repeats { split_repeats, without_repeats }
import ./sheet { Row }
import ./timestamps { read_time }

// What exports write where they don't know the visitor, in lower case.
const missing_visitors: List<Text> = [
  "",
  "null",
  "undefined",
  "none",
  "n/a",
  "(not set)",
  "-",
  `\n`,
]

pub type Fault = broken_quotes | no_visitor | no_page | bad_time(Text) | other_event(Text) | repeat

// This follows words such as "3 lines with".
pub fn Fault.text(self) -> Text {
  match self {
    :broken_quotes => "a quote out of place"
    :no_visitor => "no visitor"
    :no_page => "no page"
    :bad_time(cell) => {
      written = if cell.is_empty() { "a blank" } else { "“{cell.first_bytes(40)}”" }
      "an unreadable time, such as {written} in place of 2026-12-03 14:05"
    }
    :other_event(cell) => "the unknown event type “{cell.first_bytes(40)}”"
    :repeat => "a repeat of the view just before"
  }
}

pub data Skipped { key line: Int, fault: Fault }
pub data EventLog { events: List<Event>, skipped: List<Skipped> }

pub fn read_log(rows: [Row], format: Format) -> EventLog {
  // Every row but the header is either an event or reported.
  claim result.events.size + result.skipped.size == rows.size - Int(has_header(rows))
  claim every i in 1..result.skipped.size { result.skipped[i - 1].line <= result.skipped[i].line }

  // The events are in the order of their rows, or just the opposite if those are newest first.
  // Of those that can be read, only repeats are left out.
  spec written = rows[Int(has_header(rows))..].filter_map(row => event_in(row, format))
  claim result.events
    == without_repeats(if runs_backward(written) { written.reversed() } else { written })

  var events = List<Event>(), lines = List<Int>(), skipped = List<Skipped>()
  body = rows[Int(has_header(rows))..]
  for done, row in body {
    invariant events == body[..done].filter_map(earlier => event_in(earlier, format))

    event = read_event(row, format) catch fault {
      skipped.push(Skipped { line: row.line, fault })
      continue
    }

    events.push(event)
    lines.push(row.line)
  }

  // Only their order tells apart two events with the same time, so it has to be the true one.
  if is_newest_first(events) {
    events.reverse()
    lines.reverse()
  }

  (kept, repeats) = split_repeats(events)
  skipped += repeats.map(at => Skipped { line: lines[at], fault: :repeat })
  EventLog { events: kept, skipped: skipped.sorted_by(left_out => left_out.line) }
}

// Whether `read_log` would find any event, which this can tell from the first one.
pub fn has_events(rows: [Row], format: Format) -> Bool {
  for row in rows[Int(has_header(rows))..] {
    _ = read_event(row, format) catch _ { continue }
    return true
  }

  false
}

spec fn event_in(row: Row, format: Format) -> Event? {
  read_event(row, format) catch _ { return none }
}

fn read_event(row: Row, format: Format) -> Event fails Fault {
  if row.cells.is_empty() { fail Fault.broken_quotes }
  visitor = row.cell(format.visitor)
  if missing_visitors.has(visitor.lower_ascii()) { fail Fault.no_visitor }
  written = row.cell(format.time)
  time = read_time(written, format.is_day_first) else fail Fault.bad_time(written)
  Event { visitor, time, page: read_page(row, format) }
}

fn read_page(row: Row, format: Format) -> Text fails Fault {
  if format.event_type is some(column) {
    event_type = read_event_type(row.cell(column))
    if event_type == :purchase { return purchase_page }
    if event_type == :other { fail Fault.other_event(row.cell(column)) }
  }

  page = row.cell(format.page)
  if page.is_empty() { fail Fault.no_page }
  if format.tidies_addresses { tidy(page) } else { page }
}

// Either the whole log is newest first, or each visitor's part of it is. Times that are all the
// same show neither.
spec fn runs_backward(events: [Event]) -> Bool {
  whole_log = (every i in 1..events.size { events[i].time <= events[i - 1].time })
    and any i in 1..events.size { events[i].time < events[i - 1].time }
  whole_log or (some_visitor_falls(events) and not some_visitor_rises(events))
}

spec fn some_visitor_falls(events: [Event]) -> Bool {
  any j in 0..events.size {
    any i in 0..j {
      events[i].visitor == events[j].visitor and events[i].time > events[j].time
    }
  }
}

spec fn some_visitor_rises(events: [Event]) -> Bool {
  any j in 0..events.size {
    any i in 0..j {
      events[i].visitor == events[j].visitor and events[i].time < events[j].time
    }
  }
}

fn is_newest_first(events: [Event]) -> Bool {
  claim result == runs_backward(events)

  is_whole_log_newest_first(events) or is_each_visitor_newest_first(events)
}

fn is_whole_log_newest_first(events: [Event]) -> Bool {
  var has_fallen = false
  for at in 1..events.size {
    if events[at].time > events[at - 1].time { return false }
    if events[at].time < events[at - 1].time { has_fallen = true }
  }

  has_fallen
}

fn is_each_visitor_newest_first(events: [Event]) -> Bool {
  claim result == (some_visitor_falls(events) and not some_visitor_rises(events))

  var previous = Map<Text, Moment>(), has_fallen = false
  for done, event in events {
    invariant has_fallen == some_visitor_falls(events[..done])
      and not some_visitor_rises(events[..done])
    invariant every earlier in events[..done] {
      previous.get(earlier.visitor) is some(time) and time <= earlier.time
    }

    invariant every visitor, time in previous {
      any earlier in events[..done] { earlier.visitor == visitor and earlier.time == time }
    }

    if previous.get(event.visitor) is some(time) {
      if event.time > time { return false }
      if event.time < time { has_fallen = true }
    }

    previous[event.visitor] = event.time
  }

  has_fallen
}
