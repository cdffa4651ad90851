import random
import ../rules/visits { divide }
import ./format { guess_format }
import ./sheet { split_rows }

fn log_of(text: Str) -> EventLog {
  rows = split_rows(text)
  read_log(rows, guess_format(rows))
}

fn pages_in(text: Str) -> Text { log_of(text).events.map(event => event.page).join(" ") }

test "a bad line is reported by its number, and the rest are read" {
  log = log_of("""
    visitor,time,page
    ann,2026-12-03 10:00,/a?from=mail

    ,2026-12-03 10:01,/b
    ann,yesterday,/c
    ann,2026-12-03 10:03
    ann,"2026-12-03 10:04,/d
    """)
  expect log.events
    == [Event { visitor: "ann", time: Moment.from_seconds(1_796_292_000), page: "/a" }]
  expect log.skipped.map(it => (it.line, it.fault))
    == [(4, :no_visitor), (5, :bad_time("yesterday")), (6, :no_page), (7, :broken_quotes)]
}

test "an event column gives purchases a page of their own, and leaves out clicks" {
  text = """
    visitor,time,event,page
    ann,1796306700,page_view,/a
    ann,1796306701,click,/a
    ann,1796306702,Purchase,
    """
  expect pages_in(text) == "/a purchase"
  expect log_of(text).skipped == [Skipped { line: 3, fault: :other_event("click") }]
}

test "a log that's newest first doesn't put a purchase after a page seen in the same minute" {
  text = "ann,2026-12-03 10:05,/shipping\nann,2026-12-03 10:05,/paid\nann,2026-12-03 10:00,/cart"
  expect pages_in(text) == "/cart /paid /shipping"
}

test "a log is newest first even if each visitor was only there for a minute" {
  text = "bo,2026-12-03 10:05,/paid\nbo,2026-12-03 10:05,/shipping\nann,2026-12-03 10:00,/cart"
  expect pages_in(text) == "/cart /shipping /paid"
}

test "a log that takes one visitor at a time is reversed if their times run backward" {
  text = "a,1796306701,/x\na,1796306700,/w\nb,1796306709,/z\nb,1796306709,/y"
  expect pages_in(text) == "/y /z /w /x"
}

test "a log that shows no direction keeps its order" {
  expect pages_in("a,1796306700,/x\na,1796306700,/y\nb,1796306700,/z") == "/x /y /z"
  expect pages_in("a,1796306705,/x\na,1796306705,/y\nb,1796306700,/z\nc,1796306709,/w")
    == "/x /y /z /w"
}

expect pages_in("a,1796306701,/y\na,1796306700,/x\na,1796306702,/z") == "/y /x /z"

test "rows have events just if reading them finds some" {
  lines: List<Text> = ["", "visitor,time,page", "null,1796306700,/a", "ann,1796306700,/a"]
  rows = split_rows("{lines[each(0..4)]}\n{lines[each(0..4)]}\n{lines[each(0..4)]}")
  expect has_events(rows, Format {}) == not read_log(rows, Format {}).events.is_empty()
}

test "no text can crash the reader of events" (text: Text) { _ = log_of(text) }

test "a purchase far down the file is read, where page views have no type" {
  text = "visitor,time,page,event\n{"ann,1796306700,/a,\n".repeat(60)}ann,1796306800,/a,purchase"
  expect log_of(text).events.last()?.page == "purchase"
}

type RowCount = Int where 0 <= it <= 200

test "the event's type is heeded, however many rows come before one that shows it" (
  count: RowCount,
) {
  (early, late) = (each("", "click", "page_view"), each("page_view", "purchase"))
  rows = List.filled_by(count, second => "a,{1_796_306_500 + second},/a,{early}\n")
  log = log_of("visitor,time,page,event\n{rows.join("")}a,1796306800,/b,{late}")
  expect log.skipped.size == if early == "click" { count } else { 0 }
  expect log.events.last()?.page == if late == "purchase" { "purchase" } else { "/b" }
}

test "a stand-in for a visitor is left out however it's written, and a longer name isn't" (
  seed: Int,
) {
  var rng = random.new(seed)
  stand_in = each("null", "undefined", "none", "n/a", "(not set)", "-", `\N`)
  var name = ""
  for letter in stand_in.chars {
    name.push_char(if rng.chance(0.5) { letter.upper_ascii() } else { letter.lower_ascii() })
  }

  visitors: List<Text> = [name, " {name} ", "\"{name}\"", "{name}1", "x{name}", "{name}{name}"]
  log = log_of(visitors.map(visitor => "{visitor},1796306700,/a").join("\n"))
  expect log.events.map(event => event.visitor) == visitors[3..]
  expect log.skipped == List.filled_by(3, at => Skipped { line: at + 1, fault: :no_visitor })
}

// With so few visitors, times and pages, many lines are alike.
type Few = Int where 0 <= it <= 2
data Line { is_ann: Bool, slot: Few, page: Few, has_query: Bool }

fn Line.event(self) -> Event {
  Event {
    visitor: if @is_ann { "ann" } else { "bo" },
    time: Moment.from_seconds(1_796_306_700) + [0s, 1us, 1h][@slot],
    page: "/{@page}",
  }
}

fn Line.text(self) -> Text {
  event = @event()
  "{event.visitor},{event.time},{event.page}{if @has_query { "?from=mail" } else { "" }}"
}

test "the visits are the lines' own, but for each view that's the same as the one before it" (
  drawn: List<Line>,
  overlap: Few,
) {
  // One visitor's opening lines settle which way the log runs.
  is_newest_first = each(false, true)
  opening = List.filled_by(2, slot => Line { is_ann: true, slot, page: 0, has_query: false })
  overlapping = opening + drawn + drawn[..drawn.size * overlap / 2]
  lines = if is_newest_first { overlapping.sorted_by(line => line.slot) } else { overlapping }
  written = if is_newest_first { lines.reversed() } else { lines }
  log = log_of(written.map(line => line.text()).join("\n"))

  var visits = List<List<Event>>()
  for visit in divide(lines.map(line => line.event()), 30m) {
    var views = List<Event>()
    for event in visit.events {
      if views.last() != event { views.push(event) }
    }

    visits.push(views)
  }

  expect divide(log.events, 30m).map(visit => visit.events) == visits

  // The lines that aren't reported are just those events.
  var unreported = List<Event>()
  for at, line in written {
    if not log.skipped.any(skipped => skipped.line == at + 1) { unreported.push(line.event()) }
  }

  expect log.events == if is_newest_first { unreported.reversed() } else { unreported }
  expect log.events.size + log.skipped.size == written.size
}
