// Short ways to write visits and trails in tests.
import ./trail { Link, Trail }
import ./visits { Event, Visit, divide }

// A visit to the pages in a text such as "a b c".
pub fn visit_of(pages: Str) -> Visit {
  var events = List<Event>()
  for page in pages.words() {
    events.push(Event { visitor: "ann", time: Moment.from_seconds(events.size), page })
  }

  divide(events, 30m)[0]
}

// The trail in a text such as "a → b … c".
pub fn trail_of(text: Str) -> Trail {
  var pages = List<Text>(), links = List<Link>()
  for word in text.words() {
    match word {
      "→" => links.push(:direct)
      "…" => links.push(:loose)
      else => pages.push(word)
    }
  }

  Trail { pages, links }
}
