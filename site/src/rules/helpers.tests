// Short ways to write visits and trails in tests, and a plain model of following a trail.
import ./groups { Groups }
import ./pages { Page, list_pages }
import ./patterns { Pattern, read_pattern }
import ./trail { Link, Trail }
import ./visits { Event, Visit, divide }

// One visitor's events, from a text such as "a b@60 c@60". Each is at the second that's written
// after it, or else the first is at 0, the next at 1, and so on.
pub fn events_of(pages: Str, visitor: Str = "ann", hour: Int = 0) -> List<Event> {
  var events = List<Event>()
  for word in pages.words() {
    (page, written) = word.cut('@')
    second = if written is some(digits) {
      digits.to_int() else panic("no time")
    } else {
      events.size
    }

    events.push(Event { visitor, time: Moment.from_seconds(hour * 3600 + second), page })
  }

  events
}

pub fn visit_of(pages: Str) -> Visit { divide(events_of(pages), 30m)[0] }

pub fn pages_of(visits: [Str]) -> List<Page> { list_pages(visits.map(pages => visit_of(pages))) }

// The trail in a text such as "a → b … c".
pub fn trail_of(text: Str) -> Trail {
  var pages = List<Text>(), links = List<Link>()
  for word in text.words() {
    match word {
      "→" => links.push(:direct)
      "…" => links.push(:loose)
      else => pages.push(word)
    }
  }

  Trail { pages, links }
}

// The model tries every way of placing a trail in a visit, and shares no code with the rules.
// It returns the position of the last step in each.
pub fn model_ends(pages: [Text], trail: Trail) -> List<Int> {
  var ends = List.filled_by(pages.size, at => at).filter(at => pages[at] == trail.pages[0])
  for step, link in trail.links {
    ends = List.filled_by(pages.size, at => at).filter(at => {
      pages[at] == trail.pages[step + 1]
        and ends.any(end => if link == :direct { at == end + 1 } else { at > end })
    })
  }

  ends
}

pub fn pattern_of(text: Str) -> Pattern {
  read_pattern(text) catch refusal { panic("{refusal.reason}") }
}

// The model takes one part at a time off the front of both.
pub fn model_matches(pattern: Str, page: Str) -> Bool {
  if pattern == "**" { return page != "" }
  (wanted, more_wanted) = pattern.cut('/')
  (part, more) = page.cut('/')
  is_alike = if wanted == "*" { part != "" } else { part == wanted }
  is_alike and match (more_wanted, more) {
    (some(pattern_rest), some(page_rest)) => model_matches(pattern_rest, page_rest)
    (none, none) => true
    else => false
  }
}

// The groups in a text such as "/a/* /b/**".
pub fn groups_of(patterns: Str) -> Groups {
  var groups = Groups()
  for text in patterns.words() {
    groups.add(text) catch refusal { panic("{refusal.reason}") }
  }

  groups
}
