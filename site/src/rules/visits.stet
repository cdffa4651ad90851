// Divides page events into visits.

// One view of one page.
pub data Event { visitor: Text, time: Moment, page: Text }

// One visitor's page views, from arriving to leaving. `names` has what each view counts as in a
// trail, which is its own page or else that page's group. Purchases always go by the events.
pub type Visit { pub readonly events: List<Event>, pub readonly names: List<Text> }
  claim @events.size > 0 and @names.size == @events.size
  claim every event in @events { event.visitor == @events[0].visitor }
  claim every later in 0..@events.size {
    every earlier in 0..later { @events[earlier].time <= @events[later].time }
  }

pub fn Visit.first(self) -> read Event { @events[0] }

pub fn Visit.with_names(self, take names: List<Text>) -> Visit {
  require names.size == @events.size

  Visit { events: @events, names }
}

pub spec fn is_ungrouped(visit: Visit) -> Bool {
  every at, event in visit.events { visit.names[at] == event.page }
}

// Whether `next` can come straight after `event` in one visit.
fn continues(event: Event, next: Event, max_pause: Duration) -> Bool {
  next.visitor == event.visitor and event.time <= next.time and next.time - event.time <= max_pause
}

// A visit ends when its visitor pauses for longer than `max_pause`. The events may be in any order,
// and those that have the same time stay in the order that they were given.
pub fn divide(events: [Event], max_pause: Duration) -> List<Visit> {
  // No event is lost, or put in two visits.
  claim is_permutation(result.flat_map(visit => visit.events), events)
  claim every visit in result { has_no_long_pause(visit, max_pause) }
  claim every visit in result { is_ungrouped(visit) }
  claim every i in 1..result.size { are_apart(result[i - 1], result[i], max_pause) }

  // One visitor's events with the same time keep their order. Nothing else says whether a purchase
  // came before a page that was seen in the same second.
  claim keeps_ties(
    result.flat_map(visit => visit.events),
    events,
    (a, b) => (a.visitor[..], a.time) < (b.visitor[..], b.time),
  )

  sorted = events.sorted_by(event => (event.visitor[..], event.time))
  var visits = List<Visit>()
  var start = 0
  for end in 1..=sorted.size {
    invariant visits.flat_map(visit => visit.events) == sorted[..start]

    if end < sorted.size and continues(sorted[end - 1], sorted[end], max_pause) { continue }
    views = sorted[start..end]
    visits.push(Visit { events: views, names: views.map(event => event.page) })
    start = end
  }

  visits
}

spec fn has_no_long_pause(visit: Visit, max_pause: Duration) -> Bool {
  every i in 1..visit.events.size { visit.events[i].time - visit.events[i - 1].time <= max_pause }
}

// Each visitor's visits are listed together, with a long pause between one and the next.
spec fn are_apart(visit: Visit, next: Visit, max_pause: Duration) -> Bool {
  (last, first) = (visit.events[visit.events.size - 1], next.events[0])
  if last.visitor == first.visitor {
    first.time - last.time > max_pause
  } else {
    last.visitor < first.visitor
  }
}
