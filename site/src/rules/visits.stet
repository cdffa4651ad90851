// Divides page events into visits.

// One view of one page.
pub data Event { visitor: Text, time: Moment, page: Text }

// One visitor's events, from arriving to leaving, and the views that a trail finds in them. Each
// event is a view, unless it's been merged into the one before. Purchases always go by the events.
// The limit is far out of reach, and only tells the prover that a Map has room for a visit's pages.
pub type Visit {
  pub readonly events: List<Event>,
  // What each view counts as in a trail, which is its own page or else that page's group.
  pub readonly names: List<Text>,
  // The position of each view's first event, if any events have been merged.
  starts: List<Size>? = none,
} where events.size < 1 << 32
  claim @names.size > 0
  claim match @starts {
    none => @names.size == @events.size
    some(starts) => starts.size == @names.size and starts[0] == 0 and every later, start in starts {
      start < @events.size and every earlier in 0..later { starts[earlier] < start }
    }
  }
  claim every event in @events { event.visitor == @events[0].visitor }
  claim every later in 0..@events.size {
    every earlier in 0..later { @events[earlier].time <= @events[later].time }
  }

pub fn Visit.first(self) -> read Event { @events[0] }

// The position of a view's first event.
pub fn Visit.start_of(self, at: Size) -> Size {
  require at < @names.size

  if @starts is some(starts) { starts[at] } else { at }
}

// The position after a view's last event.
pub fn Visit.end_of(self, at: Size) -> Size {
  require at < @names.size

  if at + 1 < @names.size { @start_of(at + 1) } else { @events.size }
}

// The position of the view that an event is part of.
pub fn Visit.view_of(self, event: Size) -> Size {
  require event < @events.size
  claim result < @names.size and @start_of(result) <= event < @end_of(result)

  if @starts is some(starts) { starts.partition_point(start => start <= event) - 1 } else { event }
}

// Makes each event a view of its own, under one of these names.
pub fn Visit.with_names(self, take names: List<Text>) -> Visit {
  require names.size == @events.size

  Visit { events: @events, names }
}

pub spec fn is_unmerged(visit: Visit) -> Bool { visit.starts is none }

pub spec fn is_ungrouped(visit: Visit) -> Bool {
  is_unmerged(visit) and every at, event in visit.events { visit.names[at] == event.page }
}

// This defines merging. No event is lost, each is in a view that has its name, and no view has the
// name of the one before it.
pub spec fn is_merged(merged: Visit, visit: Visit) -> Bool {
  is_unmerged(visit)
    and merged.events == visit.events
    and (every at, name in merged.names {
      every within in merged.start_of(at)..merged.end_of(at) { visit.names[within] == name }
    })
    and every at in 1..merged.names.size { merged.names[at] != merged.names[at - 1] }
}

// Makes one view of each run of views that have the same name.
pub fn Visit.merged(self) -> Visit {
  claim if is_unmerged(self) { is_merged(result, self) }

  var names = List<Text>(), starts = List<Size>()
  for at, name in @names {
    invariant names.size == starts.size <= at and names.last() == @names[..at].last()
    invariant if at > 0 { starts.first() == 0 }
    invariant every later, start in starts {
      start <= @start_of(at - 1) and every earlier in 0..later { starts[earlier] < start }
    }

    invariant every kept in 1..names.size { names[kept] != names[kept - 1] }
    invariant if names.size == at { names == @names[..at] }
    invariant if is_unmerged(self) {
      every kept, start in starts {
        every within in start..(starts.get(kept + 1) else at) { @names[within] == names[kept] }
      }
    }

    if at > 0 and name == @names[at - 1] { continue }
    names.push(name)
    starts.push(@start_of(at))
  }

  if names.size == @names.size { self } else { Visit { events: @events, names, starts } }
}

// Whether `next` can come straight after `event` in one visit.
fn continues(event: Event, next: Event, max_pause: Duration) -> Bool {
  next.visitor == event.visitor and event.time <= next.time and next.time - event.time <= max_pause
}

// A visit ends when its visitor pauses for longer than `max_pause`. The events may be in any order,
// and those that have the same time stay in the order that they were given.
pub fn divide(events: [Event], max_pause: Duration) -> List<Visit> {
  // No event is lost, or put in two visits.
  claim is_permutation(result.flat_map(visit => visit.events), events)
  claim every visit in result { has_no_long_pause(visit, max_pause) }
  claim every visit in result { is_ungrouped(visit) }
  claim every i in 1..result.size { are_apart(result[i - 1], result[i], max_pause) }

  // One visitor's events with the same time keep their order. Nothing else says whether a purchase
  // came before a page that was seen in the same second.
  claim keeps_ties(
    result.flat_map(visit => visit.events),
    events,
    (a, b) => (a.visitor[..], a.time) < (b.visitor[..], b.time),
  )

  sorted = events.sorted_by(event => (event.visitor[..], event.time))
  var visits = List<Visit>()
  var start = 0
  for end in 1..=sorted.size {
    invariant visits.flat_map(visit => visit.events) == sorted[..start]

    if end < sorted.size and continues(sorted[end - 1], sorted[end], max_pause) { continue }
    views = sorted[start..end]
    visits.push(Visit { events: views, names: views.map(event => event.page) })

    start = end
  }

  visits
}

spec fn has_no_long_pause(visit: Visit, max_pause: Duration) -> Bool {
  every i in 1..visit.events.size { visit.events[i].time - visit.events[i - 1].time <= max_pause }
}

// Each visitor's visits are listed together, with a long pause between one and the next.
spec fn are_apart(visit: Visit, next: Visit, max_pause: Duration) -> Bool {
  (last, first) = (visit.events[visit.events.size - 1], next.events[0])
  if last.visitor == first.visitor {
    first.time - last.time > max_pause
  } else {
    last.visitor < first.visitor
  }
}
