// Divides page events into visits.
//
// A position in a visit is among its events or among its views, which differ once views are merged.
// The rules say which in its name, as in `event_at` and `view_at`.

// One view of one page.
pub data Event { visitor: Text, time: Moment, page: Text }

// One visitor's events, from arriving to leaving, and the views that a trail finds in them. Each
// event is a view, unless it's been merged into the one before. Purchases always go by the events.
// The limit is far out of reach, and only tells the prover that a Map has room for a visit's pages.
pub type Visit {
  pub readonly events: List<Event>,
  // What each view counts as in a trail, which is its own page or else that page's group.
  pub readonly names: List<Text>,
  // The position of each view's first event, if any events have been merged.
  starts: List<Size>? = none,
} where events.size < 1 << 32
  claim @names.size > 0
  claim match @starts {
    none => @names.size == @events.size
    some(starts) => starts.size == @names.size and starts[0] == 0 and every later, start in starts {
      start < @events.size and every earlier in 0..later { starts[earlier] < start }
    }
  }
  claim every event in @events { event.visitor == @events[0].visitor }
  claim every later in 0..@events.size {
    every earlier in 0..later { @events[earlier].time <= @events[later].time }
  }

pub fn Visit.first(self) -> read Event { @events[0] }

// The position of a view's first event.
pub fn Visit.first_event_of(self, view_at: Size) -> Size {
  require view_at < @names.size

  if @starts is some(starts) { starts[view_at] } else { view_at }
}

// The position after a view's last event.
pub fn Visit.event_after(self, view_at: Size) -> Size {
  require view_at < @names.size

  if view_at + 1 < @names.size { @first_event_of(view_at + 1) } else { @events.size }
}

// The position of the view that an event is part of.
pub fn Visit.view_of(self, event_at: Size) -> Size {
  require event_at < @events.size
  claim result < @names.size and @first_event_of(result) <= event_at < @event_after(result)

  if @starts is some(starts) {
    starts.partition_point(start => start <= event_at) - 1
  } else {
    event_at
  }
}

// Makes each event a view of its own, under one of these names.
pub fn Visit.with_names(self, take names: List<Text>) -> Visit {
  require names.size == @events.size

  Visit { events: @events, names }
}

pub spec fn is_unmerged(visit: Visit) -> Bool { visit.starts is none }

pub spec fn is_ungrouped(visit: Visit) -> Bool {
  is_unmerged(visit)
    and every event_at, event in visit.events { visit.names[event_at] == event.page }
}

// This defines merging. No event is lost, each is in a view that has its name, and no view has the
// name of the one before it.
pub spec fn is_merged(merged: Visit, visit: Visit) -> Bool {
  is_unmerged(visit)
    and merged.events == visit.events
    and (every view_at, name in merged.names {
      every event_at in merged.first_event_of(view_at)..merged.event_after(view_at) {
        visit.names[event_at] == name
      }
    })
    and every view_at in 1..merged.names.size { merged.names[view_at] != merged.names[view_at - 1] }
}

// Makes one view of each run of views that have the same name.
pub fn Visit.merged(self) -> Visit {
  claim if is_unmerged(self) { is_merged(result, self) }

  var names = List<Text>(), starts = List<Size>()
  for view_at, name in @names {
    invariant names.size == starts.size <= view_at and names.last() == @names[..view_at].last()
    invariant if view_at > 0 { starts.first() == 0 }
    invariant every later, start in starts {
      start <= @first_event_of(view_at - 1)
        and every earlier in 0..later { starts[earlier] < start }
    }

    invariant every kept in 1..names.size { names[kept] != names[kept - 1] }
    invariant if names.size == view_at { names == @names[..view_at] }
    invariant if is_unmerged(self) {
      every kept, start in starts {
        every event_at in start..(starts.get(kept + 1) else view_at) {
          @names[event_at] == names[kept]
        }
      }
    }

    if view_at > 0 and name == @names[view_at - 1] { continue }
    names.push(name)
    starts.push(@first_event_of(view_at))
  }

  if names.size == @names.size { self } else { Visit { events: @events, names, starts } }
}

// Whether `next` can come straight after `event` in one visit.
fn continues(event: Event, next: Event, max_pause: Duration) -> Bool {
  next.visitor == event.visitor and event.time <= next.time and next.time - event.time <= max_pause
}

// A visit ends when its visitor pauses for longer than `max_pause`. The events may be in any order,
// and those that have the same time stay in the order that they were given.
pub fn divide(events: [Event], max_pause: Duration) -> List<Visit> {
  // No event is lost, or put in two visits.
  claim is_permutation(result.flat_map(visit => visit.events), events)
  claim every visit in result { has_no_long_pause(visit, max_pause) }
  claim every visit in result { is_ungrouped(visit) }
  claim every i in 1..result.size { are_apart(result[i - 1], result[i], max_pause) }

  // One visitor's events with the same time keep their order. Nothing else says whether a purchase
  // came before a page that was seen in the same second.
  claim keeps_ties(
    result.flat_map(visit => visit.events),
    events,
    (a, b) => (a.visitor[..], a.time) < (b.visitor[..], b.time),
  )

  sorted = events.sorted_by(event => (event.visitor[..], event.time))
  var visits = List<Visit>()
  var start = 0
  for end in 1..=sorted.size {
    invariant visits.flat_map(visit => visit.events) == sorted[..start]

    if end < sorted.size and continues(sorted[end - 1], sorted[end], max_pause) { continue }
    views = sorted[start..end]
    visits.push(Visit { events: views, names: views.map(event => event.page) })

    start = end
  }

  visits
}

spec fn has_no_long_pause(visit: Visit, max_pause: Duration) -> Bool {
  every i in 1..visit.events.size { visit.events[i].time - visit.events[i - 1].time <= max_pause }
}

// Each visitor's visits are listed together, with a long pause between one and the next.
spec fn are_apart(visit: Visit, next: Visit, max_pause: Duration) -> Bool {
  (last, first) = (visit.events[visit.events.size - 1], next.events[0])
  if last.visitor == first.visitor {
    first.time - last.time > max_pause
  } else {
    last.visitor < first.visitor
  }
}
