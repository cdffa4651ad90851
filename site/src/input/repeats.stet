// Finds the events that only repeat the one before, as they do where two exports overlap.
import ../rules/visits { Event }

// A visitor's events go by their times, and those with the same time by their places in the list.
spec fn precedes(events: [Event], earlier: Int, later: Int) -> Bool {
  0 <= earlier < events.size
    and 0 <= later < events.size
    and events[earlier].visitor == events[later].visitor
    and (events[earlier].time < events[later].time
      or (events[earlier].time == events[later].time and earlier < later))
}

spec fn is_just_before(events: [Event], earlier: Int, later: Int) -> Bool {
  precedes(events, earlier, later) and every other in 0..events.size {
    not (precedes(events, earlier, other) and precedes(events, other, later))
  }
}

// It has the same page and exactly the same time as its visitor's event just before it.
spec fn is_repeat(events: [Event], at: Int) -> Bool {
  any earlier in 0..at {
    is_just_before(events, earlier, at) and events[earlier] == events[at]
  }
}

// The places, up to `end`, of the events that aren't repeats.
spec fn places_kept(events: [Event], end: Int) -> [Int] {
  decreases end
  claim every at in result {
    0 <= at < end and at < events.size and not is_repeat(events, at)
  }

  claim every at in 0..min(end, events.size) { is_repeat(events, at) or result.has(at) }
  claim every j in 0..result.size {
    every i in 0..j { result[i] < result[j] }
  }

  if end <= 0 { return [] }
  if end > events.size or is_repeat(events, end - 1) { return places_kept(events, end - 1) }
  places_kept(events, end - 1) + [end - 1]
}

pub spec fn without_repeats(events: [Event]) -> [Event] {
  places_kept(events, events.size).map(at => events[at])
}

// Returns the events that aren't repeats, and the places of those that are.
pub fn split_repeats(events: [Event]) -> (List<Event>, List<Size>) {
  claim result.0 == without_repeats(events)
  claim every at in result.1 { at < events.size and is_repeat(events, at) }
  claim result.0.size + result.1.size == events.size

  var kept = List<Event>(), repeats = List<Size>()
  var latest = Map<(Text, Moment), Size>()
  for done, event in events {
    invariant kept == places_kept(events, done).map(at => events[at])
    invariant kept.size + repeats.size == done
    invariant every at in repeats { at < events.size and is_repeat(events, at) }
    invariant every key, at in latest { at < done and (events[at].visitor, events[at].time) == key }
    invariant every at in 0..done {
      latest.get((events[at].visitor, events[at].time)) is some(last) and at <= last
    }

    key = (event.visitor, event.time)
    prove if latest.get(key) is some(earlier) { is_just_before(events, earlier, done) }
    prove is_repeat(events, done)
      == (latest.get(key) is some(earlier) and events[earlier].page == event.page)
    if latest.get(key) is some(earlier) and events[earlier].page == event.page {
      repeats.push(done)
    } else {
      kept.push(event)
    }

    latest[key] = done
  }

  (kept, repeats)
}

// Each visitor is still seen at all the same times, and it's those that divide their visits.
pub proof fn only_copies_are_lost(events: [Event], at: Size) {
  require at < events.size
  claim without_repeats(events).has(events[at])

  spec place = places_kept(events, events.size).find(original(events, at)) else 0
  prove without_repeats(events)[place] == events[at]
}

spec fn has_move(events: [Event], from: Event, to: Event) -> Bool {
  any earlier in 0..events.size {
    any later in 0..events.size {
      is_just_before(events, earlier, later) and events[earlier] == from and events[later] == to
    }
  }
}

// Whoever went straight from one page to a different one still does, at the same times.
pub proof fn no_move_is_lost(events: [Event], from: Size, to: Size) {
  require is_just_before(events, from, to), events[from].page != events[to].page
  claim has_move(without_repeats(events), events[from], events[to])

  spec places = places_kept(events, events.size)
  spec first = original(events, from)

  prove is_just_before(without_repeats(events), places.find(first) else 0, places.find(to) else 0)
}

// The place of the copy of this event that's kept.
spec fn original(events: [Event], at: Int) -> Int {
  require 0 <= at < events.size
  decreases at
  claim 0 <= result <= at and events[result] == events[at] and not is_repeat(events, result)
  claim every other in 0..events.size {
    if precedes(events, result, other) and not precedes(events, at, other) {
      is_repeat(events, other)
    }
  }

  if not is_repeat(events, at) { return at }
  original(
    events,
    range_list(0, at).first_where(earlier => is_just_before(events, earlier, at)) else 0,
  )
}
