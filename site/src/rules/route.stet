// Finds a trail in a visit. A route is the position among its views of each of the trail's steps.
import ./trail { Trail }
import ./visits { Event, Visit }

// This defines what it means to follow a trail, and every count on the page rests on it.
pub spec fn is_route(route: [Int], visit: Visit, trail: Trail) -> Bool {
  route.size == trail.pages.size
    and (every step, view_at in route {
      0 <= view_at < visit.names.size and visit.names[view_at] == trail.pages[step]
    })
    and (every step, link in trail.links {
      match link {
        :direct => route[step + 1] == route[step] + 1
        :loose => route[step + 1] > route[step]
      }
    })
}

// This defines where a route completes its trail: at the first event of its last step's view. Only
// a purchase from that event on can be credited.
pub spec fn completing_event_of(route: [Int], visit: Visit, trail: Trail) -> Int {
  visit.first_event_of(route[trail.links.size])
}

// No route completes the trail before this event, and some route does there.
pub spec fn first_completes(event_at: Int, visit: Visit, trail: Trail) -> Bool {
  (any route: List<Int> {
    is_route(route, visit, trail) and completing_event_of(route, visit, trail) == event_at
  })
    and every route: List<Int> {
      if is_route(route, visit, trail) { event_at <= completing_event_of(route, visit, trail) }
    }
}

// The event at which the visit first completed the trail. This doesn't call `completing_event_of`,
// so that one slip can't change both the counts and their definition.
pub fn first_completing_event(visit: Visit, trail: Trail) -> Size? {
  claim if result is some(event_at) { first_completes(event_at, visit, trail) }
  claim if result is none {
    every route: List<Int> { not is_route(route, visit, trail) }
  }

  route = try earliest_route(visit, trail)
  visit.first_event_of(route[trail.links.size])
}

// Returns the route that takes each step as early as it can be taken.
//
// Taking the first match of each page would go wrong: in "a b a c", the trail "a → c" starts at the
// second "a". So each run of directly linked steps is looked for as a whole.
pub fn earliest_route(visit: Visit, trail: Trail) -> List<Int>? {
  claim if result is some(route) { is_route(route, visit, trail) }
  claim every other: List<Int> {
    if is_route(other, visit, trail) {
      result is some(route) and every step, view_at in route { view_at <= other[step] }
    }
  }

  var route = List<Int>()
  var from_view = 0
  while route.size < trail.pages.size {
    invariant from_view == if route.is_empty() { 0 } else { route[route.size - 1] + 1 }
    invariant if 0 < route.size < trail.pages.size { trail.links[route.size - 1] == :loose }
    invariant every other: List<Int> {
      if is_route(other, visit, trail) {
        every step, view_at in route { view_at <= other[step] }
      }
    }

    first_step = route.size
    end_step = run_end(trail, first_step)

    // Any other route has this run unbroken too, so the search can't pass it by.
    prove every other: List<Int> {
      if is_route(other, visit, trail) {
        other[first_step] >= from_view
          and is_run_at(visit, trail.pages[first_step..end_step], other[first_step])
          and every step in first_step..end_step {
            other[step] == other[first_step] + step - first_step
          }
      }
    } by {
      if is_route(other, visit, trail) {
        run_is_unbroken(other, visit, trail, first_step, end_step)
      }
    }

    start_view = try find_run(visit, trail.pages[first_step..end_step], from_view)
    from_view = start_view + end_step - first_step
    for view_at in start_view..from_view { route.push(view_at) }
  }

  route
}

// The step after the last of those that are directly linked to `first_step`.
fn run_end(trail: Trail, first_step: Size) -> Size {
  require first_step < trail.pages.size
  claim first_step < result <= trail.pages.size
  claim every step in first_step..result - 1 { trail.links[step] == :direct }
  claim result == trail.pages.size or trail.links[result - 1] == :loose

  for step in first_step..trail.links.size {
    if trail.links[step] == :loose { return step + 1 }
  }

  trail.pages.size
}

// The first view, at or after `from_view`, at which these pages are viewed one after another.
fn find_run(visit: Visit, run: [Text], from_view: Int) -> Int? {
  claim if result is some(start_view) {
    start_view >= from_view and is_run_at(visit, run, start_view)
  }

  claim every other: Int {
    if other >= from_view and is_run_at(visit, run, other) {
      result is some(start_view) and start_view <= other
    }
  }

  for start_view in from_view..visit.names.size + 1 {
    if is_run_at(visit, run, start_view) { return start_view }
  }

  none
}

fn is_run_at(visit: Visit, run: [Text], start_view: Int) -> Bool {
  claim result
    == (0 <= start_view <= visit.names.size - run.size
      and every offset, page in run { visit.names[start_view + offset] == page })

  if start_view < 0 or start_view > visit.names.size - run.size { return false }
  for offset, page in run {
    if visit.names[start_view + offset] != page { return false }
  }

  true
}

proof fn run_is_unbroken(route: [Int], visit: Visit, trail: Trail, first_step: Int, end_step: Int) {
  require is_route(route, visit, trail), 0 <= first_step < end_step <= trail.pages.size
  require every step in first_step..end_step - 1 { trail.links[step] == :direct }
  claim every step in first_step..end_step { route[step] == route[first_step] + step - first_step }
}
