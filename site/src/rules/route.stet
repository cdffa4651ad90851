// Finds a trail in a visit. A route is the position among its views of each of the trail's steps.
import ./trail { Trail }
import ./visits { Event, Visit }

// This defines what it means to follow a trail, and every count on the page rests on it.
pub spec fn is_route(route: [Int], visit: Visit, trail: Trail) -> Bool {
  route.size == trail.pages.size
    and (every step, at in route {
      0 <= at < visit.names.size and visit.names[at] == trail.pages[step]
    })
    and (every step, link in trail.links {
      match link {
        :direct => route[step + 1] == route[step] + 1
        :loose => route[step + 1] > route[step]
      }
    })
}

// Returns the route that takes each step as early as it can be taken.
//
// Taking the first match of each page would go wrong: in "a b a c", the trail "a → c" starts at the
// second "a". So each run of directly linked steps is looked for as a whole.
pub fn earliest_route(visit: Visit, trail: Trail) -> List<Int>? {
  claim if result is some(route) { is_route(route, visit, trail) }
  claim every other: List<Int> {
    if is_route(other, visit, trail) {
      result is some(route) and every step, at in route { at <= other[step] }
    }
  }

  var route = List<Int>()
  var from = 0
  while route.size < trail.pages.size {
    invariant from == if route.is_empty() { 0 } else { route[route.size - 1] + 1 }
    invariant if 0 < route.size < trail.pages.size { trail.links[route.size - 1] == :loose }
    invariant every other: List<Int> {
      if is_route(other, visit, trail) {
        every step, at in route { at <= other[step] }
      }
    }

    first = route.size
    end = run_end(trail, first)

    // Any other route has this run unbroken too, so the search can't pass it by.
    prove every other: List<Int> {
      if is_route(other, visit, trail) {
        other[first] >= from
          and is_run_at(visit, trail.pages[first..end], other[first])
          and every step in first..end { other[step] == other[first] + step - first }
      }
    } by {
      if is_route(other, visit, trail) { run_is_unbroken(other, visit, trail, first, end) }
    }

    start = try find_run(visit, trail.pages[first..end], from)
    from = start + end - first
    for at in start..from { route.push(at) }
  }

  route
}

// The step after the last of those that are directly linked to `first`.
fn run_end(trail: Trail, first: Size) -> Size {
  require first < trail.pages.size
  claim first < result <= trail.pages.size
  claim every step in first..result - 1 { trail.links[step] == :direct }
  claim result == trail.pages.size or trail.links[result - 1] == :loose

  for step in first..trail.links.size {
    if trail.links[step] == :loose { return step + 1 }
  }

  trail.pages.size
}

// The first position, at or after `from`, at which these pages are viewed one after another.
fn find_run(visit: Visit, run: [Text], from: Int) -> Int? {
  claim if result is some(start) { start >= from and is_run_at(visit, run, start) }
  claim every other: Int {
    if other >= from and is_run_at(visit, run, other) { result is some(start) and start <= other }
  }

  for start in from..visit.names.size + 1 {
    if is_run_at(visit, run, start) { return start }
  }

  none
}

fn is_run_at(visit: Visit, run: [Text], start: Int) -> Bool {
  claim result
    == (0 <= start <= visit.names.size - run.size
      and every offset, page in run { visit.names[start + offset] == page })

  if start < 0 or start > visit.names.size - run.size { return false }
  for offset, page in run {
    if visit.names[start + offset] != page { return false }
  }

  true
}

proof fn run_is_unbroken(route: [Int], visit: Visit, trail: Trail, first: Int, end: Int) {
  require is_route(route, visit, trail), 0 <= first < end <= trail.pages.size
  require every step in first..end - 1 { trail.links[step] == :direct }
  claim every step in first..end { route[step] == route[first] + step - first }
}
