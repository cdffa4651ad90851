// Finds all the pages by which one visit went on from a trail, in one pass over it for each step.
// Trying each page in turn would take minutes for a crawler's visit.
import ./neighbors { Tip }
import ./route { is_route }
import ./trail { Link, Side, Trail }
import ./visits { Visit }

// Whether the visit followed the trail within its first `size` views.
pub spec fn follows_within(visit: Visit, trail: Trail, size: Int) -> Bool {
  any route: List<Int> {
    is_route(route, visit, trail) and route[trail.links.size] < size
  }
}

// The same, with the trail's step on this side taken at this view.
spec fn ends_at(visit: Visit, trail: Trail, size: Int, side: Side, view_at: Int) -> Bool {
  any route: List<Int> {
    is_route(route, visit, trail)
      and route[trail.links.size] < size
      and view_at_side(route, side) == view_at
  }
}

spec fn view_at_side(route: [Int], side: Side) -> Int {
  (if side == :before { route.first() } else { route.last() }) else -1
}

// Whether a step at `view_at` can be joined by this link to a trail that ends at `end_view`.
spec fn joins(end_view: Int, view_at: Int, side: Side, link: Link) -> Bool {
  distance = if side == :before { end_view - view_at } else { view_at - end_view }
  if link == :direct { distance == 1 } else { distance > 0 }
}

// The pages that can be added at the tip, going by just the visit's first `size` views.
pub fn next_pages(visit: Visit, tip: Tip, size: Size) -> Set<Text> {
  require size <= visit.names.size
  claim every page: Text {
    result.has(page) == follows_within(visit, tip.grown(page), size)
  }

  open = openings(ends(visit, tip.trail, size, tip.side), tip.side, tip.link)
  prove every page: Text {
    follows_within(visit, tip.grown(page), size)
      == any view_at in 0..size { open[view_at] and visit.names[view_at] == page }
  } by {
    a_step_joins_an_end(visit, tip, page, tip.grown(page), size)
  }

  var pages = Set<Text>()
  for view_at, is_open in open {
    invariant every page: Text {
      pages.has(page)
        == any earlier in 0..view_at { open[earlier] and visit.names[earlier] == page }
    }

    if is_open { pages.add(visit.names[view_at]) }
  }

  pages
}

// For each of the first `size` views, whether the trail's step on this side can be taken there.
fn ends(visit: Visit, trail: Trail, size: Size, side: Side) -> List<Bool> {
  require size <= visit.names.size, trail.pages.size < 1 << 32
  claim result.size == size
  claim every view_at, is_end in result { is_end == ends_at(visit, trail, size, side, view_at) }

  page = trail.end(side)
  if trail.links.is_empty() {
    prove every view_at in 0..size {
      is_route([view_at], visit, trail) == (visit.names[view_at] == page)
    }

    return List.filled_by(size, view_at => visit.names[view_at] == page)
  }

  last = trail.links.size
  (rest, link) = match side {
    :before => (trail.without(0), trail.links[0])
    :after => (trail.without(last), trail.links[last - 1])
  }

  proof a_step_joins_an_end(visit, Tip { trail: rest, side, link }, page, trail, size)
  open = openings(ends(visit, rest, size, side), side, link)
  List.filled_by(size, view_at => open[view_at] and visit.names[view_at] == page)
}

// For each view, whether this link can join it to one of those at which a trail ends.
fn openings(is_end: [Bool], side: Side, link: Link) -> List<Bool> {
  claim result.size == is_end.size
  claim every view_at, is_open in result {
    is_open == any end_view in 0..is_end.size {
      is_end[end_view] and joins(end_view, view_at, side, link)
    }
  }

  (first, last) = (is_end.find_where(it => it), is_end.find_last_where(it => it))
  List.filled_by(is_end.size, view_at => match (side, link) {
    (:before, :direct) => is_end.get(view_at + 1) == true
    (:before, :loose) => last is some(end_view) and view_at < end_view
    (:after, :direct) => is_end.get(view_at - 1) == true
    (:after, :loose) => first is some(end_view) and view_at > end_view
  })
}

// `longer` is the tip's trail with this page added.
spec fn is_grown(longer: Trail, tip: Tip, page: Text) -> Bool {
  if tip.side == :before {
    longer.pages == [page] + tip.trail.pages and longer.links == [tip.link] + tip.trail.links
  } else {
    longer.pages == tip.trail.pages + [page] and longer.links == tip.trail.links + [tip.link]
  }
}

// Whether a view at this position can be joined on at the tip.
spec fn is_opening(visit: Visit, tip: Tip, size: Int, view_at: Int) -> Bool {
  0 <= view_at < size and any end_view in 0..size {
    ends_at(visit, tip.trail, size, tip.side, end_view)
      and joins(end_view, view_at, tip.side, tip.link)
  }
}

// A route through the longer trail is one through the shorter, with a view of the page joined on.
proof fn a_step_joins_an_end(visit: Visit, tip: Tip, page: Text, longer: Trail, size: Int) {
  require size <= visit.names.size, is_grown(longer, tip, page)
  claim every view_at: Int {
    ends_at(visit, longer, size, tip.side, view_at)
      == (is_opening(visit, tip, size, view_at) and visit.names[view_at] == page)
  }

  prove every route: List<Int> {
    if is_route(route, visit, longer) and route[longer.links.size] < size {
      is_opening(visit, tip, size, view_at_side(route, tip.side))
    }
  } by {
    if is_route(route, visit, longer) and route[longer.links.size] < size {
      the_new_step_was_at_an_opening(route, visit, tip, page, longer, size)
    }
  }

  prove every route: List<Int> {
    every view_at in 0..size {
      if is_route(route, visit, tip.trail)
          and visit.names[view_at] == page
          and joins(view_at_side(route, tip.side), view_at, tip.side, tip.link) {
        is_route(
          if tip.side == :before { [view_at] + route } else { route + [view_at] },
          visit,
          longer,
        )
      }
    }
  }
}

proof fn the_new_step_was_at_an_opening(
  route: [Int],
  visit: Visit,
  tip: Tip,
  page: Text,
  longer: Trail,
  size: Int,
) {
  require is_grown(longer, tip, page),
    is_route(route, visit, longer),
    route[longer.links.size] < size
  claim is_opening(visit, tip, size, view_at_side(route, tip.side))

  proof the_last_step_is_latest(route, visit, longer, 0)

  spec rest = if tip.side == :before { route[1..] } else { route[..route.size - 1] }
  prove ends_at(visit, tip.trail, size, tip.side, view_at_side(rest, tip.side))
}

proof fn the_last_step_is_latest(route: [Int], visit: Visit, trail: Trail, from: Int) {
  require is_route(route, visit, trail), 0 <= from <= trail.links.size
  claim every step in from..route.size { route[step] <= route[trail.links.size] }

  if from < trail.links.size { the_last_step_is_latest(route, visit, trail, from + 1) }
}
