// The pages that could be added to one end of a trail, and what each would count.
import ./promises { longer_trail_holds_shorter }
import ./purchases { last_purchase }
import ./reach { next_pages }
import ./route { earliest_route, is_route }
import ./tally { Outcome, Tally, buys_later, follows, is_tally, outcome }
import ./trail { Link, Side, Trail }
import ./visits { Visit }

pub data Neighbor { key page: Text, tally: Tally }

// `dead_end` has the visits that followed the trail and count for no neighbor, because they ended
// with the trail, or on the other side began with it.
pub data Branches { neighbors: List<Neighbor>, dead_end: Tally }

// One end of a trail, and the kind of link that would be added there. The limit is far out of
// reach, and only tells the prover that a list has room for one more page.
pub data Tip { trail: Trail, side: Side, link: Link } where trail.pages.size < 1 << 32

pub fn Tip.grown(self, page: Str) -> Trail {
  // The claims below share this with the code, so they wouldn't notice a slip in it.
  claim if @side == :before {
    result.pages == [Text(page)] + @trail.pages and result.links == [@link] + @trail.links
  } else {
    result.pages == @trail.pages + [Text(page)] and result.links == @trail.links + [@link]
  }

  @trail.extended(@side, @link, page)
}

// The visit followed the trail, and no page can be added to it at this tip.
pub spec fn is_dead_end(visit: Visit, tip: Tip) -> Bool {
  follows(visit, tip.trail) and every page: Text { not follows(visit, tip.grown(page)) }
}

pub fn branches(visits: [Visit], tip: Tip, purchase_pages: Set<Text>) -> Branches {
  // A neighbor's figures are those of the whole longer trail, and not just of its last two pages.
  claim every neighbor in result.neighbors {
    is_tally(neighbor.tally, visits, tip.grown(neighbor.page), purchase_pages)
  }

  // A page is listed if and only if some visit went that way.
  claim every page: Text {
    result.neighbors.any(neighbor => neighbor.page == page)
      == (visits.count(visit => follows(visit, tip.grown(page))) > 0)
  }

  // No page is listed twice. The map has room for just the first few, so they have to be the
  // busiest.
  claim result.neighbors.all_distinct(neighbor => neighbor.page)
  claim is_busiest_first(result.neighbors)

  claim result.dead_end.visits == visits.count(visit => is_dead_end(visit, tip))
  claim result.dead_end.bought == visits.count(
    visit => is_dead_end(visit, tip) and buys_later(visit, tip.trail, purchase_pages)
  )

  var tallies = Map<Text, Tally>()
  var dead_end = Tally {}
  for done, visit in visits {
    invariant every page: Text {
      is_tally(tallies.get(page) else Tally {}, visits[..done], tip.grown(page), purchase_pages)
    }

    invariant every _, tally in tallies { tally.visits > 0 }
    invariant dead_end.visits == visits[..done].count(earlier => is_dead_end(earlier, tip))
    invariant dead_end.bought == visits[..done].count(
      earlier => is_dead_end(earlier, tip) and buys_later(earlier, tip.trail, purchase_pages)
    )

    // Most visits didn't follow the trail so far, and so can't follow a longer one.
    prove every page: Text {
      if follows(visit, tip.grown(page)) { follows(visit, tip.trail) }
    } by {
      longer_trail_holds_shorter(visit, tip.trail, purchase_pages, tip.side, tip.link, page)
    }

    if earliest_route(visit, tip.trail) is none { continue }
    taken = steps_taken(visit, tip, purchase_pages)
    prove taken.is_empty() == is_dead_end(visit, tip)
    if taken.is_empty() { dead_end.add(outcome(visit, tip.trail, purchase_pages)) }
    add_each(edit tallies, taken)
  }

  Branches { neighbors: busiest_first(tallies), dead_end }
}

// The page calls a dead end "Visit began here" or "Visit ended here". That's true of every way in
// which such a visit followed the trail, and of no other visit, whichever the link.
pub proof fn a_dead_end_is_the_edge_of_its_visit(visit: Visit, tip: Tip) {
  require follows(visit, tip.trail)
  claim is_dead_end(visit, tip) == every route: List<Int> {
    if is_route(route, visit, tip.trail) { is_at_edge(route, visit, tip.side) }
  }

  prove every route: List<Int> {
    if is_route(route, visit, tip.trail) and not is_at_edge(route, visit, tip.side) {
      not is_dead_end(visit, tip)
    }
  } by {
    if is_route(route, visit, tip.trail) and not is_at_edge(route, visit, tip.side) {
      the_view_beside_a_route_extends_it(route, visit, tip)
    }
  }

  prove every page: Text {
    every longer: List<Int> {
      if is_route(longer, visit, tip.grown(page)) {
        route = if tip.side == :before { longer[1..] } else { longer[..longer.size - 1] }
        is_route(route, visit, tip.trail) and not is_at_edge(route, visit, tip.side)
      }
    }
  }
}

spec fn is_at_edge(route: [Int], visit: Visit, side: Side) -> Bool {
  match side {
    :before => route.first() == 0
    :after => route.last() == visit.names.size - 1
  }
}

proof fn the_view_beside_a_route_extends_it(route: [Int], visit: Visit, tip: Tip) {
  require is_route(route, visit, tip.trail), not is_at_edge(route, visit, tip.side)
  claim not is_dead_end(visit, tip)

  spec view_at = if tip.side == :before { route[0] - 1 } else { route[route.size - 1] + 1 }
  spec longer = if tip.side == :before { [view_at] + route } else { route + [view_at] }
  prove is_route(longer, visit, tip.grown(visit.names[view_at]))
}

// The pages by which one visit went on from the tip, and what became of it by each.
fn steps_taken(visit: Visit, tip: Tip, purchase_pages: Set<Text>) -> Map<Text, Outcome> {
  claim every page: Text { result.has(page) == follows(visit, tip.grown(page)) }
  claim every page: Text {
    (result.get(page) == :bought_later) == buys_later(visit, tip.grown(page), purchase_pages)
  }

  var taken = Map<Text, Outcome>()
  purchase_event = last_purchase(visit, purchase_pages)
  credited = next_pages(
    visit,
    tip,
    if purchase_event is some(event_at) { visit.view_of(event_at) + 1 } else { 0 },
  )
  uncredited = if purchase_event is none { Outcome.did_not_buy } else { :bought_only_before }
  for page in next_pages(visit, tip, visit.names.size) {
    taken[page] = if credited.has(page) { :bought_later } else { uncredited }
  }

  taken
}

fn add_each(edit tallies: Map<Text, Tally>, taken: Map<Text, Outcome>) {
  claim every page: Text { is_counted(old tallies, tallies, page, taken.get(page)) }

  for page, found in taken {
    invariant every other: Text {
      is_counted(
        old tallies,
        tallies,
        other,
        if _rest.has(other) { none } else { taken.get(other) },
      )
    }

    tallies.get_or_insert(page, Tally {}).add(found)
  }
}

spec fn is_counted(
  before: Map<Text, Tally>,
  after: Map<Text, Tally>,
  page: Text,
  found: Outcome?,
) -> Bool {
  earlier = before.get(page) else Tally {}
  if found is none { return after.get(page) == before.get(page) }
  after.get(page) is some(tally)
    and tally.visits == earlier.visits + 1
    and tally.bought == earlier.bought + Int(found == :bought_later)
}

spec fn is_busiest_first(neighbors: [Neighbor]) -> Bool {
  every later in 0..neighbors.size {
    every earlier in 0..later {
      neighbors[earlier].tally.visits >= neighbors[later].tally.visits
    }
  }
}

fn busiest_first(tallies: Map<Text, Tally>) -> List<Neighbor> {
  claim result.all_distinct(neighbor => neighbor.page) and is_busiest_first(result)
  claim every neighbor in result { tallies.get(neighbor.page) == neighbor.tally }
  claim every page, _ in tallies { result.any(neighbor => neighbor.page == page) }

  var neighbors = List<Neighbor>()
  for page, tally in tallies { neighbors.push(Neighbor { page, tally }) }
  neighbors.sort_by(neighbor => (-neighbor.tally.visits, neighbor.page[..]))
  neighbors
}
