// Counts the visits that followed a trail, and those that went on to buy.
import ./purchases { buys, is_purchase, last_purchase }
import ./route { completing_event_of, first_completing_event, is_route }
import ./trail { Link, Side, Trail }
import ./visits { Visit }

pub spec fn follows(visit: Visit, trail: Trail) -> Bool {
  any route: List<Int> { is_route(route, visit, trail) }
}

// The purchase may be the trail's own last step, or be merged into it, but can't come before that.
pub spec fn buys_later(visit: Visit, trail: Trail, purchase_pages: Set<Text>) -> Bool {
  opaque

  any route: List<Int> {
    is_route(route, visit, trail)
      and any event_at in completing_event_of(route, visit, trail)..visit.events.size {
        is_purchase(event_at, visit, purchase_pages)
      }
  }
}

// What became of a visit that followed a trail.
pub type Outcome = bought_later | bought_only_before | did_not_buy

// Returns none if the visit didn't follow the trail.
pub fn outcome(visit: Visit, trail: Trail, purchase_pages: Set<Text>) -> Outcome? {
  claim (result is not none) == follows(visit, trail)
  claim (result == :bought_later) == buys_later(visit, trail, purchase_pages)
  claim (result == :did_not_buy) == (follows(visit, trail) and not buys(visit, purchase_pages))

  completing_event = try first_completing_event(visit, trail)
  purchase_event = last_purchase(visit, purchase_pages) else return :did_not_buy
  if purchase_event >= completing_event { :bought_later } else { :bought_only_before }
}

pub data Tally { visits: Int = 0, bought: Int = 0 }

pub fn Tally.add(edit self, outcome: Outcome?) {
  if outcome is not none { @visits += 1 }
  if outcome == :bought_later { @bought += 1 }
}

// Each visit is counted once, however many times it followed the trail or bought.
pub spec fn is_tally(
  tally: Tally,
  visits: [Visit],
  trail: Trail,
  purchase_pages: Set<Text>,
) -> Bool {
  tally.visits == visits.count(visit => follows(visit, trail))
    and tally.bought == visits.count(visit => buys_later(visit, trail, purchase_pages))
}

pub fn tally(visits: [Visit], trail: Trail, purchase_pages: Set<Text>) -> Tally {
  claim is_tally(result, visits, trail, purchase_pages)
  claim 0 <= result.bought <= result.visits <= visits.size

  var total = Tally {}
  for visit in visits { total.add(outcome(visit, trail, purchase_pages)) }
  total
}

// All the visits, and those of them that bought at any point.
pub fn overall(visits: [Visit], purchase_pages: Set<Text>) -> Tally {
  claim result.visits == visits.size
  claim result.bought == visits.count(visit => buys(visit, purchase_pages))

  Tally {
    visits: visits.size,
    bought: visits.count(visit => last_purchase(visit, purchase_pages) is not none),
  }
}
