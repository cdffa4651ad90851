// What someone who reads the counts can rely on. Nothing here runs: it's all for the prover.
import ./purchases { is_purchase, last_purchase }
import ./route { completing_event_of, earliest_route, is_route }
import ./tally { Tally, buys_later, follows, outcome, tally }
import ./trail { Link, Side, Trail }
import ./visits { Visit }

// Neither of the first tally's counts is above the second's.
pub spec fn is_within(part: Tally, limit: Tally) -> Bool {
  part.visits <= limit.visits and part.bought <= limit.bought
}

// This holds at either end of the trail, with either kind of link.
pub proof fn adding_a_step_never_raises_a_count(
  visits: [Visit],
  trail: Trail,
  purchase_pages: Set<Text>,
  side: Side,
  link: Link,
  page: Text,
) {
  spec shorter = tally(visits, trail, purchase_pages)
  spec longer = tally(visits, trail.extended(side, link, page), purchase_pages)
  claim is_within(longer, shorter)

  prove every visit in visits {
    (if follows(visit, trail.extended(side, link, page)) { follows(visit, trail) })
      and (if buys_later(visit, trail.extended(side, link, page), purchase_pages) {
        buys_later(visit, trail, purchase_pages)
      })
  } by {
    longer_trail_holds_shorter(visit, trail, purchase_pages, side, link, page)
  }
}

// Each step is shown with the figures of the trail as far as that step.
pub proof fn the_next_step_never_counts_more(
  visits: [Visit],
  trail: Trail,
  purchase_pages: Set<Text>,
  step: Size,
) {
  require 1 <= step < trail.pages.size
  claim is_within(
    tally(visits, trail.through(step), purchase_pages),
    tally(visits, trail.through(step - 1), purchase_pages),
  )

  prove every visit in visits {
    every route: List<Int> {
      if is_route(route, visit, trail.through(step)) {
        is_route(route[..step], visit, trail.through(step - 1))
      }
    }
  }

  prove every visit in visits {
    if buys_later(visit, trail.through(step), purchase_pages) {
      buys_later(visit, trail.through(step - 1), purchase_pages)
    }
  }
}

// This holds for a step in the middle too.
pub proof fn removing_a_step_never_lowers_a_count(
  visits: [Visit],
  trail: Trail,
  purchase_pages: Set<Text>,
  step: Size,
) {
  require step < trail.pages.size, trail.pages.size > 1
  claim is_within(
    tally(visits, trail, purchase_pages),
    tally(visits, trail.without(step), purchase_pages),
  )

  prove every visit in visits {
    every route: List<Int> {
      if is_route(route, visit, trail) {
        is_route(route[..step] + route[step + 1..], visit, trail.without(step))
      }
    }
  }
}

// Letting pages fall between two steps never lowers a count, and forbidding them never raises one.
pub proof fn a_loose_link_never_counts_less(
  visits: [Visit],
  trail: Trail,
  purchase_pages: Set<Text>,
  at: Size,
) {
  require at < trail.links.size

  spec switched = trail.with_link_switched(at)
  spec direct = if trail.links[at] == :direct { trail } else { switched }
  spec loose = if trail.links[at] == :direct { switched } else { trail }
  claim is_within(tally(visits, direct, purchase_pages), tally(visits, loose, purchase_pages))

  prove every visit in visits {
    every route: List<Int> {
      if is_route(route, visit, direct) { is_route(route, visit, loose) }
    }
  }

  prove every visit in visits {
    if buys_later(visit, direct, purchase_pages) { buys_later(visit, loose, purchase_pages) }
  }
}

// By the clock, a credited visit made a purchase when it had already seen every page of the trail.
pub proof fn credit_needs_every_page_first(visit: Visit, trail: Trail, purchase_pages: Set<Text>) {
  require outcome(visit, trail, purchase_pages) == :bought_later
  claim any paid_event, purchase in visit.events {
    is_purchase(paid_event, visit, purchase_pages) and every page in trail.pages {
      any view_at, name in visit.names {
        name == page and visit.events[visit.first_event_of(view_at)].time <= purchase.time
      }
    }
  }

  spec route = earliest_route(visit, trail) else []
  spec paid_event = last_purchase(visit, purchase_pages) else 0
  prove every step, page in trail.pages {
    visit.names[route[step]] == page
      and visit.events[visit.first_event_of(route[step])].time <= visit.events[paid_event].time
  }
}

// A receipt that was seen before the trail was completed earns it no credit, however often it's
// seen again. That takes a purchase event, or a purchase page that's new to the visit.
pub proof fn an_earlier_purchase_is_never_credited(
  visit: Visit,
  trail: Trail,
  purchase_pages: Set<Text>,
) {
  require outcome(visit, trail, purchase_pages) == :bought_later
  claim any route: List<Int> {
    is_route(route, visit, trail)
      and has_new_order_from(completing_event_of(route, visit, trail), visit, purchase_pages)
  }
}

spec fn has_new_order_from(from_event: Int, visit: Visit, purchase_pages: Set<Text>) -> Bool {
  any event_at in from_event..visit.events.size {
    page = visit.events[event_at].page
    purchase_pages.has(page)
      and (page == "purchase"
        or every earlier in 0..from_event { visit.events[earlier].page != page })
  }
}

// Dropping the new step from a route through the longer trail leaves one through the shorter.
pub proof fn longer_trail_holds_shorter(
  visit: Visit,
  trail: Trail,
  purchase_pages: Set<Text>,
  side: Side,
  link: Link,
  page: Text,
) {
  spec longer = trail.extended(side, link, page)
  claim if follows(visit, longer) { follows(visit, trail) and visit.names.has(page) }

  claim if buys_later(visit, longer, purchase_pages) { buys_later(visit, trail, purchase_pages) }

  prove every route: List<Int> {
    if is_route(route, visit, longer) {
      is_route(if side == :before { route[1..] } else { route[..route.size - 1] }, visit, trail)
    }
  }
}
