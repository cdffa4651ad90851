// Retells one visit, marking where it took each step of a trail and where it bought.
import ./purchases { is_purchase, last_purchase, mark_purchases }
import ./route { earliest_route, is_route }
import ./tally { follows, outcome }
import ./trail { Trail }
import ./visits { Visit }

// A visit with more views than this has its uneventful stretches folded up.
const longest_told_in_full = 14

// How many views stay in sight on each side of one that matters.
const context = 2

pub type Purchase = credited | too_early

// `more` is the number of views that were merged into this one, and `step` counts from 0.
pub data View { page: Text, more: Int = 0, step: Int? = none, purchase: Purchase? = none }

pub type Beat = view(View) | folded(count: Int)

fn View.is_marked(self) -> Bool { @step is not none or @purchase is not none }

// One item for each view that the beats stand for, which is none if that view is folded up.
spec fn unfolded(beats: [Beat]) -> [View?] {
  beats.flat_map(beat => match beat {
    :view(shown) => [some(shown)]
    :folded(count) => range_list(0, count).map(_ => none)
  })
}

spec fn shows(beats: [Beat], purchase: Purchase) -> Bool {
  any beat in beats { beat is :view(shown) and shown.purchase == purchase }
}

// Whether the visit had taken every step of the trail by this view.
spec fn is_complete_by(view_at: Int, visit: Visit, trail: Trail) -> Bool {
  any route: List<Int> {
    is_route(route, visit, trail) and route[trail.links.size] <= view_at
  }
}

spec fn purchase_at(
  view_at: Int,
  visit: Visit,
  trail: Trail,
  purchase_pages: Set<Text>,
) -> Purchase? {
  has_purchase = any event_at in visit.first_event_of(view_at)..visit.event_after(view_at) {
    is_purchase(event_at, visit, purchase_pages)
  }

  if not has_purchase { return none }
  if is_complete_by(view_at, visit, trail) { :credited } else { :too_early }
}

// A visit that didn't follow the trail has no story.
pub fn tell(visit: Visit, trail: Trail, purchase_pages: Set<Text>) -> List<Beat> {
  // The marks agree with the outcome that the visit is counted under.
  claim outcome(visit, trail, purchase_pages)
    == if result.is_empty() {
      none
    } else if shows(result, :credited) {
      :bought_later
    } else if shows(result, :too_early) {
      :bought_only_before
    } else {
      :did_not_buy
    }

  // Each view is in its place, and no purchase is folded up or wrongly marked.
  claim if follows(visit, trail) {
    unfolded(result).size == visit.names.size and every view_at, told in unfolded(result) {
      told?.purchase == purchase_at(view_at, visit, trail, purchase_pages)
        and if told is some(shown) {
          shown.page == visit.events[visit.first_event_of(view_at)].page
            and visit.first_event_of(view_at) + 1 + shown.more == visit.event_after(view_at)
        }
    }
  }

  // The steps are numbered where the visit first took them, and nowhere else.
  claim if earliest_route(visit, trail) is some(route) {
    every view_at, told in unfolded(result) { told?.step == route.find(view_at) }
  }

  route = earliest_route(visit, trail) else return []
  marks = mark_purchases(visit, purchase_pages)
  var views = List<View>()
  for view_at in 0..visit.names.size {
    invariant every earlier, told in views {
      told.page == visit.events[visit.first_event_of(earlier)].page
        and visit.first_event_of(earlier) + 1 + told.more == visit.event_after(earlier)
    }

    (first_event, next_event) = (visit.first_event_of(view_at), visit.event_after(view_at))
    purchase = if view_at >= route[trail.links.size] { Purchase.credited } else { :too_early }
    views.push(View {
      page: visit.events[first_event].page,
      more: next_event - first_event - 1,
      step: route.find(view_at),
      purchase: if marks[first_event..next_event].has(true) { purchase } else { none },
    })
  }

  prove every view_at, told in views {
    told.purchase == purchase_at(view_at, visit, trail, purchase_pages)
  }

  prove if last_purchase(visit, purchase_pages) is some(purchase_event) {
    views[visit.view_of(purchase_event)].purchase
      == if outcome(visit, trail, purchase_pages) == :bought_later {
        Purchase.credited
      } else {
        :too_early
      }
  }

  prove every told in views {
    (if told.purchase == :credited { outcome(visit, trail, purchase_pages) == :bought_later })
      and if told.purchase is not none { last_purchase(visit, purchase_pages) is not none }
  }

  fold(views)
}

fn fold(views: [View]) -> List<Beat> {
  claim unfolded(result).size == views.size
  claim every view_at, told in unfolded(result) {
    if told is some(shown) { shown == views[view_at] } else { not views[view_at].is_marked() }
  }

  var beats = List<Beat>()
  for view_at, shown in views {
    invariant unfolded(beats).size == view_at
    invariant every earlier, told in unfolded(beats) {
      if told is some(kept) { kept == views[earlier] } else { not views[earlier].is_marked() }
    }

    invariant every beat in beats {
      if beat is :folded(count) { count > 0 }
    }

    nearby = views[max(0, view_at - context)..min(views.size, view_at + context + 1)]
    if nearby.any(it => it.is_marked()) or views.size <= longest_told_in_full {
      beats.push(:view(shown))
    } else if beats.last() is some(:folded(count)) {
      beats[beats.size - 1] = :folded(count + 1)
    } else {
      beats.push(:folded(1))
    }
  }

  beats
}
