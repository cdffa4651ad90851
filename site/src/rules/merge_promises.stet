// What merging repeated views can never do to the figures. Nothing here runs: it's all for the
// prover.
import ./groups { Groups, is_grouped, is_regrouped }
import ./route { earliest_route, is_route }
import ./tally { buys_later, follows, outcome }
import ./trail { Link, Trail }
import ./visits { Visit, is_merged, is_ungrouped, is_unmerged }

// A neighbor is listed only if some visit follows the longer trail, so this covers those too.
pub proof fn nothing_comes_right_after_itself(
  merged: Visit,
  visit: Visit,
  trail: Trail,
  step: Size,
) {
  require is_merged(merged, visit), step < trail.links.size
  require trail.links[step] == :direct, trail.pages[step] == trail.pages[step + 1]
  claim not follows(merged, trail)
}

// Only a trail that has the same step twice running can lose a visit, or a purchase.
pub proof fn merging_loses_no_visit_or_purchase(
  merged: Visit,
  visit: Visit,
  trail: Trail,
  purchase_pages: Set<Text>,
) {
  require is_merged(merged, visit)
  require every step in 0..trail.links.size { trail.pages[step] != trail.pages[step + 1] }
  claim if follows(visit, trail) { follows(merged, trail) }
  claim if buys_later(visit, trail, purchase_pages) { buys_later(merged, trail, purchase_pages) }

  if earliest_route(visit, trail) is some(route) {
    spec views = route.map(view_at => merged.view_of(Size(view_at)))
    prove is_route(views, merged, trail)
  }
}

// If a merged visit is credited, its events had every step in order before or at a purchase.
pub proof fn merging_credits_no_early_purchase(
  merged: Visit,
  visit: Visit,
  trail: Trail,
  purchase_pages: Set<Text>,
) {
  require is_merged(merged, visit)

  spec loose = Trail { pages: trail.pages, links: trail.links.map(_ => Link.loose) }
  claim if follows(merged, trail) { follows(visit, loose) }
  claim if buys_later(merged, trail, purchase_pages) { buys_later(visit, loose, purchase_pages) }

  if earliest_route(merged, trail) is some(route) {
    prove is_route(route.map(view_at => merged.first_event_of(Size(view_at))), visit, loose)
  }
}

// So a page or a group, taken alone, has the same figures either way.
pub proof fn merging_never_changes_a_single_step(
  merged: Visit,
  visit: Visit,
  trail: Trail,
  purchase_pages: Set<Text>,
) {
  require is_merged(merged, visit), trail.links.is_empty()
  claim outcome(merged, trail, purchase_pages) == outcome(visit, trail, purchase_pages)

  proof merging_loses_no_visit_or_purchase(merged, visit, trail, purchase_pages)
  proof merging_credits_no_early_purchase(merged, visit, trail, purchase_pages)
}

// Merging the pages of a group doesn't touch a trail that has none of them.
pub proof fn groups_never_change_an_ungrouped_trail_when_merged(
  grouped: Visit,
  visit: Visit,
  groups: Groups,
  trail: Trail,
  purchase_pages: Set<Text>,
) {
  require is_regrouped([grouped], [visit], groups), is_ungrouped(visit)
  require every page in trail.pages { not is_grouped(page, groups) }
  claim outcome(grouped.merged(), trail, purchase_pages)
    == outcome(visit.merged(), trail, purchase_pages)

  proof the_route_carries_over(grouped, visit, trail, purchase_pages)
  proof the_route_carries_over(visit, grouped, trail, purchase_pages)
}

// The two visits have the same events, and the same ones of those count as this page.
spec fn is_seen_alike(page: Text, one: Visit, other: Visit) -> Bool {
  is_unmerged(one)
    and is_unmerged(other)
    and one.events == other.events
    and every event_at, name in one.names { (name == page) == (other.names[event_at] == page) }
}

proof fn the_route_carries_over(one: Visit, other: Visit, trail: Trail, purchase_pages: Set<Text>) {
  require every page in trail.pages { is_seen_alike(page, one, other) }

  spec from = one.merged()
  spec to = other.merged()
  claim if follows(from, trail) { follows(to, trail) }
  claim if buys_later(from, trail, purchase_pages) { buys_later(to, trail, purchase_pages) }

  if earliest_route(from, trail) is some(route) {
    spec views = route.map(view_at => to.view_of(from.first_event_of(Size(view_at))))
    prove every step, view_at in route { is_same_run(from, Size(view_at), to, views[step]) } by {
      the_run_is_the_same(one, other, Size(view_at))
    }

    prove is_route(views, to, trail)
  }
}

spec fn is_same_run(one: Visit, view_at: Size, other: Visit, other_view_at: Size) -> Bool {
  view_at < one.names.size
    and other_view_at < other.names.size
    and one.names[view_at] == other.names[other_view_at]
    and one.first_event_of(view_at) == other.first_event_of(other_view_at)
    and one.event_after(view_at) == other.event_after(other_view_at)
}

proof fn the_run_is_the_same(one: Visit, other: Visit, view_at: Size) {
  spec from = one.merged()
  spec to = other.merged()

  require view_at < from.names.size, is_seen_alike(from.names[view_at], one, other)

  claim is_same_run(from, view_at, to, to.view_of(from.first_event_of(view_at)))

  spec found_view = to.view_of(from.first_event_of(view_at))
  prove to.names[found_view] == from.names[view_at]

  // Just outside each run is some other name, so neither can reach further than the other.
  prove if view_at > 0 {
    one.names[from.first_event_of(view_at) - 1] == from.names[view_at - 1]
  }

  // The same goes for the other run.
  prove if found_view > 0 {
    other.names[to.first_event_of(found_view) - 1] == to.names[found_view - 1]
  }

  prove if view_at + 1 < from.names.size {
    one.names[from.event_after(view_at)] == from.names[view_at + 1]
  }

  prove if found_view + 1 < to.names.size {
    other.names[to.event_after(found_view)] == to.names[found_view + 1]
  }
}
