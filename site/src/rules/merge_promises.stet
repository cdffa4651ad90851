// What merging repeated views can never do to the figures. Nothing here runs: it's all for the
// prover.
import ./groups { Groups, is_grouped, is_regrouped }
import ./route { earliest_route, is_route }
import ./tally { buys, buys_later, follows, outcome }
import ./trail { Link, Trail }
import ./visits { Visit, is_merged, is_ungrouped, is_unmerged }

// A neighbor is listed only if some visit follows the longer trail, so this covers those too.
pub proof fn nothing_comes_right_after_itself(
  merged: Visit,
  visit: Visit,
  trail: Trail,
  step: Size,
) {
  require is_merged(merged, visit), step < trail.links.size
  require trail.links[step] == :direct, trail.pages[step] == trail.pages[step + 1]
  claim not follows(merged, trail)
}

// Only a trail that has the same step twice running can lose a visit, or a purchase.
pub proof fn merging_loses_no_visit_or_purchase(
  merged: Visit,
  visit: Visit,
  trail: Trail,
  purchase_pages: Set<Text>,
) {
  require is_merged(merged, visit)
  require every step in 0..trail.links.size { trail.pages[step] != trail.pages[step + 1] }
  claim if follows(visit, trail) { follows(merged, trail) }
  claim if buys_later(visit, trail, purchase_pages) { buys_later(merged, trail, purchase_pages) }

  if earliest_route(visit, trail) is some(route) {
    spec views = route.map(at => merged.view_of(Size(at)))
    prove is_route(views, merged, trail)
  }
}

// If a merged visit is credited, its events had every step in order before or at a purchase.
pub proof fn merging_credits_no_early_purchase(
  merged: Visit,
  visit: Visit,
  trail: Trail,
  purchase_pages: Set<Text>,
) {
  require is_merged(merged, visit)

  spec loose = Trail { pages: trail.pages, links: trail.links.map(_ => Link.loose) }
  claim if follows(merged, trail) { follows(visit, loose) }
  claim if buys_later(merged, trail, purchase_pages) { buys_later(visit, loose, purchase_pages) }

  if earliest_route(merged, trail) is some(route) {
    prove is_route(route.map(at => merged.start_of(Size(at))), visit, loose)
  }
}

// So a page or a group, taken alone, has the same figures either way.
pub proof fn merging_never_changes_a_single_step(
  merged: Visit,
  visit: Visit,
  trail: Trail,
  purchase_pages: Set<Text>,
) {
  require is_merged(merged, visit), trail.links.is_empty()
  claim outcome(merged, trail, purchase_pages) == outcome(visit, trail, purchase_pages)

  proof merging_loses_no_visit_or_purchase(merged, visit, trail, purchase_pages)
  proof merging_credits_no_early_purchase(merged, visit, trail, purchase_pages)
}

// Merging the pages of a group doesn't touch a trail that has none of them.
pub proof fn groups_never_change_an_ungrouped_trail_when_merged(
  grouped: Visit,
  visit: Visit,
  groups: Groups,
  trail: Trail,
  purchase_pages: Set<Text>,
) {
  require is_regrouped([grouped], [visit], groups), is_ungrouped(visit)
  require every page in trail.pages { not is_grouped(page, groups) }
  claim outcome(grouped.merged(), trail, purchase_pages)
    == outcome(visit.merged(), trail, purchase_pages)

  proof the_route_carries_over(grouped, visit, trail, purchase_pages)
  proof the_route_carries_over(visit, grouped, trail, purchase_pages)
}

// The two visits have the same events, and the same ones of those count as this page.
spec fn is_seen_alike(page: Text, one: Visit, other: Visit) -> Bool {
  is_unmerged(one)
    and is_unmerged(other)
    and one.events == other.events
    and every at, name in one.names { (name == page) == (other.names[at] == page) }
}

proof fn the_route_carries_over(one: Visit, other: Visit, trail: Trail, purchase_pages: Set<Text>) {
  require every page in trail.pages { is_seen_alike(page, one, other) }

  spec from = one.merged()
  spec to = other.merged()
  claim if follows(from, trail) { follows(to, trail) }
  claim if buys_later(from, trail, purchase_pages) { buys_later(to, trail, purchase_pages) }

  if earliest_route(from, trail) is some(route) {
    spec views = route.map(at => to.view_of(from.start_of(Size(at))))
    prove every step, at in route { is_same_run(from, Size(at), to, views[step]) } by {
      the_run_is_the_same(one, other, Size(at))
    }

    prove is_route(views, to, trail)
  }
}

spec fn is_same_run(one: Visit, at: Size, other: Visit, other_at: Size) -> Bool {
  at < one.names.size
    and other_at < other.names.size
    and one.names[at] == other.names[other_at]
    and one.start_of(at) == other.start_of(other_at)
    and one.end_of(at) == other.end_of(other_at)
}

proof fn the_run_is_the_same(one: Visit, other: Visit, at: Size) {
  spec from = one.merged()
  spec to = other.merged()

  require at < from.names.size, is_seen_alike(from.names[at], one, other)

  claim is_same_run(from, at, to, to.view_of(from.start_of(at)))

  spec found = to.view_of(from.start_of(at))
  prove to.names[found] == from.names[at]

  // Just outside each run is some other name, so neither can reach further than the other.
  prove if at > 0 { one.names[from.start_of(at) - 1] == from.names[at - 1] }
  prove if found > 0 { other.names[to.start_of(found) - 1] == to.names[found - 1] }
  prove if at + 1 < from.names.size { one.names[from.end_of(at)] == from.names[at + 1] }
  prove if found + 1 < to.names.size { other.names[to.end_of(found)] == to.names[found + 1] }
}
