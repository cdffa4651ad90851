// What merging repeated views can never do to the figures. Nothing here runs: it's all for the
// prover.
import ./route { earliest_route, is_route }
import ./tally { buys, buys_later, follows, outcome }
import ./trail { Link, Trail }
import ./visits { Visit, is_merged }

// A neighbor is listed only if some visit follows the longer trail, so this covers those too.
pub proof fn nothing_comes_right_after_itself(
  merged: Visit,
  visit: Visit,
  trail: Trail,
  step: Size,
) {
  require is_merged(merged, visit), step < trail.links.size
  require trail.links[step] == :direct, trail.pages[step] == trail.pages[step + 1]
  claim not follows(merged, trail)
}

// Only a trail that has the same step twice running can lose a visit, or a purchase.
pub proof fn merging_loses_no_visit_or_purchase(
  merged: Visit,
  visit: Visit,
  trail: Trail,
  purchase_pages: Set<Text>,
) {
  require is_merged(merged, visit)
  require every step in 0..trail.links.size { trail.pages[step] != trail.pages[step + 1] }
  claim if follows(visit, trail) { follows(merged, trail) }
  claim if buys_later(visit, trail, purchase_pages) { buys_later(merged, trail, purchase_pages) }

  if earliest_route(visit, trail) is some(route) {
    spec views = route.map(at => merged.view_of(Size(at)))
    prove every step, at in route { merged.names[views[step]] == visit.names[at] }
    prove is_route(views, merged, trail)
  }
}

// If a merged visit is credited, its events had every step in order before or at a purchase.
pub proof fn merging_credits_no_early_purchase(
  merged: Visit,
  visit: Visit,
  trail: Trail,
  purchase_pages: Set<Text>,
) {
  require is_merged(merged, visit)

  spec loose = Trail { pages: trail.pages, links: trail.links.map(_ => Link.loose) }
  claim if follows(merged, trail) { follows(visit, loose) }
  claim if buys_later(merged, trail, purchase_pages) { buys_later(visit, loose, purchase_pages) }

  if earliest_route(merged, trail) is some(route) {
    prove is_route(route.map(at => merged.start_of(Size(at))), visit, loose)
  }
}

// So a page or a group, taken alone, has the same figures either way.
pub proof fn merging_never_changes_a_single_step(
  merged: Visit,
  visit: Visit,
  trail: Trail,
  purchase_pages: Set<Text>,
) {
  require is_merged(merged, visit), trail.links.is_empty()
  claim outcome(merged, trail, purchase_pages) == outcome(visit, trail, purchase_pages)

  proof merging_loses_no_visit_or_purchase(merged, visit, trail, purchase_pages)
  proof merging_credits_no_early_purchase(merged, visit, trail, purchase_pages)
}
