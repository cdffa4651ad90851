// What groups can never do to the figures. Nothing here runs: it's all for the prover.
import ./groups { Groups, is_grouped, is_regrouped, name_of }
import ./patterns { a_pattern_matches_its_own_text, is_match }
import ./route { is_route }
import ./tally { outcome, overall, tally }
import ./trail { Trail }
import ./visits { Visit, is_ungrouped, is_unmerged }

// A view never counts under a name that has nothing to do with its page, or under another page's.
pub proof fn a_name_means_one_thing(page: Text, other: Text, groups: Groups) {
  claim if is_grouped(page, groups) {
    any at, pattern in groups.patterns {
      name_of(page, groups) == pattern.text
        and is_match(pattern, page)
        and every earlier in 0..at { not is_match(groups.patterns[earlier], page) }
    }
  } else {
    name_of(page, groups) == page and not groups.has(page)
  }

  claim if not is_grouped(other, groups) { (name_of(page, groups) == other) == (page == other) }

  // Even a page whose address has a star can't be mistaken for a group, since it would be in it.
  prove every pattern in groups.patterns { is_match(pattern, pattern.text) } by {
    a_pattern_matches_its_own_text(pattern)
  }
}

pub proof fn groups_never_change_who_bought(
  grouped: [Visit],
  visits: [Visit],
  groups: Groups,
  purchase_pages: Set<Text>,
) {
  require is_regrouped(grouped, visits, groups)
  claim overall(grouped, purchase_pages) == overall(visits, purchase_pages)
}

pub proof fn groups_never_change_an_ungrouped_trail(
  grouped: [Visit],
  visits: [Visit],
  groups: Groups,
  trail: Trail,
  purchase_pages: Set<Text>,
) {
  require is_regrouped(grouped, visits, groups), every visit in visits { is_ungrouped(visit) }
  require every page in trail.pages { not is_grouped(page, groups) }
  claim every index, visit in visits {
    outcome(grouped[index], trail, purchase_pages) == outcome(visit, trail, purchase_pages)
  }

  claim tally(grouped, trail, purchase_pages) == tally(visits, trail, purchase_pages)

  prove every index, visit in visits {
    every route: List<Int> {
      is_route(route, grouped[index], trail) == is_route(route, visit, trail)
    }
  } by {
    the_routes_are_the_same(grouped[index], visit, groups, trail)
  }
}

proof fn the_routes_are_the_same(grouped: Visit, visit: Visit, groups: Groups, trail: Trail) {
  require grouped.events == visit.events, is_unmerged(grouped), is_ungrouped(visit)
  require every event_at, event in grouped.events {
    grouped.names[event_at] == name_of(event.page, groups)
  }

  require every page in trail.pages { not is_grouped(page, groups) }
  claim every route: List<Int> {
    is_route(route, grouped, trail) == is_route(route, visit, trail)
  }
}
