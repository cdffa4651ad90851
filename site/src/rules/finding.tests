import ./groups { Grouping, regroup }
import ./helpers { events_of, groups_of, trail_of }
import ./visits { Event, divide }

// Each text is a visitor and then the pages of one visit. They take place an hour apart.
fn visits_of(texts: [Str]) -> List<Visit> {
  var events = List<Event>()
  for hour, text in texts {
    (visitor, pages) = text.cut(' ')
    events += events_of(pages else "", visitor: visitor, hour: hour)
  }

  divide(events, 30m)
}

test "purchases before the trail, or on another visit, are counted apart from its own" {
  visits = visits_of([
    "ann a", "ann x", "ann paid", "bo paid", "bo a", "cy paid@0 a@0", "cy paid", "di a@0 paid@0",
    "di paid",
  ])
  finding = find(visits, Trail("a"), Set.of(["paid"]))
  expect finding.tally == Tally { visits: 4, bought: 1 }
  expect (finding.bought_only_before, finding.did_not_buy(), finding.bought_on_return) == (1, 2, 1)
  expect finding.decided_by_order == 2
}

test "a return to buy counts for each earlier visit of that visitor, in whatever order they come" {
  visits = visits_of(["ann paid", "ann a", "ann a", "bo a", "ann paid", "ann a", "cy paid"])
  ordered = if each(true, false) { visits } else { visits.reversed() }
  finding = find(ordered, Trail("a"), Set.of(["paid"]))
  expect finding
    == Finding { tally: Tally { visits: 4 }, bought_only_before: 0, bought_on_return: 2 }
}

expect find([], Trail("a"), Set.of(["paid"]))
  == Finding { tally: Tally {}, bought_only_before: 0, bought_on_return: 0 }

// Every order in which the lines could have been written, before they're sorted by time.
fn orders_of(events: [Event]) -> List<List<Event>> {
  var orders: List<List<Event>> = [[]]
  for event in events {
    orders = orders.flat_map(order => List.filled_by(order.size + 1, at => {
      order[..at] + [event] + order[at..]
    }))
  }

  orders
}

fn find_in(events: [Event], trail: Trail, is_merging: Bool) -> Finding {
  visit = regroup(divide(events, 30m), Grouping(groups_of("/o/*"), []))[0]
  find([if is_merging { visit.merged() } else { visit }], trail, Set.of(["/o/paid", "/paid"]))
}

// The notice doesn't cover ties among the trail's own steps, so it's only exact for a single step.
test "the notice about order is borne out by trying the lines in every order" {
  set_time_limit(120s)
  trail =
    trail_of(each("/a", "/o/*", "/paid", "/a → /o/*", "/a … /o/*", "/o/* … /a", "/o/* → /o/*"))
  is_merging = each(false, true)
  pages = ["/a", "/o/pay", "/o/paid", "/paid"]

  // Every visit of four views, of which the first few are a second before the rest.
  for choice in 0..4.pow(4) {
    for early in 0..4 {
      views = List.filled_by(4, at => "{pages[choice / 4.pow(at) % 4]}@{Int(at >= early)}")
      events = events_of(views.join(" "))
      found = find_in(events, trail, is_merging)
      does_order_decide = orders_of(events).any(order => {
        find_in(order, trail, is_merging).tally.bought != found.tally.bought
      })

      if trail.size() == 1 { expect (found.decided_by_order == 1) == does_order_decide }
      if found.tally.bought == 1 { expect found.decided_by_order == 0 or does_order_decide }
    }
  }
}
