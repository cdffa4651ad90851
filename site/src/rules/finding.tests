import ./visits { Event, divide }

// Each text is a visitor and then the pages of one visit. They take place an hour apart.
fn visits_of(texts: [Str]) -> List<Visit> {
  var events = List<Event>()
  for hour, text in texts {
    words = text.words().list()
    for page in words[1..] {
      events.push(Event { visitor: words[0], time: Moment.from_seconds(hour * 3600), page })
    }
  }

  divide(events, 30m)
}

test "purchases before the trail, or on another visit, are counted apart from its own" {
  visits = visits_of([
    "ann a", "ann x", "ann paid", "bo paid", "bo a", "cy paid a", "cy paid", "di a paid", "di paid",
  ])
  finding = find(visits, Trail("a"), Set.of(["paid"]))
  expect finding.tally == Tally { visits: 4, bought: 1 }
  expect (finding.bought_only_before, finding.did_not_buy(), finding.bought_on_return) == (1, 2, 1)
  expect finding.decided_by_order == 2
}

test "a return to buy counts for each earlier visit of that visitor, in whatever order they come" {
  visits = visits_of(["ann paid", "ann a", "ann a", "bo a", "ann paid", "ann a", "cy paid"])
  ordered = if each(true, false) { visits } else { visits.reversed() }
  finding = find(ordered, Trail("a"), Set.of(["paid"]))
  expect finding
    == Finding { tally: Tally { visits: 4 }, bought_only_before: 0, bought_on_return: 2 }
}

expect find([], Trail("a"), Set.of(["paid"]))
  == Finding { tally: Tally {}, bought_only_before: 0, bought_on_return: 0 }
