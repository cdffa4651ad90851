import ./helpers { trail_of, visit_of }

fn outcome_of(visit: Str, trail: Str) -> Outcome? {
  outcome(visit_of(visit), trail_of(trail), Set.of(["paid", "gift"]))
}

test "a purchase is credited only from the trail's last step on" {
  expect outcome_of("a b paid", "a … b") == :bought_later
  expect outcome_of("paid a b", "a … b") == :bought_only_before
  expect outcome_of("a paid b", "a … b") == :bought_only_before
  expect outcome_of("a b", "a … b") == :did_not_buy
  expect outcome_of("b a paid", "a … b") is none
}

test "a purchase counts as the trail's last step, but not as an earlier one" {
  expect outcome_of("a paid", "a → paid") == :bought_later
  expect outcome_of("paid a", "paid → a") == :bought_only_before
}

test "a trail is complete the first time that it's followed" {
  expect outcome_of("a b paid a b", "a → b") == :bought_later
}

test "an earlier purchase doesn't hide a later one" {
  expect outcome_of("paid a gift", "a") == :bought_later
}

test "a purchase page that's seen again isn't another purchase" {
  expect outcome_of("paid a paid", "a") == :bought_only_before
  expect outcome_of("paid a paid", "a → paid") == :bought_only_before
  expect outcome_of("paid a gift paid", "a") == :bought_later
}

test "a visit with very many orders is quick to count" {
  orders = List.filled_by(100_000, order => "paid/{order}")
  visit = visit_of("{orders.join(" ")} a {orders.join(" ")}")
  expect outcome(visit, trail_of("a"), Set.of(orders)) == :bought_only_before
}

test "a visit counts once, however often it follows the trail or buys" {
  visits = ["a b a b paid paid", "a b", "paid a b", "b a paid"].map(pages => visit_of(pages))
  expect tally(visits, trail_of("a → b"), Set.of(["paid"])) == Tally { visits: 3, bought: 1 }
  expect overall(visits, Set.of(["paid"])) == Tally { visits: 4, bought: 3 }
}
