import ./helpers { trail_of, visit_of }

test "each step counts the visits that got that far, and those that bought from there on" {
  visits =
    ["a b x c paid", "a b paid c", "a paid b", "a x b c", "b c paid"].map(pages => visit_of(pages))
  found = tally_steps(visits, trail_of("a → b … c"), Set.of(["paid"]))
  expect found.map(step => (step.visits, step.bought)) == [(4, 3), (2, 2), (2, 1)]
}

expect tally_steps([], Trail("a"), Set()) == [Tally {}]
