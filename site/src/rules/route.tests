import ./helpers { trail_of, visit_of }

fn route_in(visit: Str, trail: Str) -> List<Int>? {
  earliest_route(visit_of(visit), trail_of(trail))
}

test "a direct link allows nothing between its pages, and a loose one anything or nothing" {
  expect route_in("a x b", "a → b") is none
  expect route_in("a x b", "a … b") == [0, 2]
  expect route_in("a b", "a … b") == [0, 1]
}

test "the pages have to come in the trail's order" { expect route_in("b a", "a … b") is none }

test "having each pair of steps somewhere isn't having the whole trail" {
  expect route_in("a b x b c", "a → b → c") is none
  expect route_in("b c a b", "a … b … c") is none
}

test "a false start doesn't hide a later match" {
  expect route_in("a b a c", "a → c") == [2, 3]
  expect route_in("a b x b c", "a … b → c") == [0, 3, 4]
  expect route_in("a a a b", "a → a → b") == [1, 2, 3]
}

test "one page view can't be two steps" {
  expect route_in("a", "a … a") is none
  expect route_in("a b a", "a … a") == [0, 2]
}
