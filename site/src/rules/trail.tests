import ./helpers { trail_of }

expect Trail("b").extended(:before, :loose, "a").extended(:after, :direct, "c").text()
  == "a … b → c"

expect trail_of("a → b … c").end(:before) == "a" and trail_of("a → b … c").end(:after) == "c"
expect trail_of("a → b … c").through(1).text() == "a → b"
expect trail_of("a → b … c").with_link_switched(0).text() == "a … b … c"
expect trail_of("a → b … c").with_link_switched(1).text() == "a → b → c"

test "any step can be taken out" {
  trail = trail_of("a … b → c → d → e")
  expect trail.without(0).text() == "b → c → d → e"
  expect trail.without(2).text() == "a … b … d → e"
  expect trail.without(4).text() == "a … b → c → d"
}
