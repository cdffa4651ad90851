import ./helpers { events_of }

fn pages_by_visit(events: [Event]) -> List<Text> {
  divide(events, 30m).map(visit => visit.events.map(event => event.page).join(" "))
}

expect pages_by_visit([]) == []

test "a pause of exactly the limit stays in the visit, and a second more ends it" {
  events = events_of("a@0 b@1800 c@3601")
  expect pages_by_visit(events) == ["a b", "c"]
}

test "visitors who browse at the same time are kept apart, in whatever order the events come" {
  (ann, bo) = (events_of("b@4 a@2"), events_of("y@3 x@1", visitor: "bo"))
  expect pages_by_visit([bo[0], ann[0], bo[1], ann[1]]) == ["a b", "x y"]
}

test "events with the same time stay in the order that they were given" {
  events = events_of("z@5 a@5 m@5 q@1")
  expect pages_by_visit(events) == ["q z a m"]
}

test "a long run of events with the same time keeps its order among another visitor's" {
  pages = List.filled_by(100, number => "{number * 37 % 100}")
  events = pages.flat_map(page => events_of("{page}@5", visitor: "bo") + events_of("{page}@5"))
  expect pages_by_visit(events) == [pages.join(" "), pages.join(" ")]
}
