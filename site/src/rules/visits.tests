fn seen(visitor: Str, second: Int, page: Str) -> Event {
  Event { visitor, time: Moment.from_seconds(second), page }
}

fn pages_by_visit(events: [Event]) -> List<Text> {
  divide(events, 30m).map(visit => visit.events.map(event => event.page).join(" "))
}

expect pages_by_visit([]) == []

test "a pause of exactly the limit stays in the visit, and a second more ends it" {
  events = [seen("ann", 0, "a"), seen("ann", 1800, "b"), seen("ann", 3601, "c")]
  expect pages_by_visit(events) == ["a b", "c"]
}

test "visitors who browse at the same time are kept apart, in whatever order the events come" {
  events = [seen("bo", 3, "y"), seen("ann", 4, "b"), seen("bo", 1, "x"), seen("ann", 2, "a")]
  expect pages_by_visit(events) == ["a b", "x y"]
}

test "events with the same time stay in the order that they were given" {
  events = [seen("ann", 5, "z"), seen("ann", 5, "a"), seen("ann", 5, "m"), seen("ann", 1, "q")]
  expect pages_by_visit(events) == ["q z a m"]
}

test "a long run of events with the same time keeps its order among another visitor's" {
  pages = List.filled_by(100, number => "{number * 37 % 100}")
  events = pages.flat_map(page => [seen("bo", 5, page), seen("ann", 5, page)])
  expect pages_by_visit(events) == [pages.join(" "), pages.join(" ")]
}
