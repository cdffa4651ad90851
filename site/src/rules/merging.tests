// Counts visits whose runs have been merged.
import ./finding { find }
import ./groups { Grouping, regroup }
import ./helpers { groups_of, trail_of, visit_of }
import ./neighbors { Tip, branches }
import ./story { Beat, View, tell }
import ./tally { Outcome, Tally, outcome }
import ./visits { Visit }

fn merged(visit: Visit) -> Visit {
  regroup([visit], Grouping(groups_of("/o/*"), []))[0].merged()
}

fn paid() -> Set<Text> { Set.of(["/o/paid", "/o/gift"]) }

fn outcome_of(pages: Str, trail: Str) -> Outcome? {
  outcome(merged(visit_of(pages)), trail_of(trail), paid())
}

fn told(pages: Str, trail: Str) -> List<Beat> {
  tell(merged(visit_of(pages)), trail_of(trail), paid())
}

test "a run is one view, and coming back after another page is a new one" {
  visit = merged(visit_of("a a /o/1 /o/2 /o/1 a b b"))
  expect visit.names == ["a", "/o/*", "a", "b"]
  expect List.filled_by(4, view_at => visit.first_event_of(view_at)) == [0, 2, 5, 6]
  expect visit.merged() == visit
}

expect visit_of("a").merged() == visit_of("a")
expect outcome_of("a /o/1 /o/2 b", "a → /o/* → b") == :did_not_buy
expect outcome_of("a a", "a … a") is none

test "a purchase inside a run is credited unless the trail ends after that run" {
  run = each("/o/paid /o/1 /o/1", "/o/1 /o/paid /o/1", "/o/1 /o/1 /o/paid")
  expect outcome_of("a a a {run} b", "a") == :bought_later
  expect outcome_of("a a a {run} b", "a → /o/*") == :bought_later
  expect outcome_of("a a a {run} b", "/o/* → b") == :bought_only_before
}

test "a neighbor isn't credited with a purchase in the run before it" {
  tip = Tip { trail: trail_of("a"), side: :after, link: :loose }
  found = branches([merged(visit_of("a a a /o/1 /o/paid b c"))], tip, paid())
  expect found.neighbors.map(it => "{it.page} {it.tally.bought}") == ["/o/* 1", "b 0", "c 0"]
}

test "the notice about order goes by a run's first view, and by the purchase's own time" {
  (second, in_doubt) = each((1, 1), (2, 0))
  visit = merged(visit_of("a@0 a@0 b@1 /o/1@1 /o/paid@{second}"))
  step = each("b", "/o/*")
  finding = find([visit], trail_of(step), paid())
  expect finding.tally == Tally { visits: 1, bought: 1 }
  expect finding.decided_by_order == if step == "b" { in_doubt } else { 0 }
}

test "a run that goes on until the purchase's time isn't in doubt, if it began earlier" {
  visit = merged(visit_of("a@0 a@1 /o/paid@1"))
  expect find([visit], trail_of("a"), paid()).decided_by_order == 0
}

test "a run is told as its first page, with any purchase that's in it" {
  expect told("/o/1 /o/paid a a a /o/2 /o/gift b /o/2 /o/paid", "a") == [
    :view(View { page: "/o/1", more: 1, purchase: :too_early }),
    :view(View { page: "a", more: 2, step: 0 }),
    :view(View { page: "/o/2", more: 1, purchase: :credited }),
    :view(View { page: "b" }),
    :view(View { page: "/o/2", more: 1 }),
  ]
}

test "a run is one view where a long visit is folded up" {
  expect told("a {"x x y ".repeat(7)}", "a")[3..] == [:folded(12)]
  expect told("a {"x ".repeat(100_000)}", "a")[1..] == [:view(View { page: "x", more: 99_999 })]
}
