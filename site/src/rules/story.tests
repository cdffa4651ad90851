import ./helpers { trail_of, visit_of }

fn told(visit: Str, trail: Str) -> Text {
  tell(visit_of(visit), trail_of(trail), Set.of(["paid", "gift"]))
    .map(beat => beat_text(beat))
    .join(" ")
}

fn beat_text(beat: Beat) -> Text {
  match beat {
    :folded(count) => "({count})"
    :view(it) => "{it.page}{it.step.map(step => "#{step}") else ""}{it.purchase.map(kind => ":{kind.name}") else ""}"
  }
}

expect told("a paid a b gift", "a → b") == "a paid:too_early a#0 b#1 gift:credited"
expect told("a paid a b paid", "a → b") == "a paid:too_early a#0 b#1 paid"
expect told("a paid", "a → paid") == "a#0 paid#1:credited"
expect told("b a", "a → b") == ""
expect told("x x x x x a x x x x x x x x paid", "a") == "(3) x x a#0 x x (4) x x paid:credited"
expect told("x x x x x x x paid x x x x x x x a", "a") == "(5) x x paid:too_early x x (3) x x a#0"
expect told("paid gift a", "paid → gift") == "paid#0:too_early gift#1:credited a"
expect told("paid paid a", "paid → paid") == "paid#0:too_early paid#1 a"
