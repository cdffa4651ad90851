import ./helpers { pattern_of, visit_of }

fn pages_of(visits: [Str]) -> List<Page> { list_pages(visits.map(pages => visit_of(pages))) }

expect pages_of(["a a a b", "c b"]).map(page => "{page.name} {page.visits}")
  == ["b 2", "a 1", "c 1"]

test "the guess at purchase pages takes the surest sign of a purchase" {
  expect guess_purchase_pages(pages_of(["/news/thanks /Order_Confirmed"]))
    == Set.of(["/Order_Confirmed"])
  expect guess_purchase_pages(pages_of(["/order-confirmed purchase"])) == Set.of(["purchase"])
  expect guess_purchase_pages(pages_of(["/cart /checkout"])).is_empty()
}

expect guess_start(pages_of(["a /help/shipping", "a"])) == "/help/shipping"
expect guess_start(pages_of(["a b", "b"])) == "b" and guess_start([]) is none

test "purchase pages that were chosen are used only if the events have them all" {
  pages = pages_of(["cart gift receipt"])
  expect purchase_pages_among(pages, Choice { pages: ["cart", "gift"] }) == Set.of(["cart", "gift"])
  expect purchase_pages_among(pages, Choice { pages: ["cart", "paid"] }) == Set.of(["receipt"])
  expect purchase_pages_among(pages, none) == Set.of(["receipt"])
  expect purchase_pages_among(pages, Choice {}).is_empty()
  expect purchase_pages_among(pages_of(["cart"]), Choice { pages: ["paid"] }).is_empty()
}

test "a pattern means every page that it matches, and is used only if it has a match" {
  var choice = Choice { pages: ["/o/1", "gift"] }
  choice.add_pattern(pattern_of("/o/*"))
  expect choice.pages == ["gift"]
  expect purchase_pages_among(pages_of(["/o/2 /o/3 /o/3/x gift receipt"]), choice)
    == Set.of(["gift", "/o/2", "/o/3"])
  expect purchase_pages_among(pages_of(["/o/3/x gift receipt"]), choice) == Set.of(["receipt"])
  expect purchase_pages_among(pages_of(["/o/2 receipt"]), choice) == Set.of(["receipt"])
}

test "in the guess, \"thanks\" counts just where no letter follows it" {
  start = each("", "/", "/shop/many", "/thanksgiving/", "/thanks")
  word = each("thanks", "Thanks", "THANKS")
  (ending, counts) = each(
    ("", true),
    ("/123", true),
    ("2", true),
    ("/order", true),
    ("-for-buying", true),
    ("_a", true),
    (".html", true),
    ("—ann", true),
    ("giving", false),
    ("Giving-sale", false),
    ("é", false),
    ("x/123", false),
  )
  name = "{start}{word}{ending}"

  // Where it doesn't count, a less sure word still can.
  expect guess_purchase_pages(pages_of(["{name} /receipt"]))
    == Set.of([if counts { name } else { Text("/receipt") }])
}
