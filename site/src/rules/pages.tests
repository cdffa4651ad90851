import ./helpers { pages_of }

expect pages_of(["a a a b", "c b"]).map(page => "{page.name} {page.visits}")
  == ["b 2", "a 1", "c 1"]

test "the guess at purchase pages takes the surest sign of a purchase" {
  expect guess_purchase_pages(pages_of(["/news/thanks /Order_Confirmed"]))
    == Set.of(["/Order_Confirmed"])
  expect guess_purchase_pages(pages_of(["/order-confirmed purchase"])) == Set.of(["purchase"])
  expect guess_purchase_pages(pages_of(["/cart /checkout"])).is_empty()
}

expect guess_start(pages_of(["a /help/shipping", "a"])) == "/help/shipping"
expect guess_start(pages_of(["a b", "b"])) == "b" and guess_start([]) is none

test "in the guess, \"thanks\" counts just where no letter follows it" {
  start = each("", "/", "/shop/many", "/thanksgiving/", "/thanks")
  word = each("thanks", "Thanks", "THANKS")
  (ending, counts) = each(
    ("", true),
    ("/123", true),
    ("2", true),
    ("/order", true),
    ("-for-buying", true),
    ("_a", true),
    (".html", true),
    ("—ann", true),
    ("giving", false),
    ("Giving-sale", false),
    ("é", false),
    ("x/123", false),
  )
  name = "{start}{word}{ending}"

  // Where it doesn't count, a less sure word still can.
  expect guess_purchase_pages(pages_of(["{name} /receipt"]))
    == Set.of([if counts { name } else { Text("/receipt") }])
}
