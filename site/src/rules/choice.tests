import ./helpers { pages_of, pattern_of }

test "purchase pages that were chosen are used only if the events have them all" {
  pages = pages_of(["cart gift receipt"])
  expect purchase_pages_among(pages, Choice { pages: ["cart", "gift"] }) == Set.of(["cart", "gift"])
  expect purchase_pages_among(pages, Choice { pages: ["cart", "paid"] }) == Set.of(["receipt"])
  expect purchase_pages_among(pages, none) == Set.of(["receipt"])
  expect purchase_pages_among(pages, Choice {}).is_empty()
  expect purchase_pages_among(pages_of(["cart"]), Choice { pages: ["paid"] }).is_empty()
}

test "a pattern means every page that it matches, and is used only if it has a match" {
  var choice = Choice { pages: ["/o/1", "gift"] }
  choice.add(:pattern(pattern_of("/o/*")))
  expect choice.pages == ["gift"]
  expect purchase_pages_among(pages_of(["/o/2 /o/3 /o/3/x gift receipt"]), choice)
    == Set.of(["gift", "/o/2", "/o/3"])
  expect purchase_pages_among(pages_of(["/o/3/x gift receipt"]), choice) == Set.of(["receipt"])
  expect purchase_pages_among(pages_of(["/o/2 receipt"]), choice) == Set.of(["receipt"])
}

test "removing a page leaves the pattern of the same name, and the other way round" {
  pattern = pattern_of("/o/*")
  (entry, left) = each(
    (Entry.page("/o/*"), Choice { pages: ["gift"], patterns: [pattern] }),
    (Entry.pattern(pattern), Choice { pages: ["/o/*", "gift"] }),
  )
  var choice = Choice { pages: ["/o/*", "gift"], patterns: [pattern] }
  choice.remove(entry)
  expect choice == left
}

test "each pattern counts the pages that it matches, however often they were viewed" {
  patterns = ["/o/*", "/p/*", "/o/**"].map(text => pattern_of(text))
  expect count_matches(patterns, pages_of(["/o/1 /o/1 /o/2", "/o/2 /o/2/x /o"])) == [2, 0, 3]
}
