import random
import ./helpers { model_matches }

fn suggested(pages: [Text]) -> List<Text> { suggest(pages).map(it => "{it.pattern} {it.pages}") }

fn numbered(page: Str, count: Size) -> List<Text> {
  List.filled_by(count, number => page.replace("#", "{number}"))
}

expect suggested([]) == []
expect suggested(numbered("/#", 9) + numbered("/#/a", 9) + numbered("a/b/#", 9)) == []
expect suggested(numbered("/a/#", 4) + ["/a/", "/a"]) == []
expect suggested(numbered("/a/#/#", 4) + ["/a/*/x"]) == ["/a/*/* 5"]
expect suggested(numbered("/**/#", 5)) == []

test "the five patterns with the most pages are suggested, and ties go alphabetically" {
  pages = ["/e/#", "/D/#", "/c/#", "/B/#", "/a/#"].flat_map(page => numbered(page, 5))
  expect suggested(pages + numbered("/z/#/pay", 6))
    == ["/z/*/pay 6", "/a/* 5", "/B/* 5", "/c/* 5", "/D/* 5"]
}

// The model tries every part of every page, and counts each pattern's pages one by one.
fn model_suggested(pages: [Text]) -> List<Text> {
  var counts = Map<Text, Int>()
  for page in pages.filter(it => it.starts_with("/")) {
    parts = page.split('/').list()
    for starred in 2..parts.size {
      pattern =
        List.filled_by(parts.size, at => if at == starred { "*" } else { parts[at] }).join("/")
      if pattern.contains("/**/") { continue }
      counts[pattern] = pages.count(other => model_matches(pattern, other))
    }
  }

  best = counts.keys().filter(it => counts[it] >= 5).sorted_by(it => (-counts[it], it))
  best[..min(best.size, 5)].map(pattern => "{pattern} {counts[pattern]}")
}

test "the suggestions agree with a plain model" {
  seed = each(0..200)
  var rng = random.new(seed)
  words = ["a", "b", "c", "d", "e", "f", "", "*", "**"][..7 + seed % 3]
  var pages = List<Text>()
  for _ in 0..seed {
    var page = Text(["/a", "/a", "/a", "/b", "a", "/*"][rng.below(5 + seed % 2)])
    for _ in 0..rng.below(4) { page.add("/{words[rng.below(words.size)]}") }
    if not pages.has(page) { pages.push(page) }
  }

  expect suggested(pages) == model_suggested(pages)
}

// Work that grew with the square of the pages would exceed stet's limit on a test's steps.
test "a large shop's suggestions are quick to find, even if its ids are masked" {
  expect suggested(numbered("/o/#/pay", 30_000) + numbered("/u/*/o/#", 20_000))[..2]
    == ["/o/*/pay 30000", "/u/*/o/* 20000"]
}
