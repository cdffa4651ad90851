import ./helpers { model_matches, pattern_of }

expect read_pattern("products/*") fails Refusal.no_slash
expect read_pattern("") fails Refusal.no_slash
expect read_pattern("/products") fails Refusal.no_star
expect read_pattern("/") fails Refusal.no_star
expect read_pattern("/products/h*") fails Refusal.star_in_part
expect read_pattern("/products/***") fails Refusal.star_in_part
expect read_pattern("/**/pay") fails Refusal.rest_not_last
expect read_pattern("/*/**/") fails Refusal.rest_not_last

fn matched(pattern: Str, pages: Str) -> Text {
  pages.words().list().filter(page => pattern_of(pattern).matches(page)).join(" ")
}

test "* matches one part that isn't empty" {
  expect matched("/p/*", "/p /p/ /p/a /p/é /p/a/ /p/a/b /P/a /pp/a p/a x/p/a") == "/p/a /p/é"
  expect matched("/*/pay", "/1/pay //pay /pay /1/2/pay /1/payment") == "/1/pay"
  expect matched("/*", "/ /a purchase a/b") == "/a"
}

test "** matches all the rest, which mustn't be empty" {
  expect matched("/p/**", "/p /p/ /p/a /p/a/b /p//a /p// /pp/a") == "/p/a /p/a/b /p//a /p//"
  expect matched("/*/**", "/a /a/b //b /a/b/c") == "/a/b /a/b/c"
}

expect matched("/h*/*", "/hat/1 /h*/1") == "/h*/1"

test "every short pattern matches the short pages that a plain model does" {
  var texts: List<Text> = [""]
  for _ in 0..3 {
    texts =
      [Text("")] + texts.flat_map(start => ["/", "/a", "/*", "/**"].map(part => "{start}{part}"))
  }

  for text in texts {
    pattern = read_pattern(text) catch _ { continue }
    for page in texts { expect pattern.matches(page) == model_matches(text, page) }
  }
}
