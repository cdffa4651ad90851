import test_tabs { css }
import ./helpers { headline_text, open_small_shop, open_with }

with test_tabs

test "a purchase before the trail is shown, but isn't credited" {
  tab = open_small_shop()
  expect headline_text(tab) == "5 visits saw shipping. 40% later bought."
  expect tab.texts(css(".outcomes .bought dd")) == ["2"]
  expect tab.texts(css(".outcomes .earlier dd")) == ["1"]
  expect tab.texts(css(".outcomes .unbought dd")) == ["2"]
  expect tab.attribute(css(".outcome-bar .earlier"), "style") == "width: 20%;"
  expect tab.has_text(css(".verdict"), "too few visits to compare with the 57% of all visits")
  expect tab.has_text(css(".verdict"), "the rate is likely 12% to 77%.")
}

test "visitors who came back to buy are counted apart" {
  tab = open_with(["ann shipping", "ann thanks", "bo shipping", "cy shipping", "di shipping"])
  expect tab.texts(css(".outcomes dd")) == ["0", "0", "4", "1"]
}

test "a clear difference is called lower or higher" {
  (visit, other, word) =
    each(("a shipping", "b thanks", "lower"), ("a shipping thanks", "b x", "higher"))
  tab = open_with(List.filled(30, visit) + List.filled(30, other))
  expect tab.has_text(css(".verdict"), "That's {word} than the 50% of all visits that bought.")
}
