import test_tabs { css }
import ./helpers { add, load, open_small_shop, open_with }

with test_tabs

test "the visits that followed the trail are listed, with its steps marked" {
  tab = open_small_shop()
  expect tab.texts(css(".evidence [role=tab] .badge")) == ["5", "2", "1", "2"]
  expect tab.texts(css(".visitor")) == ["ann", "bo", "cy", "di", "ed"]
  add(tab, "before", "cart")
  expect tab.texts(css(".visitor")) == ["ann", "bo"]
  expect tab.texts(css(".story li"))
    == ["home", "1 cart", "2 shipping", "cart", "thanks", "1 cart", "2 shipping"]
  expect tab.texts(css(".credited")) == ["thanks"]
}

test "each listed visit has the time at which it began" {
  tab = open_with(["ann home shipping", "bo cart", "bo home shipping"])
  expect tab.texts(css(".visitor")) == ["ann", "bo"]
  expect tab.texts(css(".started")).map(text => text.first_bytes(17))
    == ["Dec 3, 2026, 9:00", "Dec 3, 2026, 11:0"]
}

test "each outcome has its own list of visits" {
  tab = open_small_shop()
  tab.click("Bought only before 1")
  expect tab.texts(css(".story li")) == ["cart", "thanks (not credited)", "1 shipping"]
  tab.click("Bought later 2")
  expect tab.texts(css(".visitor")) == ["ann", "ed"]
  tab.click("Didn't buy 2")
  expect tab.texts(css(".visitor")) == ["bo", "di"]
  add(tab, "after", "faq")
  expect tab.is_visible("There are no such visits.")
}

test "a later page of visits doesn't outlast the events that filled it" {
  tab = open_with(List.filled(12, "ann shipping"))
  tab.click("Next page")
  expect tab.count(css(".visitor")) == 2
  load(tab, ["bo shipping"])
  expect tab.texts(css(".visitor")) == ["bo"]
}

test "a long visitor's name can be read without a mouse" {
  tab = open_with(["3f2b8c1e9d4a4e7b8c550a1b2c3d4e5f shipping"])
  expect tab.bounding_box(css(".visitor")).width <= tab.bounding_box(css("td:has(.visitor)")).width
}
