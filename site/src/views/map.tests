import test_tabs { css }
import ./helpers { add, headline_text, open_small_shop, open_with, rows }

with test_tabs

test "each neighbor shows its visits and later purchases" {
  tab = open_small_shop()
  expect rows(tab, "step") == ["shipping: 5 visits, 2 later bought · 40%"]
  expect rows(tab, "before") == [
    "cart: 2 visits, 1 later bought · 50%",
    "home: 2 visits, 1 later bought · 50%",
    "thanks: 1 visit, 0 later bought · 0%",
  ]
  expect rows(tab, "after") == [
    "cart: 2 visits, 1 later bought · 50%",
    "faq: 1 visit, 1 later bought · 100%",
    "home: 1 visit, 0 later bought · 0%",
    "Visit ended here: 2 visits, 0 later bought · 0%",
  ]
}

test "letting pages fall between changes just that side, and the step that's added there" {
  tab = open_small_shop()
  after = rows(tab, "after")
  tab.click("Any time before")
  expect rows(tab, "before") == [
    "cart: 4 visits, 2 later bought · 50%",
    "home: 3 visits, 2 later bought · 67%",
    "shipping: 1 visit, 0 later bought · 0%",
    "thanks: 1 visit, 0 later bought · 0%",
  ]
  expect rows(tab, "after") == after
  add(tab, "before", "cart")
  expect rows(tab, "step")
    == ["cart: 6 visits, 4 later bought · 67%", "shipping: 4 visits, 2 later bought · 50%"]
  expect rows(tab, "before")
    == ["home: 1 visit, 1 later bought · 100%", "Visit began here: 3 visits, 1 later bought · 33%"]
}

test "a link can be switched, and a step removed, after the trail has grown" {
  tab = open_small_shop()
  add(tab, "before", "cart")
  add(tab, "after", "cart")
  expect tab.texts(css(".step .visits")) == ["6 visits", "2 visits", "1 visit"]
  tab.click("right after step 1")
  expect tab.texts(css(".step .visits")) == ["6 visits", "4 visits", "1 visit"]
  tab.click("Remove step 2, shipping")
  expect headline_text(tab) == "1 visit saw cart, later cart. 100% later bought."
  tab.click("Remove step 1, cart")
  expect tab.count(css(".step")) == 1 and tab.count(css(".remove")) == 0
}

test "a trail that nobody followed says so, and can be mended" {
  tab = open_small_shop()
  tab.click("Any time after")
  add(tab, "after", "thanks")
  tab.click("any time after step 1")
  expect headline_text(tab) == "No visit saw shipping, then thanks."
  expect tab.count(css(".nothing")) == 2 and tab.count(css(".ribbons path")) == 0
  tab.click("right after step 1")
  expect headline_text(tab) == "2 visits saw shipping, later thanks. 100% later bought."
}

test "a neighbor with 29 visits is marked as a small sample, and one with 30 isn't" {
  tab = open_with(List.filled(30, "ann shipping many") + List.filled(29, "bo shipping few"))
  expect tab.count(css(".after li:nth-child(1) .small-sample")) == 0
  expect tab.texts(css(".after li:nth-child(2) .small-sample")) == ["Small sample"]
  expect tab.count(css(".finding .small-sample")) == 0
  add(tab, "after", "few")
  expect tab.count(css(".finding .small-sample")) == 1
  expect tab.count(css(".step .small-sample")) == 1
}

test "ribbons run from the trail's ends to their rows, as thick as their visits" {
  tab = open_small_shop()
  add(tab, "before", "cart")

  // The map is 19.1 high, with steps at 6.15 and 12.95. Each ribbon has one of the two visits.
  expect tab.attribute(css(".before g:first-child .went"), "d")
    == "M 0 4.450 C 5 4.450 5 0.900 10 0.900 V 2.600 C 5 2.600 5 6.150 0 6.150 Z"
  expect tab.attribute(css(".after g:last-child .went"), "d")
    == "M 0 12.950 C 5 12.950 5 4.800 10 4.800 V 6.500 C 5 6.500 5 14.650 0 14.650 Z"
  expect tab.attribute(css(".after g:first-child .paid"), "d")
    == "M 0 11.250 C 5 11.250 5 0.900 10 0.900 V 2.600 C 5 2.600 5 12.950 0 12.950 Z"
  expect tab.attribute(css(".after g:last-child .paid"), "d")
    == "M 0 12.950 C 5 12.950 5 4.800 10 4.800 V 4.800 C 5 4.800 5 12.950 0 12.950 Z"
}

test "a rate is plotted with its likely range, against the rate for all visits" {
  tab = open_with(["a shipping x thanks", "b shipping x", "c y", "d y"])
  expect tab.attribute(css(".after .rate-plot"), "aria-label") == "Likely 9.5% to 91%"
  expect tab.attribute(css(".after .dot"), "style") == "left: 50%;"
  expect tab.attribute(css(".after .baseline"), "style") == "left: 25%;"
  expect tab.attribute(css(".after .range"), "style") == "left: 9.5%; right: 9.5%;"
}
