import test_tabs { css }
import ./helpers { add, open_small_shop, open_with, rows }

with test_tabs

test "any page can start a new trail" {
  tab = open_small_shop()
  add(tab, "before", "cart")
  tab.type("Start from any page", "H")
  expect tab.texts(css(".match b")) == ["shipping", "home", "thanks"]
  expect tab.texts(css(".match small")) == ["5 visits", "4 visits", "4 visits"]
  tab.click(css(".match b", text: "home"))
  expect rows(tab, "step") == ["home: 4 visits, 2 later bought · 50%"]
  expect tab.value("Start from any page") == ""
}

test "Enter picks the page with exactly that name over a busier one" {
  tab = open_with(["ann /a /", "bo /a"])
  tab.type("Start from any page", "/")
  tab.press("enter")
  expect tab.texts(css(".step .name")) == ["/"]
}

test "a name that no page has leaves the trail alone" {
  tab = open_small_shop()
  tab.type("Start from any page", "zebra")
  expect tab.is_visible("No page has that name.")
  tab.press("enter")
  expect tab.texts(css(".step .name")) == ["shipping"]
}
