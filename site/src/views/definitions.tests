import test_tabs { css }
import ./helpers { open_small_shop, rows }

with test_tabs

test "the pause decides where visits end" {
  tab = open_small_shop()
  expect tab.texts(css("p.source")) == ["Your events: 22 page events in 7 visits"]

  // Bo's two visits become one, in which the purchase comes after the shipping page.
  tab.type(css(".definitions select"), "2 hours")
  expect tab.texts(css("p.source")) == ["Your events: 22 page events in 6 visits"]
  expect rows(tab, "step") == ["shipping: 5 visits, 3 later bought · 60%"]

  tab.type(css(".definitions select"), "5 minutes")
  expect tab.texts(css("p.source")) == ["Your events: 22 page events in 22 visits"]
}

test "a second purchase page counts too" {
  tab = open_small_shop()
  tab.type("A purchase is a view of", "car")
  tab.click(css("[role=option]", text: "cart"))
  expect rows(tab, "step") == ["shipping: 5 visits, 3 later bought · 60%"]
}
