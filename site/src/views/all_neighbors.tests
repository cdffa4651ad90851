import test_tabs { css }
import ./helpers { open_with, rows }

with test_tabs

test "a neighbor that doesn't fit on the map can be found and added" {
  tab = open_with(["v shipping a b c d e f", "v shipping a zoo thanks", "v shipping a"])
  expect tab.count(css(".more")) == 0
  tab.click("Any time after")
  expect tab.texts(css(".after .name")) == ["a", "b", "c", "d", "e", "f"]

  tab.click("See all 8 pages after")
  expect tab.texts(css("dialog h2")) == ["Any time after shipping"]
  expect tab.texts(css("dialog td .link")) == ["a", "b", "c", "d", "e", "f", "thanks", "zoo"]
  expect tab.texts(css("dialog .count")) == ["3", "1", "1", "1", "1", "1", "1", "1"]
  expect tab.texts(css("dialog td:nth-child(3)")) == ["1", "0", "0", "0", "0", "0", "1", "1"]
  expect tab.texts(css("dialog .rate")) == ["33%", "0%", "0%", "0%", "0%", "0%", "100%", "100%"]
  expect tab.count(css("dialog .small-sample")) == 8

  tab.click("Add zoo")
  expect tab.count(css("dialog")) == 0
  expect rows(tab, "step")[1] == "zoo: 1 visit, 1 later bought · 100%"
}

test "in the list of all neighbors, the heading Rate is over its figures" {
  tab = open_with(["v shipping a b c d e f", "v shipping a zoo thanks", "v shipping a"])
  tab.resize(each(800, 1024, 1280), 800)
  tab.click("Any time after")
  tab.click("See all 8 pages after")
  heading = tab.bounding_box(css("dialog th button", text: "Rate"))
  figure = tab.bounding_box(css("dialog .rate", text: "33%"))
  expect (heading.x + heading.width - (figure.x + figure.width)).abs() < 12.0
}
