import test_tabs { css }
import ./helpers { headline_text, open_with, rows }

with test_tabs

test "a neighbor that doesn't fit on the map can be found and added" {
  tab = open_with(["v shipping a b c d e f", "v shipping a zoo thanks", "v shipping a"])
  expect tab.count(css(".more")) == 0
  tab.click("Any time after")
  expect tab.texts(css(".after .name")) == ["a", "b", "c", "d", "e", "f"]

  tab.click("See all 8 pages after")
  expect tab.texts(css("dialog h2")) == ["Any time after shipping"]
  expect tab.texts(css("dialog td .link")) == ["a", "b", "c", "d", "e", "f", "thanks", "zoo"]
  expect tab.texts(css("dialog .count")) == ["3", "1", "1", "1", "1", "1", "1", "1"]
  expect tab.texts(css("dialog td:nth-child(3)")) == ["1", "0", "0", "0", "0", "0", "1", "1"]
  expect tab.texts(css("dialog .rate")) == ["33%", "0%", "0%", "0%", "0%", "0%", "100%", "100%"]
  expect tab.count(css("dialog .small-sample")) == 8

  tab.click("Add zoo")
  expect tab.count(css("dialog")) == 0
  expect rows(tab, "step")[1] == "zoo: 1 visit, 1 later bought · 100%"
}

test "the list of all neighbors can be searched, and closing it leaves the trail alone" {
  singles = List.filled_by(6, at => "v{at + 1} /p{at + 1} /shipping")
  tab = open_with(singles + ["v7 /p7 /shipping /thanks", "v8 /p7 /shipping"])
  tab.click("See all 7 pages before")
  expect tab.texts(css("dialog h2")) == ["Right before /shipping"]
  expect tab.texts(css("dialog td .link")) == ["/p7", "/p1", "/p2", "/p3", "/p4", "/p5", "/p6"]
  tab.type("Find a page", "p7")
  expect tab.texts(css("dialog td :is(.link, .small-sample, .count, .rate)"))
    == ["/p7", "Small sample", "2", "50%"]
  expect tab.texts(css("dialog td:nth-child(3)")) == ["1"]
  tab.click("Close")
  expect headline_text(tab) == "8 visits saw /shipping. 13% later bought."
  tab.click("See all 7 pages before")
  tab.click("Add /p6")
  expect headline_text(tab) == "1 visit saw /p6, then /shipping. 0% later bought."
}

test "in the list of all neighbors, the heading Rate is over its figures" {
  tab = open_with(["v shipping a b c d e f", "v shipping a zoo thanks", "v shipping a"])
  tab.resize(each(800, 1024, 1280), 800)
  tab.click("Any time after")
  tab.click("See all 8 pages after")
  heading = tab.bounding_box(css("dialog th button", text: "Rate"))
  figure = tab.bounding_box(css("dialog .rate", text: "33%"))
  expect (heading.x + heading.width - (figure.x + figure.width)).abs() < 12.0
}
