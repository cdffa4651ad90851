import test_tabs { BrowserTab, css }
import ./helpers { add, load, open_small_shop, open_with }

with test_tabs

fn open_with_two_pins() -> BrowserTab {
  tab = open_small_shop()
  tab.click("Pin")
  add(tab, "before", "cart")
  tab.click("Pin")
  tab
}

test "pinned trails are compared, and their figures follow the definitions" {
  tab = open_with_two_pins()
  expect tab.texts(css(".comparison .open")) == ["shipping", "cart, then shipping"]
  expect tab.texts(css(".comparison .count")) == ["5", "2"]
  expect tab.texts(css(".comparison .bought")) == ["2", "1"]
  expect tab.texts(css(".comparison .rate")) == ["40%", "50%"]
  expect tab.has_text(css(".comparison hgroup"), "the 57% of all visits")
  tab.type(css(".definitions select"), "2 hours")
  expect tab.texts(css(".comparison .rate")) == ["60%", "100%"]
}

test "the right trail is opened or unpinned after the table is sorted" {
  tab = open_with_two_pins()
  tab.click(css(".comparison th button", text: "Visits"))
  tab.click("Open shipping")
  expect tab.texts(css(".step .name")) == ["shipping"]
  tab.click("Unpin cart → shipping")
  expect tab.texts(css(".comparison .open")) == ["shipping"]
  tab.click("Pinned")
  expect tab.is_visible("Pin a trail, and it will be listed here.")
    and tab.is_disabled("Download CSV")
}

test "pins are hidden by events that lack their pages, and come back with some that have them" {
  tab = open_with_two_pins()
  load(tab, ["ann a b"])
  expect tab.count(css(".comparison .open")) == 0
  load(tab, ["ann shipping cart"])
  expect tab.texts(css(".comparison .count")) == ["1", "0"]
}

test "the download has the comparison's figures" {
  tab = open_with_two_pins()
  tab.click("Download CSV")
  expect tab.downloads()[0].text().lines()[1..]
    == ["shipping,5,2,40%,12% to 77%,yes", "cart → shipping,2,1,50%,9.5% to 91%,yes"]
}

test "small samples are marked in the table and the download, and no visits have no rate" {
  tab = open_with(List.filled(29, "ann shipping faq thanks") + ["bo shipping"])
  tab.click("Pin")
  tab.click("Any time after")
  add(tab, "after", "thanks")
  tab.click("Pin")
  tab.click("any time after step 1")
  tab.click("Pin")
  expect tab.texts(css(".comparison .count")) == ["30", "29", "0"]
  expect tab.texts(css(".comparison .rate")) == ["97%", "100%"]
  expect tab.count(css(".comparison tbody tr:first-child .small-sample")) == 0
  expect tab.count(css(".comparison .small-sample")) == 2
  tab.click("Download CSV")
  expect tab.downloads()[0].text().lines()[1..] == [
    "shipping,30,29,97%,83% to 99%,no",
    "shipping … thanks,29,29,100%,88% to 100%,yes",
    "shipping → thanks,0,0,,,yes",
  ]
}

test "in the comparison, the heading Rate is over its figures" {
  tab = open_with_two_pins()
  tab.resize(each(800, 1280), 800)
  heading = tab.bounding_box(css(".comparison th button", text: "Rate"))
  figure = tab.bounding_box(css(".comparison .rate", text: "40%"))
  expect (heading.x + heading.width - (figure.x + figure.width)).abs() < 12.0
}
