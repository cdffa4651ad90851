import test_tabs { css, open_tab }

with test_tabs

test "the page opens on the sample's shipping page" {
  tab = open_tab("/")
  expect tab.texts(css(".step .name")) == ["/shipping"]
}

test "adding a neighbor gives the trail the figures that the neighbor showed" {
  tab = open_tab("/")
  side = each("before", "after")
  visits = tab.texts(css(".{side} .visits"))[0]
  bought = tab.texts(css(".{side} .bought"))[0]
  tab.click(css(".{side} li:first-child button"))
  expect tab.texts(css(".step .visits"))[1] == visits
  expect tab.texts(css(".step .bought"))[1] == bought
}

test "a double click adds one step" {
  tab = open_tab("/")
  tab.double_click(css(".after li:first-child button"))
  expect tab.count(css(".step")) == 2
}
