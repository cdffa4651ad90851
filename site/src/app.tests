import test_tabs { css, open_tab }
import ./views/helpers { add_group, headline_text, open_product_shop, open_small_shop, open_with }

with test_tabs

test "the page opens on the sample's shipping page" {
  tab = open_tab("/")
  expect tab.texts(css(".step .name")) == ["/shipping"]
}

test "the sample keeps its figures, and has no notice about order" {
  tab = open_tab("/")
  expect tab.texts(css("p.source")) == ["Sample shop: 15,746 page events in 4,010 visits"]
  expect headline_text(tab) == "1,053 visits saw /shipping. 13% later bought."
  expect tab.texts(css(".outcomes dd")) == ["141", "130", "782", "38"]
  expect tab.count(css(".order")) == 0
}

test "adding a neighbor gives the trail the figures that the neighbor showed" {
  tab = open_tab("/")
  side = each("before", "after")
  visits = tab.texts(css(".{side} .visits"))[0]
  bought = tab.texts(css(".{side} .bought"))[0]
  tab.click(css(".{side} li:first-child button"))
  expect tab.texts(css(".step .visits"))[1] == visits
  expect tab.texts(css(".step .bought"))[1] == bought
}

test "a double click adds one step" {
  tab = open_tab("/")
  tab.double_click(css(".after li:first-child button"))
  expect tab.count(css(".step")) == 2
}

test "a new sample has other visits, and keeps the trail" {
  tab = open_tab("/")
  tab.click(css(".before li:first-child button"))
  source = tab.texts(css(".source"))
  tab.click("New sample")
  expect tab.texts(css(".source")) != source
  expect tab.texts(css(".step .name")) == ["/cart", "/shipping"]
}

test "with no purchase page, nobody buys and the page says why" {
  tab = open_tab("/")
  expect tab.count(css(".alert")) == 0
  tab.click(css(".chip-remove"))
  expect tab.texts(css(".step .bought")) == ["0 later bought · 0%"]
  expect tab.has_text(css(".alert"), "No page marks a purchase yet")
}

test "the page fits a phone, even with a very long page name" {
  tab = open_with(["ann shipping {"/very-long".repeat(20)} thanks"])
  tab.resize(360, 800)
  expect not tab.overflows_horizontally(css("html"))
  tab.click(css(".after li:first-child button"))
  tab.click("Pin")
  expect not tab.overflows_horizontally(css("html"))
}

test "random use never breaks the page" {
  set_time_limit(240s)
  tab = if each(true, false) { open_small_shop() } else { open_tab("/") }
  tab.run_random_steps(60)
}

test "random use never breaks a page that has groups" {
  set_time_limit(240s)
  tab = open_product_shop()
  for pattern in ["/products/*", "/checkouts/**", "/*/*"] { add_group(tab, pattern) }
  tab.run_random_steps(60)
}
