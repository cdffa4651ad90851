import test_tabs { css }
import ./helpers {
  choose_purchase, headline_text, load, load_text, open_small_shop, open_with, rows, visits_text,
}

with test_tabs

test "the pause decides where visits end" {
  tab = open_small_shop()
  expect tab.texts(css("p.source")) == ["Your events: 22 page events in 7 visits"]

  // Bo's two visits become one, in which the purchase comes after the shipping page.
  tab.type(css(".definitions select"), "2 hours")
  expect tab.texts(css("p.source")) == ["Your events: 22 page events in 6 visits"]
  expect rows(tab, "step") == ["shipping: 5 visits, 3 later bought · 60%"]

  tab.type(css(".definitions select"), "5 minutes")
  expect tab.texts(css("p.source")) == ["Your events: 22 page events in 22 visits"]
}

test "a second purchase page counts too" {
  tab = open_small_shop()
  choose_purchase(tab, "cart", typed: "car")
  expect rows(tab, "step") == ["shipping: 5 visits, 3 later bought · 60%"]
}

test "chosen purchase pages hold for any events that have them all, and are otherwise guessed" {
  tab = open_small_shop()
  choose_purchase(tab, "faq")
  load(tab, ["ann shipping faq", "bo shipping thanks", "cy shipping purchase", "di shipping"])
  expect tab.texts(css(".chip")) == ["faq ×", "thanks ×"]
  expect rows(tab, "step") == ["shipping: 4 visits, 2 later bought · 50%"]

  load(tab, ["ann shipping faq", "bo shipping faq", "cy shipping purchase", "di shipping"])
  expect tab.texts(css(".chip")) == ["purchase ×"]
  expect rows(tab, "step") == ["shipping: 4 visits, 1 later bought · 25%"]

  tab.click("New sample")
  expect tab.texts(css(".chip")) == ["/order-confirmed ×"]

  tab.reload()
  load(tab, ["ann shipping faq", "bo shipping thanks"])
  expect tab.texts(css(".chip")) == ["faq ×", "thanks ×"]
}

test "the sample's purchase page doesn't carry over" {
  tab = open_with(["ann shipping /order-confirmed", "bo shipping purchase"])
  expect tab.texts(css(".chip")) == ["purchase ×"]
}

test "choosing no purchase page outlasts a reload, but not new events" {
  tab = open_small_shop()
  tab.click(css(".chip-remove"))
  tab.reload()
  expect tab.count(css(".chip")) == 0
  load(tab, ["ann shipping thanks"])
  expect tab.texts(css(".chip")) == ["thanks ×"]
}

test "choosing no purchase page holds for the same events, but not if one of them differs" {
  tab = open_with(["ann shipping faq thanks"])
  tab.click(css(".chip-remove"))
  tab.reload()
  load(tab, ["ann shipping faq thanks"])
  expect tab.count(css(".chip")) == 0
  load(tab, ["ann shipping cart thanks"])
  expect tab.texts(css(".chip")) == ["thanks ×"]
}

test "choosing no purchase page holds however the events are written, until others are loaded" {
  text = visits_text(["a /shipping /thanks"])
  tab = open_with(["a /shipping /thanks"])
  tab.click("Remove: /thanks")
  load_text(tab, text.replace(",", ";"))
  expect tab.count(css(".chip")) == 0
  expect headline_text(tab) == "1 visit saw /shipping. 0% later bought."
  tab.click("New sample")
  expect tab.texts(css(".chip")) == ["/order-confirmed ×"]
  load_text(tab, text)
  expect tab.texts(css(".chip")) == ["/thanks ×"]
  expect headline_text(tab) == "1 visit saw /shipping. 100% later bought."
}

test "a longer export's new orders count, where each order has a page of its own" {
  week: List<Text> = ["ann shipping /order-received/1", "bo shipping"]
  tab = open_with(week)
  load(tab, week + ["cy shipping /order-received/2", "di shipping /order-received/3"])
  expect rows(tab, "step") == ["shipping: 4 visits, 3 later bought · 75%"]
}
