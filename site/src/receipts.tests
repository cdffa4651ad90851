// Which views of a receipt are purchases, and when the order of the lines decides their credit.
import test_tabs { BrowserTab, css, open_tab }
import ./views/helpers {
  add, add_group, choose_purchase, header, headline_text, merge_switch, open_with, open_with_lines,
  rows, start_from,
}

with test_tabs

const order_shop: List<Text> = [
  "a /orders/1001/thanks /shipping /orders/1001/thanks",
  "b /orders/1002/thanks /shipping /orders/1003/thanks",
  "c /shipping /orders/1004/thanks /orders/1004/thanks",
  "d /shipping",
]

test "going back to a receipt isn't another purchase" {
  tab = open_with(order_shop)
  expect tab.texts(css(".outcomes dd")) == ["2", "1", "1", "0"]
  expect tab.has_text(css(".verdict"), "the 75% of all visits")
  expect rows(tab, "after")[0] == "/orders/1001/thanks: 1 visit, 0 later bought · 0%"
  tab.click("Bought only before 1")
  expect tab.texts(css(".story li"))
    == ["/orders/1001/thanks (not credited)", "1 /shipping", "/orders/1001/thanks"]
  expect tab.count(css(".too-early")) == 1 and tab.count(css(".credited")) == 0
}

test "a receipt goes by its real page, whatever the groups and the merging" {
  tab = open_with(order_shop)
  add_group(tab, "/orders/**")
  if each(false, true) { tab.click(merge_switch) }
  expect headline_text(tab) == "4 visits saw /shipping. 50% later bought."
  expect tab.texts(css(".outcomes dd")) == ["2", "1", "1", "0"]
  expect rows(tab, "after")[0] == "/orders/**: 3 visits, 2 later bought · 67%"
}

test "a receipt counts again on a later visit, and a second look can be a step" {
  tab = open_with_lines([
    header,
    "a,09:00,/thanks", "a,09:01,/shipping", "a,09:02,/thanks",
    "b,09:00,/thanks", "b,11:00,/shipping", "b,11:01,/thanks",
  ])
  expect tab.texts(css(".outcomes dd")) == ["1", "1", "0", "0"]
  tab.click("Bought later 1")
  expect tab.texts(css(".visitor")) == ["b"]
  add(tab, "after", "/thanks")
  expect rows(tab, "step.last") == ["/thanks: 2 visits, 1 later bought · 50%"]
}

test "a purchase event counts every time" {
  tab = open_with_lines([
    "visitor,time,event,page",
    "a,09:00,purchase,", "a,09:01,page_view,/shipping", "a,09:02,purchase,",
  ])
  expect rows(tab, "step") == ["/shipping: 1 visit, 1 later bought · 100%"]
}

test "a viewed page called purchase counts every time, while a receipt counts once" {
  tab = open_with(["a purchase /shipping purchase", "b /thanks /shipping /thanks"])
  choose_purchase(tab, "/thanks")
  expect tab.texts(css(".chip")) == ["/thanks ×", "purchase ×"]
  expect rows(tab, "step") == ["/shipping: 2 visits, 1 later bought · 50%"]
  expect tab.texts(css(".story li")) == [
    "purchase (not credited)", "1 /shipping", "purchase",
    "/thanks (not credited)", "1 /shipping", "/thanks",
  ]
  tab.click("Bought later 1")
  expect tab.texts(css(".visitor")) == ["a"]
  tab.click("Bought only before 1")
  expect tab.texts(css(".visitor")) == ["b"]
}

test "a second look at a receipt doesn't settle what the lines' order decides" {
  tab = open_with_lines([
    header,
    "a,09:00,/shipping", "a,09:00,/thanks", "a,09:04,/thanks",
    "b,09:00,/thanks", "b,09:00,/shipping", "b,09:00,/thanks", "b,09:00,/shipping",
  ])
  expect tab.texts(css(".outcomes dd")) == ["1", "1", "0", "0"]
  expect tab.texts(css(".finding .order b"))
    == ["In 2 visits, only the order of the lines decides whether they later bought."]
  tab.click("Bought later 1")
  expect tab.texts(css(".visitor")) == ["a"]
}

test "the lines' order decides nothing if the purchase is in the last step's group" {
  (pay, thanks) = ("a,09:01,/checkouts/1/pay", "a,09:01,/checkouts/1/thank_you")
  (first, second) = each((pay, thanks), (thanks, pay))
  tab = open_with_lines([header, "a,09:00,/shipping", first, second])
  add_group(tab, "/checkouts/**")
  if each(false, true) { tab.click(merge_switch) }
  add(tab, "after", "/checkouts/**")
  expect rows(tab, "step.last") == ["/checkouts/**: 1 visit, 1 later bought · 100%"]
  expect tab.count(css(".order")) == 0

  start_from(tab, "/checkouts/**")
  expect rows(tab, "step") == ["/checkouts/**: 1 visit, 1 later bought · 100%"]
  expect tab.count(css(".order")) == 0
}

test "the lines' order decides if the purchase isn't credited, or is outside the last step's group" {
  tab = open_with_lines([
    header,
    "a,09:00,/shipping", "a,09:01,/checkouts/1/pay", "a,09:01,/thank_you",
    "b,09:01,/checkouts/2/thank_you", "b,09:01,/shipping", "b,09:01,/checkouts/3/pay",
  ])
  add_group(tab, "/checkouts/**")
  if each(false, true) { tab.click(merge_switch) }
  add(tab, "after", "/checkouts/**")
  expect tab.texts(css(".outcomes dd")) == ["1", "1", "0", "0"]
  expect tab.has_text(css(".order"), "In 2 visits, only the order")
}
