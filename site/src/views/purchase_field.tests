import test_tabs { BrowserTab, css, open_tab }
import ./helpers {
  add_group, choose_purchase, group_rows, headline_text, load, open_product_shop, open_with,
  open_with_two_kinds_of_purchase, product_shop, purchase_field, rows,
}

with test_tabs

test "a pattern replaces the pages that it matches, and carries over to next month's orders" {
  set_time_limit(120s)
  tab = open_product_shop()
  figures = css(".finding, .step, .fan, .comparison, .story")
  before = tab.texts(figures)
  choose_purchase(tab, "/checkouts/*/thank_you")
  expect tab.texts(css(".chip")) == ["/checkouts/*/thank_you ×"]
  expect tab.texts(figures) == before

  tab.reload()
  load(tab, product_shop + ["f /shipping /checkouts/9/thank_you"])
  expect tab.texts(css(".chip")) == ["/checkouts/*/thank_you ×"]
  expect rows(tab, "step") == ["/shipping: 6 visits, 2 later bought · 33%"]
  add_group(tab, "/checkouts/**")
  expect rows(tab, "step") == ["/shipping: 6 visits, 2 later bought · 33%"]

  load(tab, ["g /shipping /thanks"])
  expect tab.texts(css(".chip")) == ["/thanks ×"]
  expect group_rows(tab) == ["/checkouts/**: 0 pages, 0 visits"]
}

test "a pattern means every page that it matches, whichever group that's in" {
  tab = open_product_shop()
  add_group(tab, "/checkouts/**")
  add_group(tab, "/checkouts/*/pay")
  tab.type(purchase_field, "pay")
  expect tab.texts(css("[role=option] .address"))
    == ["/checkouts/*/pay", "/checkouts/1/pay", "/checkouts/2/pay", "/checkouts/4/pay"]
  expect tab.texts(css("[role=option] small")) == ["3 pages"]
  tab.type(purchase_field, "/checkouts/*/pay")
  tab.press("down")
  tab.press("enter")
  expect tab.texts(css(".chip"))
    == ["/checkouts/*/pay ×", "/checkouts/1/thank_you ×", "/checkouts/3/thank_you ×"]
  expect rows(tab, "step") == ["/shipping: 5 visits, 3 later bought · 60%"]
  tab.click("Remove: /checkouts/*/pay")
  expect rows(tab, "step") == ["/shipping: 5 visits, 1 later bought · 20%"]
}

test "the purchase field says why it has nothing to offer" {
  set_time_limit(120s)
  tab = open_product_shop()
  choose_purchase(tab, "/checkouts/*/thank_you")
  for (typed, reason) in [
    ("/checkouts/1/thank_you", "That already counts as a purchase."),
    ("/checkouts/*/thank_you", "That already counts as a purchase."),
    ("/orders/*", "No page matches that pattern."),
    ("/**/pay", "** can only be the last part, as in /products/**."),
    ("zebra", "No page has that name."),
  ] {
    tab.type(purchase_field, typed)
    expect tab.is_visible(reason) and tab.count(css("[role=option] .address")) == 0
  }
}

test "a real page whose name looks like a pattern stays one page" {
  tab = open_with(["a /shipping /thanks/*", "b /shipping /cart", "c /shipping /*", "d /thanks"])
  choose_purchase(tab, "/*", typed: "*")
  tab.reload()
  expect rows(tab, "step") == ["/shipping: 3 visits, 2 later bought · 67%"]
}

fn open_with_many_orders() -> BrowserTab {
  orders = List.filled_by(369, order => "v{order} /shipping /checkouts/{1000 + order}/thank_you")
  open_with(orders + ["z /shipping /cart"])
}

test "many purchase pages have a total, and those out of sight stay chosen until they're removed" {
  set_time_limit(120s)
  tab = open_with_many_orders()
  expect tab.texts(css(".chip .address"))
    == List.filled_by(4, order => "/checkouts/{1000 + order}/thank_you")
  expect tab.texts(css(".total")) == ["and 365 more · 369 pages in all"]

  tab.click("Remove: /checkouts/1001/thank_you")
  expect tab.texts(css(".total")) == ["and 364 more · 368 pages in all"]
  tab.click("368 pages in all")
  tab.type("Find a page", "1368")
  tab.click("Remove /checkouts/1368/thank_you")
  tab.click("Close")
  choose_purchase(tab, "/cart")
  expect rows(tab, "step") == ["/shipping: 370 visits, 368 later bought · 99%"]

  choose_purchase(tab, "/checkouts/**")
  expect tab.texts(css(".chip .address")) == ["/checkouts/**", "/cart"]
  expect tab.texts(css(".total")) == ["370 pages in all"]
}

test "each order's page is whole and on one line, even on a phone" {
  set_time_limit(120s)
  tab = open_with_many_orders()
  tab.resize(each(360, 1280), 800)
  expect not tab.overflows_horizontally(css("html"))
  box = tab.bounding_box(css(".multi-select"))
  last = tab.bounding_box(css(".chip .address", text: "/checkouts/1003/thank_you"))
  expect last.height < 24.0 and last.y + last.height <= box.y + box.height
}

test "Enter picks the page with exactly that name over a group's pattern that has it" {
  tab = open_product_shop()
  add_group(tab, "/products/*")
  tab.type(purchase_field, "/products")
  tab.press("enter")
  expect tab.texts(css(".chip .address"))
    == ["/checkouts/1/thank_you", "/checkouts/3/thank_you", "/products"]
}

test "the list of all purchase pages can remove just those that were chosen by name" {
  tab = open_with_two_kinds_of_purchase()
  expect headline_text(tab) == "4 visits saw /shipping. 100% later bought."
  tab.click("3 pages in all")
  cells = css(".page-list td:nth-child(-n + 2)")
  expect tab.texts(cells) == ["/done", "2", "/o/1/thanks", "1", "/o/2/thanks", "1"]
  expect tab.count(css(".page-list td button")) == 1
  tab.click("Remove /done")
  expect tab.texts(cells) == ["/o/1/thanks", "1", "/o/2/thanks", "1"]
  expect headline_text(tab) == "4 visits saw /shipping. 50% later bought."
}
