// Groups the pages of a shop that was counted by hand, and reads back what the page says.
import test_tabs { BrowserTab, css, open_blank_tab, open_tab }
import ./views/helpers {
  add, add_group, group_rows, header, headline_text, load, open_product_shop, open_with,
  open_with_lines, pin_rows, rows, start_from,
}

with test_tabs

fn starts_found(tab: BrowserTab, search: Str) -> List<Text> {
  tab.type("Start from any page", search)
  found = tab.texts(css(".match b"))
  tab.press("escape")
  found
}

fn move_last_group_up(tab: BrowserTab) {
  tab.press_in(css(".groups li:last-child > button"), "space")
  tab.press("up")
  tab.press("space")
}

test "a group replaces its pages as a neighbor, a step and a start" {
  tab = open_product_shop()
  add_group(tab, "/products/*")
  expect group_rows(tab) == ["/products/*: 2 pages, 3 visits"]
  expect rows(tab, "step") == ["/shipping: 5 visits, 1 later bought · 20%"]
  expect rows(tab, "before") == [
    "/products/*: 2 visits, 1 later bought · 50%",
    "/cart: 1 visit, 0 later bought · 0%",
    "/checkouts/3/thank_you: 1 visit, 0 later bought · 0%",
    "/products/hat/reviews: 1 visit, 0 later bought · 0%",
  ]
  expect tab.count(css(".toast")) == 0

  tab.click("Any time before")
  expect rows(tab, "before")[0] == "/products/*: 3 visits, 1 later bought · 33%"
  tab.click("Right before")
  add(tab, "before", "/products/*")
  add(tab, "before", "/products/*")
  expect headline_text(tab)
    == "1 visit saw /products/*, then /products/*, then /shipping. 100% later bought."
  expect tab.texts(css(".story .taken")) == ["1 /products/hat", "2 /products/mug", "3 /shipping"]
  expect starts_found(tab, "mug") == ["/products/*"]
}

test "Enter starts from the group of the page with exactly that name, over a busier match" {
  tab = open_with(["a /p/1 /old/p/1", "b /old/p/1"])
  add_group(tab, "/p/*")
  start_from(tab, "/p/1")
  expect tab.texts(css(".step .name")) == ["/p/*"]
}

test "a group can hold purchases, and its place decides its pages" {
  set_time_limit(120s)
  tab = open_product_shop()
  add_group(tab, "/checkouts/**")
  expect group_rows(tab) == ["/checkouts/**: 5 pages, 3 visits"]
  add(tab, "after", "/checkouts/**")
  expect headline_text(tab) == "3 visits saw /shipping, then /checkouts/**. 33% later bought."
  expect tab.texts(css(".outcomes dd")) == ["1", "1", "1", "0"]
  expect tab.has_text(css(".verdict"), "the 40% of all visits")

  add_group(tab, "/checkouts/*/thank_you")
  expect group_rows(tab)[1] == "/checkouts/*/thank_you: 0 pages, 0 visits"
  expect starts_found(tab, "thank_you") == ["/checkouts/**"]
  move_last_group_up(tab)
  for _ in 0..2 {
    expect group_rows(tab)
      == ["/checkouts/*/thank_you: 2 pages, 2 visits", "/checkouts/**: 3 pages, 3 visits"]
    expect headline_text(tab) == "3 visits saw /shipping, then /checkouts/**. 33% later bought."
    expect tab.texts(css(".outcomes dd")) == ["1", "1", "1", "0"]
    expect rows(tab, "after")[0] == "/checkouts/*/thank_you: 1 visit, 1 later bought · 100%"
    tab.reload()
  }
}

test "repeats go by the real page, and a purchase in the last step's group isn't in doubt" {
  thanks = "a,09:01,/checkouts/1/thank_you"
  tab = open_with_lines([header, "a,09:00,/shipping", "a,09:01,/checkouts/1/pay", thanks, thanks])
  expect tab.texts(css("p.source")) == ["Your events: 3 page events in 1 visit"]
  add_group(tab, "/checkouts/**")
  expect tab.texts(css("p.source")) == ["Your events: 3 page events in 1 visit"]
  add(tab, "after", "/checkouts/**")
  expect rows(tab, "step")[1] == "/checkouts/**: 1 visit, 1 later bought · 100%"
  expect tab.count(css(".order")) == 0
  add(tab, "after", "/checkouts/**")
  expect rows(tab, "step")[2] == "/checkouts/**: 1 visit, 1 later bought · 100%"
  expect tab.count(css(".order")) == 0
}

test "what isn't a new pattern is refused with a reason, and changes nothing" {
  tab = open_product_shop()
  add(tab, "before", "/cart")
  for (typed, reason) in [
    ("products/*", "begins with /"),
    ("/products", "needs * or **"),
    ("/products/h*", "a whole part"),
    ("/**/pay", "only be the last part"),
  ] {
    add_group(tab, typed)
    expect tab.has_text(css(".groups [role=alert]"), reason)
    expect group_rows(tab) == [] and not tab.is_disabled("Undo")
  }

  add_group(tab, "/Products/*")
  add_group(tab, " /products/** ")
  expect tab.count(css(".groups [role=alert]")) == 0
  add_group(tab, "/products/**")
  expect tab.texts(css(".groups [role=alert]")) == ["You already have that group."]
  expect group_rows(tab) == ["/Products/*: 0 pages, 0 visits", "/products/**: 3 pages, 4 visits"]
  expect starts_found(tab, "products") == ["/products/**", "/products"]
}

test "a step never passes from one group to another" {
  set_time_limit(120s)
  tab = open_product_shop()
  add_group(tab, "/products/*")
  add_group(tab, "/products/**")
  start_from(tab, "/products/*")
  if each(true, false) {
    move_last_group_up(tab)
  } else {
    tab.click("Remove the group /products/*")
  }

  expect tab.texts(css(".step .name")) == ["/shipping"]
  expect tab.has_text(css(".toast"), "the trail starts afresh at /shipping")
  expect tab.is_disabled("Undo")
}

test "new events keep the groups, and the trail if each of its groups has a page" {
  tab = open_product_shop()
  add_group(tab, "/products/*")
  add_group(tab, "/help/*")
  add(tab, "before", "/products/*")
  load(tab, ["f /products/cup /shipping"])
  expect tab.texts(css(".step .name")) == ["/products/*", "/shipping"]
  load(tab, ["g /cart /help/shipping", "h /cart"])
  expect tab.texts(css(".step .name")) == ["/help/*"]
  expect group_rows(tab) == ["/products/*: 0 pages, 0 visits", "/help/*: 1 page, 1 visit"]
}

// The first pin in sight is the sample's /cart → /shipping, which fits this shop.
fn own_pins(tab: BrowserTab) -> List<Text> { pin_rows(tab)[1..] }

test "the trail follows its pages into a group, and pins wait for their steps to come back" {
  tab = open_product_shop()
  start_from(tab, "/products/hat")
  tab.click("Any time after")
  add(tab, "after", "/shipping")
  tab.click("Pin")
  expect own_pins(tab) == ["/products/hat, later /shipping: 2, 1"]

  add_group(tab, "/products/*")
  expect headline_text(tab) == "3 visits saw /products/*, later /shipping. 33% later bought."
  expect tab.has_text(css(".toast"), "the trail has become /products/* … /shipping.")
  expect tab.is_disabled("Undo") and own_pins(tab) == []
  expect tab.texts(css(".hidden-pins"))
    == ["1 pin is hidden because one of its pages is in a group."]

  tab.click("Pin")
  tab.click("Download CSV")
  expect tab.downloads()[0].text().lines()[2..]
    == [`"/products/* … /shipping","3","1","33%","6.1% to 79%","yes"`]

  tab.click("Remove the group /products/*")
  expect tab.texts(css(".step .name")) == ["/shipping"]
  expect tab.texts(css(".toast")).any(text => text.contains("starts afresh at /shipping"))
  expect own_pins(tab) == ["/products/hat, later /shipping: 2, 1"]
  expect tab.count(css(".hidden-pins")) == 0

  add_group(tab, "/products/*")
  expect own_pins(tab) == ["/products/*, later /shipping: 3, 1"]
}

test "a pin isn't said to be hidden by the groups if these events lack one of its steps" {
  tab = open_product_shop()
  tab.click("Pin")

  // Two of the sample's three pins have /product or /checkout, which this shop lacks.
  add_group(tab, "/*")
  expect tab.texts(css(".hidden-pins"))
    == ["2 pins are hidden because each has a page that's in a group."]
}

test "a group's pages can be seen, busiest first" {
  tab = open_with(["a /p/1 /p/2 /p/1 /p/1 /p/x/y", "b /p/2 /p/3", "c /p/2 /p/3"])
  add_group(tab, "/p/*")
  tab.click("See the 3 pages in /p/*")
  expect tab.texts(css(".page-list td")) == ["/p/2", "3", "/p/3", "2", "/p/1", "1"]
  tab.press("escape")
  expect tab.is_focused("See the 3 pages in /p/*")
}

test "groups are suggested in plain sight, from the pages that are in none" {
  pages = [("/p/#", 6), ("/o/#/pay", 5), ("/o/#/done", 5), ("/blog/#", 4), ("/#", 5)].flat_map(
    ((page, count)) => List.filled_by(count, at => page.replace("#", "{at + 1}"))
  )
  tab = open_with(["a /shipping {pages.join(" ")}"])
  expect tab.texts(css(".suggestion b")) == ["/p/*", "/o/*/done", "/o/*/pay"]
  expect tab.texts(css(".suggestion small")) == ["6 pages", "5 pages", "5 pages"]
  expect group_rows(tab) == []

  tab.double_click("Add the group /p/*, 6 pages")
  expect group_rows(tab) == ["/p/*: 6 pages, 1 visit"]
  expect tab.texts(css(".suggestion b")) == ["/o/*/done", "/o/*/pay"]
  add_group(tab, "/o/1/*")
  expect tab.count(css(".suggestion")) == 0
}

test "groups can be added, moved and removed by the keys alone" {
  set_time_limit(120s)
  tab = open_product_shop()
  tab.focus("Group pages")
  tab.press("enter")
  tab.press("tab")
  for pattern in ["/cart/*", "/products/*"] {
    expect tab.is_focused("New group")
    tab.type("New group", pattern)
    tab.press("enter")
  }

  for key in ["tab", "tab", "space", "down", "space"] { tab.press(key) }
  expect group_rows(tab) == ["/products/*: 2 pages, 3 visits", "/cart/*: 0 pages, 0 visits"]
  for key in ["tab", "enter"] { tab.press(key) }
  expect group_rows(tab) == ["/products/*: 2 pages, 3 visits"]
  expect tab.is_focused(css(".groups ul")) or tab.is_focused(css(".groups .listed"))
}

test "groups fit a phone, and can be moved by two taps" {
  set_time_limit(120s)
  tab = open_blank_tab()
  tab.add_touch_screen()
  tab.resize(360, 800)
  tab.visit("/")
  long = "/{"very-long".repeat(10)}"
  load(tab, ["a /shipping {List.filled_by(5, at => "{long}/{at}").join(" ")}"])
  expect tab.count(css(".suggestion")) == 1 and not tab.overflows_horizontally(css("html"))
  tab.tap(css(".suggestion"))
  add_group(tab, "/**")
  tab.tap("Move /**")
  tab.tap("Move {long}/*")
  expect group_rows(tab) == ["/**: 6 pages, 1 visit", "{long}/*: 0 pages, 0 visits"]
  expect not tab.overflows_horizontally(css("html"))
}
