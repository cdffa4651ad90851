// Merges repeated views in a shop that was counted by hand, and reads back what the page says.
import test_tabs { BrowserTab, css, open_blank_tab, open_tab }
import ./views/helpers {
  add, add_group, group_rows, header, headline_text, load, merge_switch, open_with, open_with_lines,
  rows, start_from,
}

with test_tabs

const shop: List<Text> = [
  "a /sale /products/hat /products/mug /products/cap /cart /shipping /thanks",
  "b /sale /products/mug /cart /cart /shipping /shipping",
  "c /products/hat /products/hat /shipping /products/mug",
  "d /sale /products/cap /products/hat",
  "e /thanks /shipping /shipping /cart",
]

fn make_trail(tab: BrowserTab, pages: [Str]) {
  start_from(tab, pages[0])
  for page in pages[1..] { add(tab, "after", page) }
}

fn last_step(tab: BrowserTab) -> Text { rows(tab, "step.last")[0] }

fn open_with_pinned_trail() -> BrowserTab {
  tab = open_with(shop)
  add_group(tab, "/products/*")
  make_trail(tab, ["/sale", "/products/*", "/cart"])
  tab.click("Pin")
  tab
}

// One of the sample's pins, /cart → /shipping, is in sight too.
fn pin_counts(tab: BrowserTab) -> List<Text> {
  tab.texts(css(".comparison tr:has([aria-current=true]) :is(.count, .bought)"))
}

test "the trail, its pin, the download and the list of visits follow the switch for merging" {
  tab = open_with_pinned_trail()
  expect not tab.is_checked(merge_switch)
  expect last_step(tab) == "/cart: 1 visit, 0 later bought · 0%"
  expect pin_counts(tab) == ["1", "0"]

  tab.click(merge_switch)
  expect headline_text(tab) == "2 visits saw /sale, then /products/*, then /cart. 50% later bought."
  expect last_step(tab) == "/cart: 2 visits, 1 later bought · 50%"
  expect pin_counts(tab) == ["2", "1"]
  tab.click("Download CSV")
  expect tab.downloads()[0].text().lines().last()
    == `"/sale → /products/* → /cart","2","1","50%","9.5% to 91%","yes"`
  expect tab.texts(css(".story li")) == [
    "1 /sale", "2 /products/hat +2", "3 /cart", "/shipping", "/thanks",
    "1 /sale", "2 /products/mug", "3 /cart +1", "/shipping +1",
  ]
  expect tab.texts(css("p.source")) == ["Your events: 24 page events in 5 visits"]
  expect group_rows(tab) == ["/products/*: 3 pages, 4 visits"]
}

test "the switch for merging outlasts a reload and new events, in this tab only" {
  tab = open_with_pinned_trail()
  tab.click(merge_switch)
  tab.reload()
  expect tab.is_checked(merge_switch) and last_step(tab) == "/cart: 2 visits, 1 later bought · 50%"
  load(tab, shop)
  expect tab.is_checked(merge_switch) and last_step(tab) == "/cart: 2 visits, 1 later bought · 50%"
  expect not open_tab("/").is_checked(merge_switch)

  tab.click(merge_switch)
  expect last_step(tab) == "/cart: 1 visit, 0 later bought · 0%"
  expect pin_counts(tab) == ["1", "0"]
}

test "with views merged, a group never comes right after itself" {
  tab = open_with(shop)
  add_group(tab, "/products/*")
  start_from(tab, "/products/*")
  expect rows(tab, "after") == [
    "/products/*: 3 visits, 1 later bought · 33%",
    "/cart: 2 visits, 1 later bought · 50%",
    "/shipping: 1 visit, 0 later bought · 0%",
  ]

  tab.click(merge_switch)
  expect rows(tab, "after") == [
    "/cart: 2 visits, 1 later bought · 50%",
    "/shipping: 1 visit, 0 later bought · 0%",
    "Visit ended here: 1 visit, 0 later bought · 0%",
  ]
  expect rows(tab, "before")
    == ["/sale: 3 visits, 1 later bought · 33%", "/shipping: 1 visit, 0 later bought · 0%"]
}

test "the switch for merging leaves the trail and its history alone, even with no visits" {
  tab = open_with(shop)
  add_group(tab, "/products/*")
  make_trail(tab, ["/products/*", "/products/*"])
  expect last_step(tab) == "/products/*: 3 visits, 1 later bought · 33%"
  tab.click(merge_switch)
  expect headline_text(tab) == "No visit saw /products/*, then /products/*."

  tab.click("right after step 1")
  expect tab.texts(css(".visitor")) == ["c"]
  expect tab.texts(css(".story li")) == ["1 /products/hat +1", "/shipping", "2 /products/mug"]
  tab.click("Undo")
  expect tab.is_visible("right after step 1") and tab.is_checked(merge_switch)

  // What was done and undone before a flip is still there after it.
  tab.click(merge_switch)
  tab.click("Redo")
  expect tab.is_visible("any time after step 1")
  for _ in 0..2 { tab.click("Undo") }
  expect tab.texts(css(".step .name")) == ["/products/*"] and not tab.is_checked(merge_switch)
}

test "with no groups, only views of the same page are merged" {
  tab = open_with(shop)
  expect tab.texts(css(".outcomes dd")) == ["1", "1", "2", "0"]
  tab.click(merge_switch)
  expect last_step(tab) == "/shipping: 4 visits, 1 later bought · 25%"
  expect tab.texts(css(".outcomes dd")) == ["1", "1", "2", "0"]
  expect rows(tab, "after") == [
    "/cart: 1 visit, 0 later bought · 0%",
    "/products/mug: 1 visit, 0 later bought · 0%",
    "/thanks: 1 visit, 1 later bought · 100%",
    "Visit ended here: 1 visit, 0 later bought · 0%",
  ]

  make_trail(tab, ["/products/hat", "/products/mug"])
  expect last_step(tab) == "/products/mug: 1 visit, 1 later bought · 100%"
  make_trail(tab, ["/sale", "/products/mug", "/cart", "/shipping"])
  expect last_step(tab) == "/shipping: 1 visit, 0 later bought · 0%"
  tab.click(merge_switch)
  expect last_step(tab) == "/shipping: 0 visits, 0 later bought"
}

test "visits are divided before any merging" {
  tab = open_with_lines([
    header,
    "a,09:00,/shipping", "a,09:20,/shipping", "a,09:40,/cart",
    "b,09:00,/shipping", "b,10:00,/shipping",
  ])
  tab.click(merge_switch)
  expect tab.texts(css("p.source")) == ["Your events: 5 page events in 3 visits"]
  expect last_step(tab) == "/shipping: 3 visits, 0 later bought · 0%"
  expect rows(tab, "after")
    == ["/cart: 1 visit, 0 later bought · 0%", "Visit ended here: 2 visits, 0 later bought · 0%"]

  tab.type(css(".definitions select"), "2 hours")
  expect last_step(tab) == "/shipping: 2 visits, 0 later bought · 0%"
  expect tab.texts(css(".story li")) == ["1 /shipping +1", "/cart", "1 /shipping +1"]
}

test "a purchase inside a run still counts, and is marked on the run" {
  tab = open_with([
    "a /shipping /o/pay /o/thanks",
    "b /o/pay /o/thanks /shipping",
    "c /shipping /o/pay",
  ])
  add_group(tab, "/o/*")
  tab.click(merge_switch)
  expect tab.texts(css(".outcomes dd")) == ["1", "1", "1", "0"]
  expect tab.has_text(css(".comparison hgroup"), "the 67% of all visits")
  expect rows(tab, "after")[0] == "/o/*: 2 visits, 1 later bought · 50%"
  expect tab.texts(css(".credited")) == ["/o/pay +1"]
  expect tab.texts(css(".too-early")) == ["/o/pay +1 (not credited)"]
}

test "the switch for merging can be flipped by the keys alone, and Undo's keys work from it" {
  tab = open_with(shop)
  add(tab, "after", "/shipping")
  tab.press_in(css(".definitions select"), "tab")
  expect tab.is_focused(merge_switch)
  tab.press("space")
  expect tab.is_focused(merge_switch) and last_step(tab) == "/shipping: 0 visits, 0 later bought"
  tab.press("ctrl+z")
  expect tab.is_checked(merge_switch) and tab.count(css(".step")) == 1
}

test "the switch for merging fits a phone, and can be tapped" {
  set_time_limit(120s)
  tab = open_blank_tab()
  tab.add_touch_screen()
  tab.resize(360, 800)
  tab.visit("/")
  load(tab, shop)
  tab.tap(merge_switch)
  expect tab.texts(css(".story .taken"))
    == ["1 /shipping", "1 /shipping +1", "1 /shipping", "1 /shipping +1"]
  expect not tab.overflows_horizontally(css("html"))
}
