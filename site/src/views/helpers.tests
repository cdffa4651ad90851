// What the page tests share: ways to write events, to use the page and to read it back, and two
// shops that are small enough to count by hand.
import test_tabs { BrowserTab, css, open_tab }

pub const header = "visitor,time,page"

// The labels of controls that many tests use.
pub const purchase_field = "A purchase is a view of"
pub const tidy_box = "Ignore the site's name and the ?query in addresses"
pub const merge_switch = "Merge repeated views"

const nine_on_december_3 = 1_796_288_400

// Each text is a visitor and then the pages of one visit. A visitor's first visit begins at 09:00
// on December 3, and any others follow two hours apart.
pub fn visits_text(visits: [Text], minutes_apart: Int = 1) -> Text {
  var text = "{header}\n", starts = Map<Str, Int>()
  for visit in visits {
    words = visit.words().list()
    start = starts.get(words[0]) else nine_on_december_3
    starts[words[0]] = start + 7200
    for at, page in words[1..] {
      text.add("{words[0]},{start + at * minutes_apart * 60},{page}\n")
    }
  }

  text
}

// For tests that need their own times or columns. A cell such as 09:00 is on December 3.
pub fn lines_text(lines: [Text]) -> Text {
  lines.map(line => line.split(',').list().map(cell => dated(cell)).join(",")).join("\n")
}

fn dated(cell: Str) -> Text {
  if cell.size == 5 and cell[2] == ':' { "2026-12-03 {cell}" } else { cell }
}

// Replaces the text in the dialog, which is opened first if need be.
pub fn paste(tab: BrowserTab, text: Str) {
  if not tab.is_visible("Page events") { tab.click("Use your own events") }
  tab.type("Page events", "")
  tab.paste("Page events", text)
}

// Opens the dialog, and a file in it.
pub fn open_file(tab: BrowserTab, text: Str) {
  tab.click("Use your own events")
  tab.add_file("events.csv", "text/csv", text.bytes)
  tab.type(css("input[type=file]"), "events.csv")
}

// Loads what's in the dialog.
pub fn explore(tab: BrowserTab) { tab.click("Explore these events") }

pub fn load_text(tab: BrowserTab, text: Str) {
  paste(tab, text)
  explore(tab)
}

pub fn load(tab: BrowserTab, visits: [Text]) { load_text(tab, visits_text(visits)) }

// A fresh page, whose dialog has these lines, not yet loaded.
pub fn open_pasted(lines: [Text]) -> BrowserTab {
  tab = open_tab("/")
  paste(tab, lines_text(lines))
  tab
}

pub fn open_with_lines(lines: [Text]) -> BrowserTab {
  tab = open_pasted(lines)
  explore(tab)
  tab
}

pub fn open_with(visits: [Text], minutes_apart: Int = 1) -> BrowserTab {
  tab = open_tab("/")
  load_text(tab, visits_text(visits, minutes_apart: minutes_apart))
  tab
}

const small_shop: List<Text> = [
  "ann home cart shipping cart thanks",
  "bo cart shipping",
  "bo cart thanks",
  "cy cart thanks shipping",
  "di shipping home shipping cart",
  "ed cart home shipping faq thanks",
  "flo home",
]

// Its views are far enough apart for the shortest pause to split them.
pub fn open_small_shop() -> BrowserTab { open_with(small_shop, minutes_apart: 10) }

// This shop has an address for each product and each order.
pub const product_shop: List<Text> = [
  "a /products/hat /products/mug /shipping /checkouts/1/pay /checkouts/1/thank_you",
  "b /products/mug /shipping /checkouts/2/pay",
  "c /checkouts/3/thank_you /shipping /checkouts/4/pay",
  "d /products/hat/reviews /shipping /products",
  "e /products/hat /cart /shipping",
]

pub fn open_product_shop() -> BrowserTab { open_with(product_shop) }

pub fn open_groups(tab: BrowserTab) {
  if not tab.is_visible("New group") { tab.click(css(".groups .toggle")) }
}

pub fn add_group(tab: BrowserTab, pattern: Str) {
  open_groups(tab)
  tab.type("New group", pattern)
  tab.click("Add group")
}

// The whole name is typed to find it, unless the test gives some other text.
pub fn choose_purchase(tab: BrowserTab, name: Str, typed: Str? = none) {
  tab.type(purchase_field, typed else name)
  tab.click(css("[role=option] .address", text: name))
}

// Every visit buys, by a pattern or at /done.
pub fn open_with_two_kinds_of_purchase() -> BrowserTab {
  tab = open_with([
    "a /shipping /o/1/thanks",
    "b /shipping /o/2/thanks",
    "c /shipping /done",
    "d /shipping /done",
  ])
  choose_purchase(tab, "/o/*/thanks")
  choose_purchase(tab, "/done")
  tab
}

pub fn start_from(tab: BrowserTab, name: Str) {
  tab.type("Start from any page", name)
  tab.press("enter")
}

pub fn add(tab: BrowserTab, side: Literal, page: Str) {
  tab.click(css(".{side} button .name", text: page))
}

pub fn headline_text(tab: BrowserTab) -> Text { tab.texts(css(".finding h2")).join("\n") }

// Reads three parts of each row of a list, as "name: first, second".
fn read_rows(tab: BrowserTab, within: Str, classes: [Str; 3]) -> List<Text> {
  parts = classes.map(class => tab.texts(css(".{within} .{class}")))
  List.filled_by(parts[0].size, at => "{parts[0][at]}: {parts[1][at]}, {parts[2][at]}")
}

// The trail's steps, or its neighbors on one side.
pub fn rows(tab: BrowserTab, within: Literal) -> List<Text> {
  read_rows(tab, within, ["name", "visits", "bought"])
}

pub fn group_rows(tab: BrowserTab) -> List<Text> {
  open_groups(tab)
  read_rows(tab, "group", ["pattern", "page-count", "visit-count"])
}

pub fn pin_rows(tab: BrowserTab) -> List<Text> {
  read_rows(tab, "comparison", ["open", "count", "bought"])
}
