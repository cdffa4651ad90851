// What the page tests share: a shop that's small enough to count by hand.
import test_tabs { BrowserTab, css, open_tab }

// Each text is a visitor and then the pages of one visit. Visits start two hours apart, and pages
// are viewed ten minutes apart.
pub fn events_text(visits: [Str]) -> Text {
  var text = "visitor,time,page\n"
  for number, visit in visits {
    words = visit.words().list()
    for at, page in words[1..] {
      text.add("{words[0]},{1_796_083_200 + number * 7200 + at * 600},{page}\n")
    }
  }

  text
}

pub fn load(tab: BrowserTab, visits: [Str]) { load_text(tab, events_text(visits)) }

pub fn load_text(tab: BrowserTab, text: Str) {
  tab.click("Use your own events")
  tab.type("Page events", "")
  tab.paste("Page events", text)
  tab.click("Explore these events")
}

// Opens the dialog, and a file in it.
pub fn open_file(tab: BrowserTab, text: Str) {
  tab.click("Use your own events")
  tab.add_file("events.csv", "text/csv", text.bytes)
  tab.type(css("input[type=file]"), "events.csv")
}

pub fn load_file(tab: BrowserTab, text: Str) {
  open_file(tab, text)
  tab.click("Explore these events")
}

// A time such as 09:00 is on December 3.
pub fn load_lines(tab: BrowserTab, lines: [Text]) {
  dated =
    lines.map(line => if line.has(':') { line.replace_first(",", ",2026-12-03 ") } else { line })
  load_text(tab, dated.join("\n"))
}

pub fn open_with(visits: [Str]) -> BrowserTab {
  tab = open_tab("/")
  load(tab, visits)
  tab
}

pub fn open_small_shop() -> BrowserTab {
  open_with([
    "ann home cart shipping cart thanks",
    "bo cart shipping",
    "bo cart thanks",
    "cy cart thanks shipping",
    "di shipping home shipping cart",
    "ed cart home shipping faq thanks",
    "flo home",
  ])
}

// Each visitor has one visit, whose views are a minute apart.
pub fn load_by_minute(tab: BrowserTab, visits: [Text]) {
  var text = "visitor,time,page\n"
  for visit in visits {
    words = visit.words().list()
    for at, page in words[1..] {
      text.add("{words[0]},2026-12-03 09:{at.zero_pad(2)},{page}\n")
    }
  }

  load_text(tab, text)
}

// This shop has an address for each product and each order.
pub const product_shop: List<Text> = [
  "a /products/hat /products/mug /shipping /checkouts/1/pay /checkouts/1/thank_you",
  "b /products/mug /shipping /checkouts/2/pay",
  "c /checkouts/3/thank_you /shipping /checkouts/4/pay",
  "d /products/hat/reviews /shipping /products",
  "e /products/hat /cart /shipping",
]

pub fn open_product_shop() -> BrowserTab {
  tab = open_tab("/")
  load_by_minute(tab, product_shop)
  tab
}

pub fn open_groups(tab: BrowserTab) {
  if not tab.is_visible("New group") { tab.click(css(".groups .toggle")) }
}

pub fn add_group(tab: BrowserTab, pattern: Str) {
  open_groups(tab)
  tab.type("New group", pattern)
  tab.click("Add group")
}

// Each group's name, pages and visits.
pub fn group_rows(tab: BrowserTab) -> List<Text> {
  open_groups(tab)
  (pages, visits) = (tab.texts(css(".group .page-count")), tab.texts(css(".group .visit-count")))
  names = tab.texts(css(".group .pattern"))
  List.filled_by(names.size, at => "{names[at]}: {pages[at]}, {visits[at]}")
}

pub fn choose_purchase(tab: BrowserTab, name: Str) {
  tab.type("A purchase is a view of", name)
  tab.click(css("[role=option] .address", text: name))
}

pub fn start_from(tab: BrowserTab, name: Str) {
  tab.type("Start from any page", name)
  tab.press("enter")
}

pub fn add(tab: BrowserTab, side: Literal, page: Str) {
  tab.click(css(".{side} button .name", text: page))
}

// Each row's name, visits and purchases.
pub fn rows(tab: BrowserTab, within: Literal) -> List<Text> {
  visits = tab.texts(css(".{within} .visits"))
  bought = tab.texts(css(".{within} .bought"))
  var lines = List<Text>()
  for at, name in tab.texts(css(".{within} .name")) {
    lines.push("{name}: {visits[at]}, {bought[at]}")
  }

  lines
}
