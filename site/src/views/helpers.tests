// What the page tests share: a shop that's small enough to count by hand.
import test_tabs { BrowserTab, css, open_tab }

// Each text is a visitor and then the pages of one visit. Visits start two hours apart, and pages
// are viewed ten minutes apart.
pub fn events_text(visits: [Str]) -> Text {
  var text = "visitor,time,page\n"
  for number, visit in visits {
    words = visit.words().list()
    for at, page in words[1..] {
      text.add("{words[0]},{1_796_083_200 + number * 7200 + at * 600},{page}\n")
    }
  }

  text
}

pub fn load(tab: BrowserTab, visits: [Str]) { load_text(tab, events_text(visits)) }

pub fn load_text(tab: BrowserTab, text: Str) {
  tab.click("Use your own events")
  tab.type("Page events", "")
  tab.paste("Page events", text)
  tab.click("Explore these events")
}

pub fn open_with(visits: [Str]) -> BrowserTab {
  tab = open_tab("/")
  load(tab, visits)
  tab
}

pub fn open_small_shop() -> BrowserTab {
  open_with([
    "ann home cart shipping cart thanks",
    "bo cart shipping",
    "bo cart thanks",
    "cy cart thanks shipping",
    "di shipping home shipping cart",
    "ed cart home shipping faq thanks",
    "flo home",
  ])
}

pub fn add(tab: BrowserTab, side: Literal, page: Str) {
  tab.click(css(".{side} button .name", text: page))
}

// Each row's name, visits and purchases.
pub fn rows(tab: BrowserTab, within: Literal) -> List<Text> {
  visits = tab.texts(css(".{within} .visits"))
  bought = tab.texts(css(".{within} .bought"))
  var lines = List<Text>()
  for at, name in tab.texts(css(".{within} .name")) {
    lines.push("{name}: {visits[at]}, {bought[at]}")
  }

  lines
}
