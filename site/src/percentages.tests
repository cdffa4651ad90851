// Shops whose rates are low, or close together, and how the page writes those.
import test_tabs { BrowserTab, css, open_tab }
import ./views/helpers { explore, open_file, rows, visits_text }

with test_tabs

// Each part of the shop is a page, its visits, and how many of those then saw /thanks.
fn open_with_counts(parts: [(Str, Int, Int)]) -> BrowserTab {
  visits = parts.flat_map(((page, count, bought)) => List.filled_by(count, number => {
    "{page[1..2]}{number} {page}{if number < bought { " /thanks" } else { "" }}"
  }))

  tab = open_tab("/")
  open_file(tab, visits_text(visits))
  explore(tab)
  tab
}

fn rate_and_verdict(tab: BrowserTab) -> Text {
  tab.texts(css(".finding h2 em, .verdict > span:last-child")).join(" ")
}

test "a real shop's rates have a decimal place, in the download too" {
  set_time_limit(120s)
  tab = open_with_counts([("/shipping", 20_000, 340), ("/home", 40_000, 1100)])
  expect rate_and_verdict(tab)
    == "1.7% later bought. That's lower than the 2.4% of all visits that bought. "
      + "Allowing for chance, the rate is likely 1.5% to 1.9%."
  expect rows(tab, "step") == ["/shipping: 20,000 visits, 340 later bought · 1.7%"]
  tab.click("Pin")
  expect tab.texts(css(".comparison .rate")) == ["1.7%"]
  expect tab.has_text(css(".comparison hgroup"), "the 2.4% of all visits")
  tab.click("Download CSV")
  expect tab.downloads()[0].text().lines()[1..]
    == [`"/shipping","20000","340","1.7%","1.5% to 1.9%","no"`]
}

test "rates that would read the same get a decimal place in the headline alone" {
  set_time_limit(240s)
  tab = open_with_counts([("/shipping", 100_000, 19_600), ("/home", 100_000, 20_400)])
  expect rate_and_verdict(tab)
    == "19.6% later bought. That's lower than the 20.0% of all visits that bought. "
      + "Allowing for chance, the rate is likely 19.4% to 19.8%."
  expect rows(tab, "step") == ["/shipping: 100,000 visits, 19,600 later bought · 20%"]
}
