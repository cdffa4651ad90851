import test_tabs { BrowserTab, css, open_tab }
import ./helpers {
  explore, headline_text, lines_text, load, open_pasted, open_small_shop, open_with_lines, tidy_box,
  visits_text,
}

with test_tabs

fn open_dialog() -> BrowserTab {
  tab = open_tab("/")
  tab.click("Use your own events")
  tab
}

test "the import dialog's example loads as three visits" {
  tab = open_dialog()
  expect tab.is_disabled("Explore these events")
  tab.click("Show an example")
  explore(tab)
  expect tab.texts(css("p.source")) == ["Your events: 9 page events in 3 visits"]
  expect headline_text(tab) == "3 visits saw /shipping. 33% later bought."
}

test "bad lines are listed before anything is loaded" {
  tab = open_pasted(["a,09:00,/x", ",09:01,/y", "a,09:02"])
  expect tab.texts(css(".read b")) == ["1 page event read."]
  expect tab.texts(css(".skipped b")) == ["2 lines will be left out."]
  expect tab.texts(css(".skipped li"))
    == ["1 line with no visitor (first, line 2)", "1 line with no page (first, line 3)"]
}

test "a first line that's taken as a header doesn't go unmentioned" {
  tab = open_dialog()
  notice = "Line 1 has no time in it, so it's taken as the columns' names."
  tab.type("Page events", lines_text(["a,noon,/x", "a,09:01,/y"]))
  expect tab.is_visible(notice)
  tab.type("Page events", lines_text(["a,09:01,/y"]))
  expect not tab.is_visible(notice)
}

test "text that has no events can't replace what's loaded" {
  tab = open_dialog()
  tab.type("Page events", "hello there")
  expect tab.is_disabled("Explore these events") and tab.is_visible("No page events yet.")
  tab.click("Cancel")
  expect tab.texts(css("p.source b")) == ["Sample shop"]
}

test "closing the dialog keeps what was pasted" {
  tab = open_dialog()
  tab.type("Page events", "half a line")
  tab.press("escape")
  tab.click("Use your own events")
  expect tab.value("Page events") == "half a line"
}

test "a choice of columns outlasts an edit, but not different text" {
  tab = open_pasted(["home,09:00,ann"])
  tab.type("Visitor", "Column 3")
  tab.type("Page", "Column 1")
  tab.type("Page events", lines_text(["home,09:00,ann", "cart,09:01,ann"]))
  expect tab.has_text(css(".read"), "visitor ann viewing home on Dec 3, 2026")
  tab.type("Page events", lines_text(["bo,09:00,faq"]))
  expect tab.has_text(css(".read"), "visitor bo viewing faq")
}

test "dates and addresses can be read the other way" {
  tab = open_dialog()
  tab.type("Page events", "ann,3/4/2026 9:00,/a?b")
  expect tab.has_text(css(".read"), "viewing /a on Mar 4, 2026")
  tab.click("Dates have the day before the month")
  tab.click(tidy_box)
  expect tab.has_text(css(".read"), "viewing /a?b on Apr 3, 2026")
}

test "a dropped file is read, and one that isn't text is refused" {
  tab = open_dialog()
  tab.add_file("book.xlsx", "application/zip", [0xff, 0xfe, 0x80])
  tab.drop_files("Page events", ["book.xlsx"])
  expect tab.has_text(css(".alert"), "book.xlsx isn't plain text")
  tab.add_file("may.csv", "text/csv", visits_text(["ann a b", "bo b"]).bytes)
  tab.drop_files("Page events", ["may.csv"])
  expect tab.count(css(".alert")) == 0
  explore(tab)
  expect tab.texts(css("p.source")) == ["may.csv: 3 page events in 2 visits"]
}

test "new events that lack the trail's pages start a new trail" {
  tab = open_small_shop()
  load(tab, ["ann a b", "bo b receipt"])
  expect headline_text(tab) == "2 visits saw b. 50% later bought."
}

test "choosing the time's column, or the event type's, changes what's credited" {
  tab = open_pasted([
    "visitor,time,sent,page,kind", "ann,09:00,09:05,shipping,view", "ann,09:01,09:04,cart,purchase",
  ])
  tab.type("Event type", "kind")
  explore(tab)
  expect tab.texts(css(".story li")) == ["1 shipping", "purchase"]
  tab.click("Use your own events")
  tab.type("Time", "sent")
  explore(tab)
  expect tab.texts(css(".story li")) == ["purchase (not credited)", "1 shipping"]
}

test "a purchase just before a page isn't credited, if only the lines' order or microseconds say so" {
  lines: List<Text> = each(
    ["bo,09:00,faq", "ann,09:05,thanks", "ann,09:05,shipping"],
    ["ann,09:05,shipping", "ann,09:05,thanks", "bo,09:00,faq"],
    [
      "ann,2026-12-03 09:05:00.0001,thanks",
      "ann,2026-12-03 09:05:00.0009,shipping",
      "ann,09:00,faq",
    ],
  )
  tab = open_with_lines(lines)
  expect tab.texts(css(".outcomes dd")) == ["0", "1", "0", "0"]
}

test "removing an opened file goes back to what was pasted" {
  tab = open_dialog()
  tab.type("Page events", visits_text(["ann a"]))
  tab.add_file("may.csv", "text/csv", visits_text(["ann a b", "bo b"]).bytes)
  tab.drop_files("Page events", ["may.csv"])
  expect tab.texts(css(".read b")) == ["3 page events read."]
  tab.click("Remove file")
  explore(tab)
  expect tab.texts(css("p.source")) == ["Your events: 1 page event in 1 visit"]
}

test "a file that's a byte over the limit is refused" {
  set_time_limit(120s)
  tab = open_dialog()
  tab.add_file("big.csv", "text/csv", List.filled(50_000_001, u8('a')))
  tab.drop_files("Page events", ["big.csv"])
  expect tab.texts(css(".alert")) == ["big.csv is over 50 MB. Export fewer days, and try again."]
  expect tab.is_disabled("Explore these events")
}
