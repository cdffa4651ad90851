// Pastes untidy exports into a fresh page, and reads back what it says before and after loading.
import random
import test_tabs { BrowserTab, css, open_tab }
import ./views/helpers {
  add, explore, header, headline_text, open_pasted, open_with_lines, paste, rows, start_from,
  tidy_box,
}

with test_tabs

test "strangers with no visitor don't become one visit" {
  tab = open_pasted([
    header,
    "null,09:00,/shipping",
    "null,09:01,/thanks",
    "(not set),09:00,/shipping",
    "NULL,09:02,/cart",
    "a,09:00,/shipping",
    "nullah,09:00,/shipping",
  ])
  expect tab.texts(css(".preview b")) == ["2 page events read.", "4 lines will be left out."]
  expect tab.texts(css(".skipped li")) == ["4 lines with no visitor (first, line 2)"]
  explore(tab)
  expect headline_text(tab) == "2 visits saw /shipping. 0% later bought."
}

test "overlapping exports don't break a trail of pages right after each other" {
  export: List<Text> = ["a,09:00,/shipping", "a,09:01,/cart", "a,09:02,/thanks"]
  tab = open_pasted([Text(header)] + export + export)
  expect tab.texts(css(".preview b")) == ["3 page events read.", "3 lines will be left out."]
  expect tab.texts(css(".skipped li"))
    == ["3 lines with a repeat of the view just before (first, line 5)"]
  explore(tab)
  add(tab, "after", "/cart")
  add(tab, "after", "/thanks")
  expect headline_text(tab) == "1 visit saw /shipping, then /cart, then /thanks. 100% later bought."
}

test "a view isn't a repeat after another page, at another time or by another visitor" {
  tab = open_pasted([
    header,
    "a,09:00,/shipping",
    "a,09:00,/cart",
    "a,09:00,/shipping",
    "a,09:01,/shipping",
    "b,09:01,/shipping",
  ])
  expect tab.texts(css(".preview b")) == ["5 page events read."]
}

test "the headline says in how many visits only the lines' order decides" {
  tab = open_with_lines([
    header,
    "a,09:05,/thanks",
    "a,09:05,/shipping",
    "b,09:03,/thanks",
    "b,09:02,/shipping",
    "c,09:01,/shipping",
    "c,09:01,/thanks",
    "a,09:00,/home",
  ])
  expect headline_text(tab) == "3 visits saw /shipping. 67% later bought."
  expect tab.texts(css(".finding .order b"))
    == ["In 2 visits, only the order of the lines decides whether they later bought."]
  add(tab, "after", "/thanks")
  expect headline_text(tab) == "2 visits saw /shipping, then /thanks. 100% later bought."
  expect tab.count(css(".order")) == 0
}

test "the lines' order decides nothing if there's another purchase later" {
  tab = open_with_lines([header, "d,09:00,/shipping", "d,09:00,/thanks/1", "d,09:04,/thanks/2"])
  expect headline_text(tab) == "1 visit saw /shipping. 100% later bought."
  expect tab.count(css(".order")) == 0
}

test "purchases don't vanish among the lines left out" {
  tab = open_pasted([
    "visitor,time,event,page", "a,09:00,page_viewed,/shipping", "b,09:01,paid,/checkout",
    "a,09:01,clicked,/shipping", "a,09:02,clicked,/shipping", "a,09:03,clicked,/shipping",
    "a,09:04,checkout_completed,/checkout", "b,09:00,page_viewed,/shipping",
    "b,soon,page_viewed,/cart", "b,later,page_viewed,/cart",
  ])
  expect tab.texts(css(".preview b")) == ["3 page events read.", "6 lines will be left out."]
  expect tab.texts(css(".skipped li")) == [
    "3 lines with the unknown event type “clicked” (first, line 4)",
    "2 lines with an unreadable time, such as “soon” in place of 2026-12-03 14:05 (first, line 9)",
    "1 line with the unknown event type “paid” (first, line 3)",
  ]
  explore(tab)
  expect headline_text(tab) == "2 visits saw /shipping. 50% later bought."
}

test "a line with several faults is left out for the first of its visitor, time, type and page" {
  tab = open_pasted([
    "visitor,time,event,page", ",soon,click,", "a,soon,click,", "a,09:00,click,",
    "a,09:00,page_view,", "a,09:01,page_view,/shipping",
  ])
  expect tab.texts(css(".preview b")) == ["1 page event read.", "4 lines will be left out."]
  expect tab.texts(css(".skipped li")) == [
    "1 line with no visitor (first, line 2)",
    "1 line with an unreadable time, such as “soon” in place of 2026-12-03 14:05 (first, line 3)",
    "1 line with the unknown event type “click” (first, line 4)",
    "1 line with no page (first, line 5)",
  ]
}

// A line that's left out for the reason with this number. Most reasons are written in two ways.
fn line_for(reason: Int, second: Int) -> Text {
  time = 1_796_306_700 + second
  match reason {
    0 => "{if second % 2 == 0 { "" } else { "null" }},{time},view,/a"
    1 => "ann,{if second % 2 == 0 { "" } else { "day {second}" }},view,/a"
    2 => "ann,{time},view,"
    3 => "ann,{time},view,\"/a"
    4 => "bo,1796306700,view,/a"
    else => "ann,{time},{if second % 2 == 0 { "type_" } else { "Type " }}{reason},/a"
  }
}

test "every line that's left out is counted under one reason, however many there are" {
  set_time_limit(120s)
  tab = open_tab("/")
  for kinds in [1, 4, 9, 49, 50, 51, 52, 80] {
    var rng = random.new(kinds)
    var drawn = List.filled_by(kinds, kind => kind) + List.filled_by(kinds, _ => rng.below(kinds))
    rng.shuffle(edit drawn)
    lines = List.filled_by(drawn.size, at => line_for(drawn[at], at))
    paste(tab, "visitor,time,event,page\nbo,1796306700,view,/a\n{lines.join("\n")}")

    // Each reason's number of lines, and its first.
    reasons = List
      .filled_by(kinds, kind => (drawn.count(it => it == kind), (drawn.find(kind) else 0) + 3))
      .sorted_by(((count, first)) => (-count, first))
    var expected = reasons[..min(kinds, 50)].map(((count, first)) => "{count} {first})")
    if kinds > 50 {
      expected.push("{reasons[50..].sum(reason => reason.0)} reasons")
    }

    shown = tab.texts(css(".skipped li"))
    expect shown.map(item => "{item.cut(' ').0} {item.cut_last(' ').1 else ""}") == expected
    expect tab.texts(css(".preview b"))
      == ["1 page event read.", "{drawn.size} lines will be left out."]
  }
}

test "with no header, clicks and purchases don't become page views" {
  lines: List<Text> = each(
    ["a,09:00,page_view,/shipping", "a,09:01,click,/shipping", "a,09:02,purchase,/checkout"],
    ["page_view,a,09:00,/shipping", "click,a,09:01,/shipping", "purchase,a,09:02,/checkout"],
    ["a,09:00,/shipping,page_view", "a,09:01,/shipping,click", "a,09:02,/checkout,purchase"],
  )
  tab = open_pasted(lines)
  expect tab.texts(css(".preview b")) == ["2 page events read.", "1 line will be left out."]
  expect tab.texts(css(".skipped li"))
    == ["1 line with the unknown event type “click” (first, line 2)"]
  explore(tab)
  expect headline_text(tab) == "1 visit saw /shipping. 100% later bought."
}

test "the type's column can be corrected and chosen again, even if the first lines lack it" {
  tab = open_tab("/")
  lines = List.filled_by(60, visitor => "v{visitor},1796306700,/shipping\n")
  paste(tab, "{lines.join("")}a,1796306700,/a,click\na,1796306701,/a,pageview")
  expect tab.texts(css(".read b")) == ["61 page events read."]
  tab.type("Event type", "None")
  expect tab.texts(css(".read b")) == ["62 page events read."]
  tab.type("Event type", "Column 4")
  expect tab.texts(css(".read b")) == ["61 page events read."]
}

test "a Thanksgiving sale isn't guessed to be a purchase" {
  tab = open_with_lines([
    header,
    "a,09:00,/shipping",
    "a,09:01,/thanksgiving-sale",
    "b,09:00,/shipping",
    "b,09:01,/thanks",
    "c,09:00,/shipping",
    "c,09:01,/thanks/123",
  ])
  expect headline_text(tab) == "3 visits saw /shipping. 67% later bought."
  expect tab.texts(css(".chip")) == ["/thanks ×", "/thanks/123 ×"]
}

test "an unquoted comma gets a warning, and its line is still read" {
  tab = open_pasted([
    "visitor,time,title,path",
    "a,09:00,Shipping,/shipping,,",
    "a,09:01,Thanks, Ann,/thanks",
    "b,09:00,Shipping,/shipping",
    "b,09:01,\"Thanks, Bo\",/thanks",
  ])
  expect tab.texts(css(".preview b"))
    == ["4 page events read.", "1 line has more cells than the header (first, line 3)."]
}

test "the warning of extra cells counts just the lines with something beyond the header's last name" {
  set_time_limit(120s)
  tab = open_tab("/")

  // How each line ends after its page, and whether that's too many cells.
  endings: List<(Text, Bool)> = [
    ("", false), (",a", false), (",\"a,b\"", false), (",a,, ,", false), (",a,\"\"", false),
    (",a,b", true), (",,b", true), (",a,,b,", true),
  ]

  for seed in 0..24 {
    var rng = random.new(seed)
    drawn = List.filled_by(1 + seed / 2, _ => endings[rng.below(endings.size)])

    // A line counts even if it's left out, as those with no visitor are.
    lines = drawn.map(ending => "{["ann", ""][rng.below(2)]},1796306700,/a{ending.0}")
    names = ["visitor,time,page,title", "visitor,time,page,title,,", "ann,1796306700,/a"][seed % 3]
    paste(tab, "{names}\n\n{lines.join("\n")}")

    count = drawn.count(ending => ending.1)
    warnings = tab.texts(css(".overlong b"))
    if seed % 3 != 2 and drawn.find_where(ending => ending.1) is some(first) {
      subject = if count == 1 { "1 line has" } else { "{count} lines have" }
      expect warnings == ["{subject} more cells than the header (first, line {first + 3})."]
    } else {
      expect warnings == []
    }
  }
}

const mixed_addresses: List<Text> = [
  "a,09:00,shop.example/shipping?utm_source=mail", "a,09:01,shop.example/thanks",
  "b,09:00,www.shop.example:8080/shipping/",
  "c,09:00,https://shop.example/shipping", "c,09:01,shop.example/",
  "d,09:00,shipping.html", "d,09:01,Need help?", "d,09:02,Hats/Caps", "d,09:03,cart.php?from=/home",
]

test "an address without https:// loses its site's name and its query too" {
  tab = open_with_lines([Text(header)] + mixed_addresses)
  expect rows(tab, "step") == ["/shipping: 3 visits, 1 later bought · 33%"]
  expect rows(tab, "after") == [
    "/: 1 visit, 0 later bought · 0%",
    "/thanks: 1 visit, 1 later bought · 100%",
    "Visit ended here: 1 visit, 0 later bought · 0%",
  ]

  start_from(tab, "shipping.html")
  expect tab.texts(css(".story li"))
    == ["1 shipping.html", "Need help?", "Hats/Caps", "cart.php?from=/home"]
}

test "if addresses aren't tidied, every page is as it was written" {
  tab = open_pasted([Text(header)] + mixed_addresses)
  tab.click(tidy_box)
  explore(tab)
  for line in mixed_addresses {
    page = line.cut_last(',').1 else line
    start_from(tab, page)
    expect tab.texts(css(".step .name")) == [Text(page)]
    expect tab.texts(css(".step .visits")) == ["1 visit"]
  }
}
