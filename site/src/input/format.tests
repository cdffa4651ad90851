import random
import ./sheet { split_rows }

fn guess(text: Str) -> Format { guess_format(split_rows(text)) }

expect guess("") == Format {}
expect guess("ann,2026-12-03 10:00,home") == Format { visitor: 0, time: 1, page: 2 }
expect guess("1796306700,/home,ann") == Format { visitor: 2, time: 0, page: 1 }
expect guess("page,who,at\nhome,ann,1796306700") == Format { visitor: 1, time: 2, page: 0 }

test "a visitor's number isn't taken for a time" {
  expect guess("1234567890.1796306700,2026-12-03 10:00,/a")
    == Format { visitor: 0, time: 1, page: 2 }
  expect guess("1234567890,1796306700,/a") == Format { visitor: 0, time: 1, page: 2 }
}

test "the columns of a Google Analytics export are found" {
  text = """
    event_date,event_timestamp,event_name,user_id,user_pseudo_id,page_title,page_location
    20261203,1796306700000000,page_view,,1234567890.1796306700,Home,https://shop.example/
    """
  expect guess(text) == Format { visitor: 4, time: 1, page: 6, event_type: 2 }
}

test "a column of some other type isn't taken for the event's" {
  expect guess("user,time,page,device_type\nann,1796306700,/a,phone").event_type is none
  expect guess("user,time,page,page_type\nann,1796306700,/a,order").event_type is none
}

test "one date that can only be read one way settles the order of the rest" {
  expect guess("a,3/4/2026 10:00,/x\na,13/4/2026 10:00,/x").is_day_first
  expect not guess("a,3/4/2026 10:00,/x\na,3/13/2026 10:00,/x").is_day_first
  expect guess("a;3.4.2026 10:00;/x").is_day_first
}

test "the page that someone came from isn't taken for the page that they viewed" {
  expect guess("visitor,time,page,referrer_url\nann,1796306700,/shipping,https://shop.example/cart")
    == Format { visitor: 0, time: 1, page: 2 }
}

// Columns that exports have beside the three that matter, each with a value.
const other_columns: List<(Text, Text)> = [
  ("referrer_url", "https://search.example/"),
  ("page_referrer", "https://shop.example/cart"),
  ("Landing page", "/home"),
  ("exit_path", "/faq"),
  ("previous_page_path", "/cart"),
  ("page_type", "help"),
  ("location", "Berlin"),
  ("user_agent", "Mozilla/5.0"),
  ("visitor_type", "returning"),
  ("user_country", "DE"),
  ("event_id", "e17"),
  ("uuid", "u17"),
  ("user_first_touch_timestamp", "1796000000"),
  ("session_start_time", "2026-12-03 13:00"),
]

test "other columns never displace the visitor, the time or the page" (seed: Int) {
  var rng = random.new(seed)
  visitors: List<Text> = ["visitor", "User ID", "distinct_id", "session_id", "customer_id"]
  times: List<Text> = ["time", "event_timestamp", "Date"]
  pages: List<Text> = ["page", "Page path", "$current_url", "screen"]
  views: List<Text> = ["/shipping", "shipping"]
  var columns = other_columns.filter(_ => rng.chance(0.3)) + [
    (visitors[rng.below(visitors.size)], Text("ann")),
    (times[rng.below(times.size)], Text("2026-12-03 14:05")),
    (pages[rng.below(pages.size)], views[rng.below(views.size)]),
  ]
  rng.shuffle(edit columns)
  values = columns.map(column => column.1)
  format = guess("{columns.map(column => column.0).join(",")}\n{values.join(",")}")
  expect values[format.visitor] == "ann" and values[format.time] == "2026-12-03 14:05"
  expect views.has(values[format.page])
}

test "each type of event that README.md lists is read, however it's spelled" {
  (names, event_type) = each(
    ("page view page_view $pageview page_viewed screen_view", EventType.page_view),
    ("purchase purchased buy order order_completed checkout_completed transaction", :purchase),
    ("click paid checkout checkout_started", :other),
  )
  gap = each(" ", "")
  for name in names.words() {
    expect read_event_type(name) == event_type
    expect read_event_type(name.upper_ascii().replace("_", gap)) == event_type
  }
}

type RowCount = Int where 0 <= it <= 120

test "with no header, the type is found in any column and on any line" (
  seed: Int,
  count: RowCount,
) {
  var rng = random.new(seed)
  (view, page) = (each("page_view", "pageview", "Page_View", "PAGEVIEW"), each("/cart", "cart"))
  column = each(0..4)
  var lines = List<Text>()
  for at in 0..=count {
    var cells: List<Text> = ["ann", "2026-12-03 09:00", page]
    cells.insert(column, if at == count { view } else { ["", "click", "purchase"][rng.below(3)] })
    lines.push(cells.join(","))
  }

  others = List.filled_by(4, at => at).filter(at => at != column)
  expect guess(lines.join("\n"))
    == Format { visitor: others[0], time: others[1], page: others[2], event_type: column }
}

test "with no header, the type is the first column that has a page view, and no other word will do" {
  expect guess("a,1796306700,/a,click,pageview\na,1796306701,/a,pageview,x").event_type == 3
  word = each("view", "page view", "page_viewed", "$pageview", "purchase")
  expect guess("a,1796306700,/a,{word}") == Format {}
  expect guess("user,time,page,kind\na,1796306700,/a,page_view") == Format {}
}

test "where there's no column for the visitor, the type's isn't taken, and nor is another" {
  text = each("page_view,1796306700,/a", "1796306700,page_view,/a", "1796306700,/a,page_view")
  expect split_rows(text)[0].cell(guess(text).visitor) == ""
}
