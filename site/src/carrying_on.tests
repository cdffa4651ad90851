// Draws ways of working with an export, and expects the same page after a reload and loading again.
import random { Rng }
import test_tabs { BrowserTab, css, open_tab, wait }
import ./views/helpers { add_group, choose_purchase, explore, merge_switch, open_file, tidy_box }

with test_tabs

const boxes = [tidy_box, "Dates have the day before the month"]

// Each field of the dialog, and a column that it isn't guessed to be.
const other_columns = [
  ("Visitor", "device"), ("Time", "sent"), ("Page", "section"), ("Event type", "kind"),
]

// Every column and each box changes what's read.
fn draw_export(edit rng: Rng) -> Text {
  pages = ["/shipping", "/shipping?from=mail", "/p/a", "/p/b", "/thanks"]
  lines = List.filled_by(40, at => {
    times = List.filled_by(2, _ => "3/4/2026 9:{rng.below(60).zero_pad(2)}").join(",")
    "v{rng.below(4)},d{rng.below(3)},{times},{pages[at % 5]},{pages[at / 8]},"
      + ["view", "view", "click"][at % 3]
  })

  "visitor,device,time,sent,page,section,kind\n{lines.join("\n")}"
}

fn correct(tab: BrowserTab, field: Int) {
  if other_columns.get(field) is some((label, column)) {
    tab.type(label, column)
  } else {
    tab.click(boxes[field - other_columns.size])
  }
}

fn fields(tab: BrowserTab) -> List<Text> {
  other_columns.map(((label, _)) => tab.value(label)) + boxes.map(box => "{tab.is_checked(box)}")
}

fn work(tab: BrowserTab) -> List<Text> {
  tab.texts(css("p.source, .chip, .finding, .step, .fan, .comparison, .started, .story"))
}

fn correct_other_text(tab: BrowserTab) {
  open_file(tab, "who,when,what\nann,1796306700,/a")
  tab.click(tidy_box)
  tab.click("Cancel")
}

test "whatever was chosen, the same events give the same page after a reload" {
  set_time_limit(240s)
  (is_lost, seed) = (each(true, false), each(0..12))
  var rng = random.new(seed)
  (tab, text) = (open_tab("/"), draw_export(edit rng))
  open_file(tab, text)
  for field in 0..6 {
    if seed % 4 != 3 and rng.chance(0.5) { correct(tab, field) }
  }

  chosen = fields(tab)
  tab.set_storage_full(is_lost)
  explore(tab)
  tab.set_storage_full(false)

  if rng.chance(0.5) { add_group(tab, "/p/*") }
  if rng.chance(0.5) { tab.click(merge_switch) }
  if rng.chance(0.5) { tab.type(css(".definitions select"), "5 minutes") }
  if seed % 3 != 0 { tab.click(css(".chip-remove")) }
  if seed % 3 == 2 { choose_purchase(tab, "/p/a") }
  if tab.count(css(".after li button")) > 0 { tab.click(css(".after li:first-child button")) }
  tab.click("Pin")
  before = work(tab)

  // None of these is ever loaded.
  if is_lost and seed % 2 == 1 {
    open_file(tab, text)
    correct(tab, rng.below(6))
    tab.click("Cancel")
  }

  if rng.chance(0.3) { correct_other_text(tab) }
  for _ in 0..=rng.below(2) { tab.reload() }
  expect (work(tab) == before) == not is_lost
  if rng.chance(0.3) { correct_other_text(tab) }

  open_file(tab, text)
  expect fields(tab) == chosen
  explore(tab)
  expect work(tab) == before
  wait(1s)
  expect not tab.screen().contains("this is the sample again")
}

test "a correction that isn't loaded yet outlasts a reload, and leaves the figures alone" {
  var rng = random.new(0)
  (tab, text) = (open_tab("/"), draw_export(edit rng))
  if each(true, false) {
    open_file(tab, text)
    explore(tab)
  }

  before = work(tab)
  open_file(tab, text)
  for field in 0..6 { correct(tab, field) }
  chosen = fields(tab)
  tab.reload()
  expect work(tab) == before
  open_file(tab, text)
  expect fields(tab) == chosen
}
