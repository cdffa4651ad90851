import test_tabs { BrowserTab, css, open_tab, wait }
import ../views/helpers {
  add, add_group, choose_purchase, explore, group_rows, header, headline_text, lines_text, load,
  load_text, merge_switch, open_file, open_pasted, open_small_shop, open_with,
  open_with_two_kinds_of_purchase, paste, rows, start_from, tidy_box,
}

with test_tabs

test "a reload keeps the events, the definitions, the trail and the pins" {
  tab = open_small_shop()
  tab.type(css(".definitions select"), "2 hours")
  choose_purchase(tab, "faq")
  tab.click("Pin")
  add(tab, "before", "cart")
  kept = css("p.source, .chip, .finding, .step, .fan, .comparison, .story")
  before = tab.texts(kept)
  tab.reload()
  expect tab.texts(kept) == before
  expect rows(tab, "step")[1] == "shipping: 2 visits, 2 later bought · 100%"
  expect tab.value(css(".definitions select")) == "120"
}

test "a reload reads the events by the columns that were chosen" {
  tab = open_pasted(["home,09:00,ann"])
  tab.type("Visitor", "Column 3")
  tab.type("Page", "Column 1")
  explore(tab)
  tab.reload()
  expect tab.texts(css(".step .name")) == ["home"]
}

test "a new sample outlasts a reload, and doesn't throw away what was pasted" {
  tab = open_small_shop()
  tab.click("New sample")
  source = tab.texts(css("p.source"))
  tab.reload()
  expect tab.texts(css("p.source")) == source
  tab.click("Use your own events")
  explore(tab)
  expect tab.texts(css("p.source")) == ["Your events: 22 page events in 7 visits"]
}

test "events that can't be kept say so, and a reload doesn't bring back earlier ones" {
  tab = open_small_shop()
  tab.set_storage_full(true)
  load(tab, ["ann a b"])
  expect tab.has_text(css(".toast"), "a reload will lose them")
  expect tab.texts(css("p.source")) == ["Your events: 2 page events in 1 visit"]
  tab.reload()
  wait(1m)
  expect tab.has_text(css(".toast"), "Your events couldn't be kept")
  expect tab.texts(css("p.source b")) == ["Sample shop"]
}

test "saved text that has no events is lost too, along with any correction that wasn't loaded" {
  tab = open_with(["ann /a?b"])
  tab.click("Use your own events")
  tab.click(tidy_box)
  saved = tab.stored(:session, "events") else panic("the page saves what it loads")
  tab.store(:session, "events", saved.replace("ann", "null"))
  tab.reload()
  expect tab.has_text(css(".toast"), "Your events couldn't be kept")
  tab.click("Use your own events")
  expect tab.is_checked(tidy_box)
}

test "saved work that's damaged is ignored" {
  tab = open_tab("/")
  saved = tab.stored(:session, "workspace") else panic("the page saves as it opens")
  expect saved.contains(`"pages":["/shipping"]`)
  tab.store(:session, "workspace", saved.replace(`"pages":["/shipping"]`, `"pages":[]`))
  tab.reload()
  expect tab.texts(css(".step .name")) == ["/shipping"]
}

// One visitor's events on one day, each of which is a page and its type.
data Export { day: Text, events: List<Text>, purchase_pages: List<Text> }

// These have pages in common, but each calls for a different guess.
const exports: List<Export> = [
  Export { day: "12/3/2026", events: ["/thanks,view"], purchase_pages: ["/thanks"] },
  Export {
    day: "13/12/2026",
    events: ["/thanks,view", "/order-confirmed,view"],
    purchase_pages: ["/order-confirmed"],
  },
  Export {
    day: "12/3/2026",
    events: ["/order-confirmed,view", "/order-confirmed/2,view"],
    purchase_pages: ["/order-confirmed", "/order-confirmed/2"],
  },
  Export {
    day: "12/13/2026",
    events: ["/order-confirmed,view", "/order-confirmed,purchase"],
    purchase_pages: ["purchase"],
  },
]

test "if nobody has chosen anything, events read the same whatever was loaded before them" {
  set_time_limit(120s)
  is_reloaded = each(false, true)
  tab = open_tab("/")
  for earlier in exports {
    for later in exports {
      for export in [earlier, later] {
        lines = export.events.map(event => "ann,{export.day} 9:00,{event}")
        load_text(tab, "visitor,time,page,event\n{lines.join("\n")}")
        expect tab.has_text(css("p.source"), ": {lines.size} page event")
        expect tab.texts(css(".chip")) == export.purchase_pages.map(page => "{page} ×")
        if is_reloaded { tab.reload() }
      }
    }
  }
}

test "the pins outlast a reload even if the events couldn't be kept" {
  tab = open_tab("/")
  tab.set_storage_full(true)
  load(tab, ["ann shipping thanks"])
  tab.set_storage_full(false)
  tab.click("Pin")
  tab.reload()
  load(tab, ["ann shipping thanks"])
  expect tab.texts(css(".comparison .open")) == ["shipping"]
}

// About 7 MB, in which the guess takes the row's number for the visitor.
fn large_export() -> Text {
  var text = "id,visit_id,time,page\n", id = 0
  for visit in 0..80_000 {
    for at, route in ["cart", "shipping", "thanks"] {
      if visit % (1 << at) != 0 { break }
      id += 1
      text.add("{id},v{visit},{1_796_306_700 + at * 60},/index.php?route={route}\n")
    }
  }

  text
}

test "a file that's too large to keep is read the same way when it's opened again" {
  set_time_limit(240s)
  (tab, text) = (open_tab("/"), large_export())
  open_file(tab, text)
  tab.type("Visitor", "visit_id")
  tab.click(tidy_box)
  explore(tab)
  start_from(tab, "/index.php?route=cart")
  add(tab, "after", "/index.php?route=shipping")
  tab.click("Pin")

  tab.reload()
  expect tab.screen().contains("this is the sample again")
  tab.reload()
  open_file(tab, text)
  expect tab.value("Visitor") == "1" and not tab.is_checked(tidy_box)
  explore(tab)
  expect tab.texts(css("p.source")) == ["events.csv: 140,000 page events in 80,000 visits"]
  expect rows(tab, "step.last")
    == ["/index.php?route=shipping: 40,000 visits, 20,000 later bought · 50%"]
  expect tab.texts(css(".comparison :is(.count, .bought)")) == ["40,000", "20,000"]
  expect not tab.screen().contains("this is the sample again")

  open_file(tab, "id,visit,time,page\n1,v1,1796306700,/a?b")
  expect tab.value("Visitor") == "0" and tab.is_checked(tidy_box)
}

test "the notice that this is the sample again stays until any events are loaded" {
  tab = open_tab("/")
  tab.set_storage_full(true)
  load(tab, ["ann a b"])
  tab.set_storage_full(false)
  tab.click("Pin")
  tab.reload()
  tab.click("Use your own events")
  tab.click("Cancel")
  wait(1m)
  expect tab.screen().contains("this is the sample again")
  if each(true, false) { load(tab, ["ann a b"]) } else { tab.click("New sample") }
  wait(1s)
  expect not tab.screen().contains("this is the sample again")
}

test "whichever write the browser refuses, work outlasts a reload or the page says that it won't" {
  set_time_limit(120s)
  (are_events_refused, is_work_refused) = (each(false, true), each(false, true))
  visits: List<Text> = ["ann cart shipping faq", "ann cart shipping thanks"]
  tab = open_tab("/")
  tab.set_storage_full(are_events_refused)
  load(tab, visits)
  wait(1m)  // Any warning about the events goes away.

  tab.set_storage_full(is_work_refused)
  tab.type(css(".definitions select"), "2 hours")
  choose_purchase(tab, "faq")
  add(tab, "before", "cart")
  tab.click("Pin")
  expect tab.texts(css(".toast, .alert")).count(text => text.contains("a reload will lose"))
    == Int(is_work_refused)
  if is_work_refused { return }

  work = css("p.source, .chip, .finding, .step, .comparison")
  before = tab.texts(work)
  tab.reload()
  tab.reload()
  if are_events_refused { load(tab, visits) }
  expect tab.texts(work) == before
}

test "work that was saved before there were groups still opens" {
  tab = open_tab("/")
  tab.store(
    :session,
    "workspace",
    `{"origin":{"sample":1},"pause_minutes":60,"purchase_pages":["/checkout"],`
      + `"trail":{"pages":["/cart"],"links":[]},"pins":[]}`,
  )
  tab.reload()
  expect tab.texts(css(".step .name")) == ["/cart"]
  expect tab.texts(css(".chip")) == ["/checkout ×"]
}

test "corrections that were saved only along with their events still apply" {
  tab = open_pasted(["ann,09:00,/a?b"])
  tab.click(tidy_box)
  explore(tab)
  tab.store(
    :session,
    "workspace",
    `{"origin":{"own":"Your events"},"pause_minutes":30,"purchase_pages":null,`
      + `"trail":{"pages":["/a?b"],"links":[]},"pins":[]}`,
  )
  tab.reload()
  expect rows(tab, "step") == ["/a?b: 1 visit, 0 later bought · 0%"]
  tab.click("Use your own events")
  expect not tab.is_checked(tidy_box)
}

test "a correction that's saved only with its events applies whatever became of the other work" {
  tab = open_pasted(["ann,09:00,/a?b"])
  tab.click(tidy_box)
  explore(tab)
  on_sample = `{"origin":{"sample":1},"pause_minutes":30,"purchase_pages":null,`
    + `"trail":{"pages":["/cart"],"links":[]},"pins":[]}`
  tab.store(:session, "workspace", each(on_sample, "damaged"))
  tab.reload()
  expect tab.texts(css("p.source b")) == ["Sample shop"]
  tab.click("Use your own events")
  expect not tab.is_checked(tidy_box)
}

test "work that was saved with corrections and a choice of no purchase page still opens" {
  correction = `{"first_row":["who","when","page","kind"],"format":{"action":3}}`
  tab = open_tab("/")
  tab.store(
    :session,
    "workspace",
    `{"origin":{"own":"may.csv"},"pause_minutes":30,"purchase_pages":[],"purchase_patterns":[],`
      + `"trail":{"pages":["/cart"],"links":[]},"pins":[],"cleared_for":274318657,`
      + `"corrections":{"loaded":`
      + correction
      + `}}`,
  )
  tab.reload()
  load_text(tab, lines_text(["who,when,page,kind", "a,09:00,/cart,view", "a,09:01,/cart,buy"]))
  expect tab.texts(css(".story li")) == ["1 /cart", "purchase"]
  expect tab.count(css(".chip")) == 0
}

test "work that was saved before views could be merged opens with the switch off" {
  tab = open_tab("/")
  tab.store(
    :session,
    "workspace",
    `{"origin":{"sample":1},"pause_minutes":60,"purchase_pages":null,"groups":["/a/*"],`
      + `"purchase_patterns":[],"trail":{"pages":["/cart"],"links":[]},"pins":[]}`,
  )
  tab.reload()
  expect tab.texts(css(".step .name")) == ["/cart"]
  expect not tab.is_checked(merge_switch)
}

test "a correction outlasts loading other text and a reload, until another is loaded" {
  a = lines_text([header, "a,09:00,/shipping?x=1"])
  b = lines_text(["user,time,page", "b,09:00,/cart?y=2"])
  tab = open_tab("/")
  expect trail_on_loading(tab, a, unticks: true) == ["/shipping?x=1"]
  expect trail_on_loading(tab, b) == ["/cart"]
  tab.reload()
  expect trail_on_loading(tab, a) == ["/shipping?x=1"]
  expect trail_on_loading(tab, b, unticks: true) == ["/cart?y=2"]
  expect trail_on_loading(tab, a) == ["/shipping"]
}

fn trail_on_loading(tab: BrowserTab, text: Str, unticks: Bool = false) -> List<Text> {
  paste(tab, text)
  if unticks { tab.click(tidy_box) }
  explore(tab)
  tab.texts(css(".step .name"))
}

test "a damaged group is dropped alone, but a damaged choice of purchases gives way to the guess" {
  tab = open_with_two_kinds_of_purchase()
  add_group(tab, "/a/*")
  add_group(tab, "/b/*")
  saved = tab.stored(:session, "workspace") else panic("the page saves each change")
  tab.store(:session, "workspace", saved.replace("/a/*", "a").replace("/o/*/thanks", "o"))
  tab.reload()
  expect group_rows(tab) == ["/b/*: 0 pages, 0 visits"]
  expect tab.texts(css(".chip")) == ["/o/1/thanks ×", "/o/2/thanks ×"]
  expect headline_text(tab) == "4 visits saw /shipping. 50% later bought."
}
