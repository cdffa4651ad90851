// Pastes generated events, uses the page in generated ways, and compares its counts with a plain
// model of README.md. The proofs stop at the rules, so this checks what's passed to them and what's
// drawn from their answers.
import random { Rng }
import test_tabs { BrowserTab, css, open_tab }
import ./rules/helpers as rule_helpers { model_ends, model_matches }
import ./rules/trail { Link, Side, Trail }
import ./views/helpers {
  add, add_group, choose_purchase, group_rows, headline_text, load_text, merge_switch, open_groups,
  rows,
}

// With so few visitors, times and pages, there are many ties, repeats and pauses at the limit.
const quarter_hours_in_log = 12
type Visitor = ann | bo | cy
data Seen { visitor: Visitor, quarter_hour: Int, page: Text }

// In each shop, the second page is about shipping and the third is guessed to be the purchase.
const plain_shop: List<Text> = ["cart", "shipping", "thanks"]
const shop_to_group: List<Text> = ["/p/a", "/shipping", "/o/thanks", "/p/b", "/o/a"]
const patterns: List<Text> = ["/p/*", "/o/**", "/*/a", "/*/*", "/*"]

table Pause | label: Str   | quarter_hours: Int {
  short     | "15 minutes" | 1
  usual     | "30 minutes" | 2
  long      | "1 hour"     | 4
}

// A number picks among the neighbors, steps or links that there are.
type Action =
  | grow(Side, Int)
  | set_link(Side, Link)
  | remove(Int)
  | switch(Int)
  | set_pause(Pause)
  | buy_at_first_page
  | buy_by_pattern(Int)
  | toggle_group(Int)
  | flip_merging
  | pin
  | reload

// `pages` are the real ones, and `names` are what they count as.
data ModelVisit { visitor: Visitor, pages: List<Text>, names: List<Text>, quarter_hours: List<Int> }

data Model {
  shop: List<Text>,
  log: List<Seen>,
  pause: Pause = :usual,
  is_merging: Bool = false,
  purchase_entries: List<Text>,
  groups: List<Text> = [],
  trail: Trail,
  links: List<Link> = [:direct, :direct],  // One for each side.
  pins: List<Trail> = [],
}

fn Model.name(self, page: Text) -> Text {
  @groups.first_where(pattern => model_matches(pattern, page)) else page
}

fn Model.offered(self) -> List<Text> {
  (@shop + @groups).filter(name => @shop.any(page => @name(page) == name)).sorted()
}

fn Model.shown_pins(self) -> List<Trail> {
  @pins.filter(pin => pin.pages.all(step => @offered().has(step)))
}

fn Model.visits(self) -> List<ModelVisit> {
  var visits = List<ModelVisit>()
  for visitor in Visitor.all {
    var latest = -99
    for quarter_hour in 0..quarter_hours_in_log {
      for seen in @log.filter(it => it.visitor == visitor and it.quarter_hour == quarter_hour) {
        is_repeat = quarter_hour == latest and visits.last()?.pages.last() == seen.page
        if is_repeat { continue }
        if quarter_hour - latest > @pause.quarter_hours {
          visits.push(ModelVisit { visitor, pages: [], names: [], quarter_hours: [] })
        }

        visits[visits.size - 1].pages.push(seen.page)
        visits[visits.size - 1].names.push(@name(seen.page))
        visits[visits.size - 1].quarter_hours.push(quarter_hour)
        latest = quarter_hour
      }
    }
  }

  visits
}

// Each view that counts, as the positions of the events that it stands for.
fn Model.views(self, visit: ModelVisit) -> List<List<Int>> {
  var views = List<List<Int>>()
  for at, name in visit.names {
    if not @is_merging or visit.names.get(at - 1) != name { views.push([]) }
    views[views.size - 1].push(at)
  }

  views
}

// The events at which the visit completed the trail.
fn Model.ends(self, visit: ModelVisit, trail: Trail) -> List<Int> {
  firsts = @views(visit).map(events => events[0])
  model_ends(firsts.map(at => visit.names[at]), trail).map(end => firsts[end])
}

fn Model.followers(self, trail: Trail) -> List<ModelVisit> {
  @visits().filter(visit => not @ends(visit, trail).is_empty())
}

fn Model.purchases(self, pages: [Text]) -> Int {
  pages.count(page => @purchase_entries.any(entry => model_matches(entry, page)))
}

// The positions of the visit's purchases, which are its first views of each purchase page.
fn Model.orders(self, visit: ModelVisit) -> List<Int> {
  @shop.filter(page => @purchases([page]) > 0).filter_map(page => visit.pages.find(page))
}

// The views from this event on that are a purchase, or have one merged into them.
fn Model.buying_views(self, visit: ModelVisit, from: Int) -> Int {
  orders = @orders(visit)
  @views(visit).count(events => events.any(at => at >= from and orders.has(at)))
}

fn Model.credited(self, visit: ModelVisit, trail: Trail) -> Int {
  @buying_views(visit, @ends(visit, trail)[0])
}

fn Model.buyers(self, visits: [ModelVisit], trail: Trail) -> Int {
  visits.count(visit => @credited(visit, trail) > 0)
}

fn Model.grown(self, side: Side, page: Str) -> Trail {
  link = @links[Int(side)]
  match side {
    :before => Trail { pages: [Text(page)] + @trail.pages, links: [link] + @trail.links }
    :after => Trail { pages: @trail.pages + [Text(page)], links: @trail.links + [link] }
  }
}

fn Model.neighbors(self, side: Side) -> List<Text> {
  @offered()
    .filter(page => not @followers(@grown(side, page)).is_empty())
    .sorted_by(page => -@followers(@grown(side, page)).size)
}

fn Model.row(self, name: Str, visits: [ModelVisit], trail: Trail) -> Text {
  "{name}: {visits.size} visit{if visits.size == 1 { "" } else { "s" }}, {@buyers(visits, trail)} later bought"
}

fn Model.step_rows(self) -> List<Text> {
  List.filled_by(@trail.pages.size, step => {
    so_far = Trail { pages: @trail.pages[..step + 1], links: @trail.links[..step] }
    @row(@trail.pages[step], @followers(so_far), so_far)
  })
}

fn Model.neighbor_rows(self, side: Side) -> List<Text> {
  listed =
    @neighbors(side).map(page => @row(page, @followers(@grown(side, page)), @grown(side, page)))
  stuck = @followers(@trail).filter(visit => {
    @offered().all(name => @ends(visit, @grown(side, name)).is_empty())
  })

  if stuck.is_empty() { return listed }
  listed
    + [@row(if side == :before { "Visit began here" } else { "Visit ended here" }, stuck, @trail)]
}

// The visits that bought later, only before, not at all, and of those, on a later visit.
fn Model.outcomes(self) -> List<Int> {
  var counts: List<Int> = [0, 0, 0, 0]
  visits = @visits()
  for at, visit in visits {
    if @ends(visit, @trail).is_empty() { continue }
    if @credited(visit, @trail) > 0 {
      counts[0] += 1
    } else if @purchases(visit.pages) > 0 {
      counts[1] += 1
    } else {
      counts[2] += 1
      counts[3] += Int(
        visits[at + 1..].any(it => it.visitor == visit.visitor and @purchases(it.pages) > 0)
      )
    }
  }

  counts
}

// Whether shuffling the views that have the same time as the trail's end could change its credit.
fn Model.hangs_on_order(self, visit: ModelVisit) -> Bool {
  end = @ends(visit, @trail)[0]
  orders = @orders(visit)
  not orders.any(at => at >= end and visit.names[at] == visit.names[end])
    and orders.map(at => visit.quarter_hours[at]).max() == visit.quarter_hours[end]
}

table link_label(side: Side, link: Link) -> Str {
  :before | :direct => "Right before"
  :before | :loose  => "Any time before"
  :after  | :direct => "Right after"
  :after  | :loose  => "Any time after"
}

// Takes the action in both the page and the model, unless the page has no control for it now.
fn act(tab: BrowserTab, edit model: Model, action: Action) {
  match action {
    :grow(side, pick) => {
      pages = model.neighbors(side)
      if pages.is_empty() { return }
      add(tab, if side == :before { "before" } else { "after" }, pages[pick % pages.size])
      model.trail = model.grown(side, pages[pick % pages.size])
    }
    :set_link(side, link) => {
      tab.click(link_label(side, link))
      model.links[Int(side)] = link
    }
    :remove(pick) => if model.trail.pages.size > 1 {
      step = pick % model.trail.pages.size
      tab.click("Remove step {step + 1}, {model.trail.pages[step]}")
      var pages = model.trail.pages, links = model.trail.links
      if 0 < step < links.size { links[step - 1] = :loose }
      links.remove(min(step, links.size - 1))
      pages.remove(step)
      model.trail = Trail { pages, links }
    }
    :switch(pick) => if model.trail.links.size > 0 {
      at = pick % model.trail.links.size
      is_direct = model.trail.links[at] == :direct
      tab.click("{if is_direct { "right" } else { "any time" }} after step {at + 1}")
      model.trail.links[at] = if is_direct { :loose } else { :direct }
    }
    :set_pause(pause) => {
      tab.type(css(".definitions select"), pause.label)
      model.pause = pause
    }
    :buy_at_first_page => if model.purchases(model.shop[..1]) == 0 {
      choose_purchase(tab, model.shop[0])
      model.purchase_entries.push(model.shop[0])
    }
    :buy_by_pattern(pick) => if not model.purchase_entries.has(patterns[pick]) {
      choose_purchase(tab, patterns[pick])
      model.purchase_entries.push(patterns[pick])
    }
    :toggle_group(pick) => toggle_group(tab, edit model, patterns[pick])
    :flip_merging => {
      tab.click(merge_switch)
      model.is_merging = not model.is_merging
    }
    :pin => {
      was_pinned = model.pins.has(model.trail)
      tab.click(if was_pinned { "Pinned" } else { "Pin" })
      model.pins = model.pins.filter(pin => pin != model.trail)
      if not was_pinned { model.pins.push(model.trail) }
    }
    :reload => {
      tab.reload()
      model.links = [:direct, :direct]
    }
  }
}

fn toggle_group(tab: BrowserTab, edit model: Model, pattern: Text) {
  if model.groups.has(pattern) {
    open_groups(tab)
    tab.click("Remove the group {pattern}")
    model.groups.retain(other => other != pattern)
  } else {
    add_group(tab, pattern)
    model.groups.push(pattern)
  }

  steps = model.trail.pages.map(step => if model.shop.has(step) { model.name(step) } else { step })
  model.trail = if steps.all(step => model.offered().has(step)) {
    Trail { pages: steps, links: model.trail.links }
  } else {
    Trail { pages: [model.name(model.shop[1])], links: [] }
  }
}

fn Model.group_row(self, name: Text) -> Text {
  pages = @shop.count(page => @name(page) == name)
  visits = @visits().count(visit => visit.names.has(name))
  "{name}: {pages.with_noun("page", "pages")}, {visits.with_noun("visit", "visits")}"
}

fn counts_in(tab: BrowserTab, within: Literal) -> List<Text> {
  rows(tab, within).map(row => Text(row.cut_text(" · ").0))
}

fn written(numbers: [Int]) -> List<Text> { numbers.map(number => "{number}") }

// The "/a +1" in "2 /a +1 (not credited)".
fn run_in(text: Str) -> Text {
  words = text.replace(" (not credited)", "").words().list().map(word => Text(word))
  words[words.size - 2..].join(" ")
}

fn compare(tab: BrowserTab, model: Model) {
  expect counts_in(tab, "step") == model.step_rows()
  expect counts_in(tab, "before") == model.neighbor_rows(:before)
  expect counts_in(tab, "after") == model.neighbor_rows(:after)

  (followers, outcomes) = (model.followers(model.trail), model.outcomes())
  expect headline_text(tab).cut(' ').0
    == if followers.is_empty() { "No" } else { "{followers.size}" }
  expect tab.texts(css(".outcomes dd")) == if followers.is_empty() { [] } else { written(outcomes) }
  expect tab.texts(css(".evidence [role=tab] .badge")) == written([followers.size] + outcomes[..3])

  in_doubt = followers.count(visit => model.hangs_on_order(visit))
  expect tab.texts(css(".finding .order b")).map(notice => Text(notice.words().list()[1]))
    == if in_doubt == 0 { [] } else { written([in_doubt]) }

  listed = followers[..min(followers.size, 10)]
  credited = listed.sum(visit => model.credited(visit, model.trail))
  expect tab.texts(css(".visitor")) == listed.map(visit => Text(visit.visitor.name))
  expect tab.count(css(".credited")) == credited
  expect tab.count(css(".too-early"))
    == listed.sum(visit => model.buying_views(visit, 0)) - credited

  // A longer visit may have some of its runs folded up.
  if listed.all(visit => model.views(visit).size <= 14) {
    expect tab.texts(css(".story li:has(.merged)")).map(text => run_in(text))
      == listed.flat_map(visit => {
        runs = model.views(visit).filter(events => events.size > 1)
        runs.map(events => "{visit.pages[events[0]]} +{events.size - 1}")
      })
  }

  expect tab.texts(css(".comparison .count"))
    == written(model.shown_pins().map(pin => model.followers(pin).size))
  expect tab.texts(css(".comparison .bought"))
    == written(model.shown_pins().map(pin => model.buyers(model.followers(pin), pin)))

  hidden = model.pins.count(pin => {
    not model.shown_pins().has(pin)
      and pin.pages.all(step => model.shop.has(step) or model.offered().has(step))
  })

  expect tab.texts(css(".hidden-pins")).map(notice => Text(notice.cut(' ').0))
    == if hidden == 0 { [] } else { written([hidden]) }
  expect group_rows(tab) == model.groups.map(name => model.group_row(name))
}

// These give every log all its shop's pages, and times that run forward, so it's never reversed.
fn opening(shop: [Text]) -> List<Seen> {
  List.filled_by(shop.size, at => {
    Seen { visitor: :cy, quarter_hour: [0, 2, 5, 6, 6][at], page: shop[at] }
  })
}

fn draw_event(edit rng: Rng, shop: [Text]) -> Seen {
  Seen {
    visitor: Visitor.all[rng.below(3)],
    quarter_hour: rng.below(quarter_hours_in_log),
    page: shop[rng.below(shop.size)],
  }
}

fn draw_action(edit rng: Rng, has_patterns: Bool) -> Action {
  (side, pick) = (Side.all[rng.below(2)], rng.below(60))
  match rng.below(if has_patterns { 23 } else { 16 }) {
    0..=4 => :grow(side, pick)
    5..=6 => :set_link(side, Link.all[pick % 2])
    7..=8 => :remove(pick)
    9..=10 => :switch(pick)
    11 => :set_pause(Pause.all[pick % 3])
    12 => :buy_at_first_page
    13..=14 => :pin
    15 => :reload
    16 => :buy_by_pattern(pick % 3)
    else => :toggle_group(pick % patterns.size)
  }
}

fn play(shop: List<Text>, seed: Size, may_merge: Bool = false) {
  var rng = random.new(seed)
  var model = Model {
    shop,
    log: opening(shop) + List.filled_by(seed * shop.size, _ => draw_event(edit rng, shop)),
    purchase_entries: [shop[2]],
    trail: Trail { pages: [shop[1]], links: [] },
  }

  lines = model.log.map(it => "{it.visitor.name},{1_796_083_200 + it.quarter_hour * 900},{it.page}")
  tab = open_tab("/")
  load_text(tab, lines.join("\n"))
  compare(tab, model)
  for _ in 0..20 {
    // The switch is on for most of the time.
    is_flip = may_merge and (rng.below(8) == 0) == model.is_merging
    act(
      tab,
      edit model,
      if is_flip { :flip_merging } else { draw_action(edit rng, shop == shop_to_group) },
    )
    compare(tab, model)
  }
}

// Opening a tab takes most of a second, so these play a few long sessions and not many short ones.
test "every count on the page agrees with a plain model" with test_tabs {
  set_time_limit(240s)
  play(plain_shop, each(0..16))
}

test "every count agrees with a plain model, with groups and purchase patterns" with test_tabs {
  set_time_limit(240s)
  play(shop_to_group, each(0..16))
}

test "every count agrees with a plain model while repeated views are merged" with test_tabs {
  set_time_limit(240s)
  play(shop_to_group, each(0..16), may_merge: true)
}
