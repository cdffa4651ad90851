// Pastes generated events, uses the page in generated ways, and compares its counts with a plain
// model of README.md. The proofs stop at the rules, so this checks what's passed to them and what's
// drawn from their answers.
import random { Rng }
import test_tabs { BrowserTab, css, open_tab }
import ./rules/helpers as rule_helpers { model_ends }
import ./rules/trail { Link, Side, Trail }
import ./views/helpers { add, load_text, rows }

// With so few visitors, times and pages, there are many ties, repeats and pauses at the limit.
const quarter_hours_in_log = 12
type Visitor = ann | bo | cy
type Place = cart | shipping | thanks
data Seen { visitor: Visitor, quarter_hour: Int, place: Place }

table Pause | label: Str   | quarter_hours: Int {
  short     | "15 minutes" | 1
  usual     | "30 minutes" | 2
  long      | "1 hour"     | 4
}

// A number picks among the neighbors, steps or links that there are.
type Action =
  | grow(Side, Int)
  | set_link(Side, Link)
  | remove(Int)
  | switch(Int)
  | set_pause(Pause)
  | buy_at_cart
  | pin
  | reload

data ModelVisit { visitor: Visitor, pages: List<Text>, quarter_hours: List<Int> }

data Model {
  log: List<Seen>,
  pause: Pause = :usual,
  purchase_pages: List<Text> = ["thanks"],
  trail: Trail = Trail { pages: ["shipping"], links: [] },
  links: List<Link> = [:direct, :direct],  // One for each side.
  pins: List<Trail> = [],
}

fn Model.visits(self) -> List<ModelVisit> {
  var visits = List<ModelVisit>()
  for visitor in Visitor.all {
    var latest = -99
    for quarter_hour in 0..quarter_hours_in_log {
      for seen in @log.filter(it => it.visitor == visitor and it.quarter_hour == quarter_hour) {
        is_repeat = quarter_hour == latest and visits.last()?.pages.last() == seen.place.name
        if is_repeat { continue }
        if quarter_hour - latest > @pause.quarter_hours {
          visits.push(ModelVisit { visitor, pages: [], quarter_hours: [] })
        }

        visits[visits.size - 1].pages.push(seen.place.name)
        visits[visits.size - 1].quarter_hours.push(quarter_hour)
        latest = quarter_hour
      }
    }
  }

  visits
}

fn Model.followers(self, trail: Trail) -> List<ModelVisit> {
  @visits().filter(visit => not model_ends(visit.pages, trail).is_empty())
}

fn Model.purchases(self, pages: [Text]) -> Int { pages.count(page => @purchase_pages.has(page)) }

fn Model.credited(self, visit: ModelVisit, trail: Trail) -> Int {
  @purchases(visit.pages[model_ends(visit.pages, trail)[0]..])
}

fn Model.buyers(self, visits: [ModelVisit], trail: Trail) -> Int {
  visits.count(visit => @credited(visit, trail) > 0)
}

fn Model.grown(self, side: Side, page: Str) -> Trail {
  link = @links[Int(side)]
  match side {
    :before => Trail { pages: [Text(page)] + @trail.pages, links: [link] + @trail.links }
    :after => Trail { pages: @trail.pages + [Text(page)], links: @trail.links + [link] }
  }
}

fn Model.neighbors(self, side: Side) -> List<Text> {
  Place.all
    .map(place => Text(place.name))
    .filter(page => not @followers(@grown(side, page)).is_empty())
    .sorted_by(page => -@followers(@grown(side, page)).size)
}

fn Model.row(self, name: Str, visits: [ModelVisit], trail: Trail) -> Text {
  "{name}: {visits.size} visit{if visits.size == 1 { "" } else { "s" }}, {@buyers(visits, trail)} later bought"
}

fn Model.step_rows(self) -> List<Text> {
  List.filled_by(@trail.pages.size, step => {
    so_far = Trail { pages: @trail.pages[..step + 1], links: @trail.links[..step] }
    @row(@trail.pages[step], @followers(so_far), so_far)
  })
}

fn Model.neighbor_rows(self, side: Side) -> List<Text> {
  listed =
    @neighbors(side).map(page => @row(page, @followers(@grown(side, page)), @grown(side, page)))
  stuck = @followers(@trail).filter(visit => {
    Place.all.all(place => model_ends(visit.pages, @grown(side, place.name)).is_empty())
  })

  if stuck.is_empty() { return listed }
  listed
    + [@row(if side == :before { "Visit began here" } else { "Visit ended here" }, stuck, @trail)]
}

// The visits that bought later, only before, not at all, and of those, on a later visit.
fn Model.outcomes(self) -> List<Int> {
  var counts: List<Int> = [0, 0, 0, 0]
  visits = @visits()
  for at, visit in visits {
    if model_ends(visit.pages, @trail).is_empty() { continue }
    if @credited(visit, @trail) > 0 {
      counts[0] += 1
    } else if @purchases(visit.pages) > 0 {
      counts[1] += 1
    } else {
      counts[2] += 1
      counts[3] += Int(
        visits[at + 1..].any(it => it.visitor == visit.visitor and @purchases(it.pages) > 0)
      )
    }
  }

  counts
}

// Whether shuffling the views that have the same time as the trail's end could change its credit.
fn Model.hangs_on_order(self, visit: ModelVisit) -> Bool {
  end = model_ends(visit.pages, @trail)[0]
  time = visit.quarter_hours[end]
  from_then = visit.pages[visit.quarter_hours.count(other => other < time)..]
  after_then = visit.pages[visit.quarter_hours.count(other => other <= time)..]
  @purchases([visit.pages[end]]) == 0 and @purchases(from_then) > 0 and @purchases(after_then) == 0
}

table link_label(side: Side, link: Link) -> Str {
  :before | :direct => "Right before"
  :before | :loose  => "Any time before"
  :after  | :direct => "Right after"
  :after  | :loose  => "Any time after"
}

// Takes the action in both the page and the model, unless the page has no control for it now.
fn act(tab: BrowserTab, edit model: Model, action: Action) {
  match action {
    :grow(side, pick) => {
      pages = model.neighbors(side)
      if pages.is_empty() { return }
      add(tab, if side == :before { "before" } else { "after" }, pages[pick % pages.size])
      model.trail = model.grown(side, pages[pick % pages.size])
    }
    :set_link(side, link) => {
      tab.click(link_label(side, link))
      model.links[Int(side)] = link
    }
    :remove(pick) => if model.trail.pages.size > 1 {
      step = pick % model.trail.pages.size
      tab.click("Remove step {step + 1}, {model.trail.pages[step]}")
      var pages = model.trail.pages, links = model.trail.links
      if 0 < step < links.size { links[step - 1] = :loose }
      links.remove(min(step, links.size - 1))
      pages.remove(step)
      model.trail = Trail { pages, links }
    }
    :switch(pick) => if model.trail.links.size > 0 {
      at = pick % model.trail.links.size
      is_direct = model.trail.links[at] == :direct
      tab.click("{if is_direct { "right" } else { "any time" }} after step {at + 1}")
      model.trail.links[at] = if is_direct { :loose } else { :direct }
    }
    :set_pause(pause) => {
      tab.type(css(".definitions select"), pause.label)
      model.pause = pause
    }
    :buy_at_cart => if not model.purchase_pages.has("cart") {
      tab.type("A purchase is a view of", "cart")
      tab.click(css("[role=option]", text: "cart"))
      model.purchase_pages.push("cart")
    }
    :pin => {
      was_pinned = model.pins.has(model.trail)
      tab.click(if was_pinned { "Pinned" } else { "Pin" })
      model.pins = model.pins.filter(pin => pin != model.trail)
      if not was_pinned { model.pins.push(model.trail) }
    }
    :reload => {
      tab.reload()
      model.links = [:direct, :direct]
    }
  }
}

fn counts_in(tab: BrowserTab, within: Literal) -> List<Text> {
  rows(tab, within).map(row => Text(row.cut_text(" · ").0))
}

fn written(numbers: [Int]) -> List<Text> { numbers.map(number => "{number}") }

fn compare(tab: BrowserTab, model: Model) {
  expect counts_in(tab, "step") == model.step_rows()
  expect counts_in(tab, "before") == model.neighbor_rows(:before)
  expect counts_in(tab, "after") == model.neighbor_rows(:after)

  (followers, outcomes) = (model.followers(model.trail), model.outcomes())
  expect tab.texts(css(".finding h2"))[0].cut(' ').0
    == if followers.is_empty() { "No" } else { "{followers.size}" }
  expect tab.texts(css(".outcomes dd")) == if followers.is_empty() { [] } else { written(outcomes) }
  expect tab.texts(css(".evidence [role=tab] .badge")) == written([followers.size] + outcomes[..3])

  in_doubt = followers.count(visit => model.hangs_on_order(visit))
  expect tab.texts(css(".finding .order b")).map(notice => Text(notice.words().list()[1]))
    == if in_doubt == 0 { [] } else { written([in_doubt]) }

  listed = followers[..min(followers.size, 10)]
  credited = listed.sum(visit => model.credited(visit, model.trail))
  expect tab.texts(css(".visitor")) == listed.map(visit => Text(visit.visitor.name))
  expect tab.count(css(".credited")) == credited
  expect tab.count(css(".too-early"))
    == listed.sum(visit => model.purchases(visit.pages)) - credited

  expect tab.texts(css(".comparison .count"))
    == written(model.pins.map(pin => model.followers(pin).size))
  expect tab.texts(css(".comparison .bought"))
    == written(model.pins.map(pin => model.buyers(model.followers(pin), pin)))
}

// These give every log all three pages, and times that run forward, so it's never reversed.
const opening: List<Seen> = [
  Seen { visitor: :cy, quarter_hour: 0, place: :cart },
  Seen { visitor: :cy, quarter_hour: 2, place: :shipping },
  Seen { visitor: :cy, quarter_hour: 5, place: :thanks },
]

fn draw_event(edit rng: Rng) -> Seen {
  Seen {
    visitor: Visitor.all[rng.below(3)],
    quarter_hour: rng.below(quarter_hours_in_log),
    place: Place.all[rng.below(3)],
  }
}

fn draw_action(edit rng: Rng) -> Action {
  (side, pick) = (Side.all[rng.below(2)], rng.below(60))
  match rng.below(16) {
    0..=4 => :grow(side, pick)
    5..=6 => :set_link(side, Link.all[pick % 2])
    7..=8 => :remove(pick)
    9..=10 => :switch(pick)
    11 => :set_pause(Pause.all[pick % 3])
    12 => :buy_at_cart
    13..=14 => :pin
    else => :reload
  }
}

// Opening a tab takes most of a second, so this plays a few long sessions and not many short ones.
test "every count on the page agrees with a plain model" with test_tabs {
  set_time_limit(240s)
  seed = each(0..16)
  var rng = random.new(seed)
  var model = Model { log: opening + List.filled_by(seed * 3, _ => draw_event(edit rng)) }
  lines =
    model.log.map(it => "{it.visitor.name},{1_796_083_200 + it.quarter_hour * 900},{it.place.name}")
  tab = open_tab("/")
  load_text(tab, lines.join("\n"))
  compare(tab, model)
  for _ in 0..20 {
    act(tab, edit model, draw_action(edit rng))
    compare(tab, model)
  }
}
