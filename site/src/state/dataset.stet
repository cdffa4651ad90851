// The events that are being explored, and the visits that they make.
import crc
import json { Json }
import text_search
import ../input/sample
import ../rules/groups { Grouping, Groups, list_groups, regroup }
import ../rules/pages { Choice, Page, list_pages, purchase_pages_among }
import ../rules/suggestions { suggest }
import ../rules/tally { overall }
import ../rules/trail { Trail }
import ../rules/visits { Event, Visit, divide }

const first_seed = 1
const sample_visitors = 3000
const most_matches = 50

pub type Origin = sample(seed: Int) | own(name: Text)
pub Origin is Json

pub var origin = Origin.sample(first_seed)
pub var events = sample.generate(first_seed, sample_visitors)
pub var pause_minutes = 30
pub var is_merging = false
pub var groups = Groups()

// The purchase pages that were chosen by hand, which outlast any events that lack them.
pub var chosen_pages: Choice? = none

// If the choice is to have none, the checksum of the events that it was made for.
pub var cleared_for: u32? = none

pub live name: Text = if @origin is :own(own_name) { own_name } else { "Sample shop" }

// None of these depends on the groups.
live ungrouped_visits = divide(@events, 1m * @pause_minutes)
pub live real_pages = list_pages(@ungrouped_visits)
pub live purchase_pages = purchase_pages_among(@real_pages, @chosen_pages)
pub live baseline = overall(@ungrouped_visits, @purchase_pages)

// What the purchase field holds: the choice that's in force, or else the guess.
pub live purchase_entries = match @chosen_pages {
  some(choice) if choice.holds_for(@real_pages) => Choice {
    ..choice,
    pages: busiest_first(Set.of(choice.pages)),
  }
  else => Choice { pages: busiest_first(@purchase_pages) }
}

live has_groups = not @groups.patterns.is_empty()
pub live grouping = Grouping(@groups, @real_pages)

live grouped_visits = if @has_groups {
  regroup(@ungrouped_visits, @grouping)
} else {
  @ungrouped_visits
}

live merged_visits = @grouped_visits.map(visit => visit.merged())

// The visits that trails are counted in. They're borrowed, since a list would copy them all.
pub live visits: [Visit] = if @is_merging { @merged_visits } else { @grouped_visits }

// What's on offer as a step: the groups that have pages, and the pages that are in no group.
pub live offered = if @has_groups { list_pages(@grouped_visits) } else { @real_pages }
pub live offered_names = Set.of(@offered.map(step => step.name))
pub live listed_groups = list_groups(@grouping, @real_pages, @offered)

pub live suggested_groups =
  suggest(@offered.map(step => step.name).filter(step => not @groups.has(step)))

pub fn set_pause(minutes: Int) { @pause_minutes = minutes }
pub fn set_merging(is_on: Bool) { @is_merging = is_on }
pub fn set_groups(take changed: Groups) { @groups = changed }

pub fn choose_purchase_pages(take choice: Choice) {
  @cleared_for = if choice == Choice {} { checksum(@events) } else { none }
  @chosen_pages = choice
}

pub fn restore_choice(take choice: Choice?, events_checksum: u32?) {
  (@chosen_pages, @cleared_for) = (choice, events_checksum)
}

fn checksum(all: [Event]) -> u32 {
  var sum: u32 = 0
  for event in all {
    sum = crc.crc32(sum, "{event.visitor},{event.time.ms()},{event.page}\n")
  }

  sum
}

pub fn offers_every_step(trail: Trail) -> Bool { trail.pages.all(step => @offered_names.has(step)) }
pub fn is_real_page(name: Str) -> Bool { @real_pages.any(page => page.name == name) }

fn busiest_first(names: Set<Text>) -> List<Text> {
  @real_pages.map(page => page.name).filter(page => names.has(page))
}

// The busiest of the real pages that aren't purchases and whose names have this text, after any
// that has exactly that name.
pub fn search_unchosen(text: Str) -> List<Page> {
  (wanted, chosen) = (text.trim(), @purchase_pages)
  found = @real_pages.filter(page => text_search.contains(page.name, wanted))
  shortlist(found.filter(page => not chosen.has(page.name)), wanted)
}

// The busiest steps on offer whose names have this text, after any that has exactly that name. A
// group is also found by the names of its pages.
pub fn search_starts(text: Str) -> List<Page> {
  wanted = text.trim()
  holding = @listed_groups
    .filter(group => group.pages.any(page => text_search.contains(page.name, wanted)))
    .map(group => group.name)
  found = @offered.filter(step => holding.has(step.name) or text_search.contains(step.name, wanted))
  shortlist(
    found,
    if is_real_page(wanted) { @grouping.group_of(wanted) else wanted } else { wanted },
  )
}

fn shortlist(take found: List<Page>, first: Str) -> List<Page> {
  found.sort_by(page => page.name != first)
  found.truncate(most_matches)
  found
}

pub fn load(new_origin: Origin, take new_events: List<Event>) {
  (@origin, @events) = (new_origin, new_events)

  // Clearing the purchase pages says nothing about other events.
  if @chosen_pages == Choice {} and @cleared_for != checksum(@events) { restore_choice(none, none) }
}

pub fn load_sample(seed: Int) { load(:sample(seed), sample.generate(seed, sample_visitors)) }
