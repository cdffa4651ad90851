// The events that are being explored, and the visits that they make.
import json { Json }
import text_search
import ../input/sample
import ../rules/pages { Page, list_pages, purchase_pages_among }
import ../rules/tally { overall }
import ../rules/visits { Event, divide }

const first_seed = 1
const sample_visitors = 3000
const most_matches = 50

pub type Origin = sample(seed: Int) | own(name: Text)
pub Origin is Json

pub var origin = Origin.sample(first_seed)
pub var events = sample.generate(first_seed, sample_visitors)
pub var pause_minutes = 30

// The purchase pages that were chosen by hand, which outlast any events that lack them.
pub var chosen_pages: List<Text>? = none

pub live name: Text = if @origin is :own(own_name) { own_name } else { "Sample shop" }
pub live visits = divide(@events, 1m * @pause_minutes)
pub live pages = list_pages(@visits)
live page_names = Set.of(@pages.map(page => page.name))
pub live purchase_pages = purchase_pages_among(@pages, @chosen_pages)
pub live purchase_names = @pages.map(page => page.name).filter(page => @purchase_pages.has(page))
pub live baseline = overall(@visits, @purchase_pages)

pub fn set_pause(minutes: Int) { @pause_minutes = minutes }
pub fn choose_purchase_pages(take names: List<Text>?) { @chosen_pages = names }

pub fn has_pages(names: [Text]) -> Bool { names.all(wanted => @page_names.has(wanted)) }

// The busiest of the pages whose names have this text, after any that has exactly that name.
pub fn search_pages(text: Str) -> List<Page> {
  wanted = text.trim()
  var found = @pages.filter(page => text_search.contains(page.name, wanted))
  found.sort_by(page => page.name != wanted)
  found.truncate(most_matches)
  found
}

pub fn load(new_origin: Origin, take new_events: List<Event>) {
  (@origin, @events) = (new_origin, new_events)

  // Clearing the purchase pages says nothing about other events.
  if @chosen_pages is some([]) { @chosen_pages = none }
}

pub fn load_sample(seed: Int) { load(:sample(seed), sample.generate(seed, sample_visitors)) }
