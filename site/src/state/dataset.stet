// The events that are being explored, and the visits that they make.
import text_search
import ../input/sample
import ../rules/pages { Page, guess_purchase_pages, list_pages }
import ../rules/tally { overall }
import ../rules/visits { Event, divide }

const sample_visitors = 3000
const most_matches = 50

pub var name = "Sample shop"
pub var events = sample.generate(1, sample_visitors)
pub var pause_minutes = 30
pub var purchase_pages: Set<Text> = Set.of(["/order-confirmed"])

pub live visits = divide(@events, 1m * @pause_minutes)
pub live pages = list_pages(@visits)
live page_names = Set.of(@pages.map(page => page.name))
pub live baseline = overall(@visits, @purchase_pages)

pub fn set_pause(minutes: Int) { @pause_minutes = minutes }
pub fn set_purchase_pages(names: [Text]) { @purchase_pages = Set.of(names) }

pub fn has_pages(names: [Text]) -> Bool { names.all(wanted => @page_names.has(wanted)) }

// The busiest of the pages whose names have this text, after any that has exactly that name.
pub fn search_pages(text: Str) -> List<Page> {
  wanted = text.trim()
  var found = @pages.filter(page => text_search.contains(page.name, wanted))
  found.sort_by(page => page.name != wanted)
  found.truncate(most_matches)
  found
}

// The purchase pages stay as they are if the new events have them all too.
pub fn load(new_name: Str, take new_events: List<Event>) {
  (@name, @events) = (new_name, new_events)
  if @purchase_pages.is_empty() or not @purchase_pages.all(page => @page_names.has(page)) {
    @purchase_pages = guess_purchase_pages(@pages)
  }
}

pub fn load_new_sample() {
  load("Sample shop", sample.generate(Random.below(1_000_000), sample_visitors))
}
