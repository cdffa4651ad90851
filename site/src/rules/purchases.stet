// Finds the purchases in a visit. `purchase_pages` are real pages, such as an order's confirmation.
import ./visits { Visit }

// The page that stands for a row whose event is a purchase.
pub const purchase_page = "purchase"

// This defines a purchase. Page views can't tell a second look at a receipt from a second order, so
// only a visit's first view of each purchase page is one. A purchase event always is.
pub spec fn is_purchase(event_at: Int, visit: Visit, purchase_pages: Set<Text>) -> Bool {
  opaque

  page = visit.events[event_at].page
  purchase_pages.has(page)
    and (page == purchase_page
      or every earlier in 0..event_at { visit.events[earlier].page != page })
}

// Whether the visit saw a purchase page at any point.
pub spec fn buys(visit: Visit, purchase_pages: Set<Text>) -> Bool {
  any event in visit.events { purchase_pages.has(event.page) }
}

// For each of the visit's events, whether it's a purchase.
pub fn mark_purchases(visit: Visit, purchase_pages: Set<Text>) -> List<Bool> {
  claim result.size == visit.events.size
  claim every event_at, is_marked in result {
    is_marked == is_purchase(event_at, visit, purchase_pages)
  }

  var marks = List<Bool>(), first_seen = Map<Text, Size>()
  for event_at, event in visit.events {
    invariant every page in purchase_pages {
      first_seen.has(page) == any earlier in 0..event_at { visit.events[earlier].page == page }
    }

    // So the Map can't fill up, which lets other proofs rely on this call returning.
    invariant first_seen.size <= event_at

    is_first = purchase_pages.has(event.page) and not first_seen.has(event.page)
    if is_first { first_seen[event.page] = event_at }
    marks.push(is_first or (event.page == purchase_page and purchase_pages.has(event.page)))
  }

  marks
}

pub fn last_purchase(visit: Visit, purchase_pages: Set<Text>) -> Size? {
  // Any visit that saw a purchase page has a purchase.
  claim (result is not none) == buys(visit, purchase_pages)
  claim if result is some(last_event) {
    last_event < visit.events.size and is_purchase(last_event, visit, purchase_pages)
  }

  claim every event_at in 0..visit.events.size {
    if is_purchase(event_at, visit, purchase_pages) {
      result is some(last_event) and event_at <= last_event
    }
  }

  // Most visits have none, and need no marks.
  if not visit.events.any(event => purchase_pages.has(event.page)) { return none }
  mark_purchases(visit, purchase_pages).find_last_where(it => it)
}
