// The pages that the visits saw, and first guesses at which of them matter.
import ./visits { Visit }

pub data Page { key name: Text, visits: Int }

// The busiest page comes first, and a visit counts once for each page that it saw.
pub fn list_pages(visits: [Visit]) -> List<Page> {
  var counts = Map<Text, Int>()
  for visit in visits {
    for name in Set.of(visit.events.map(event => event.page)) { counts.get_or_insert(name, 0) += 1 }
  }

  var pages = List<Page>()
  for name, count in counts { pages.push(Page { name, visits: count }) }
  pages.sort_by(page => (-page.visits, page.name[..]))
  pages
}

// What a purchase page's name may contain, leaving out its punctuation. The surest come first.
const purchase_words: List<Text> = [
  "orderconfirm", "ordercomplete", "orderreceived", "ordersuccess", "checkoutsuccess",
  "checkoutcomplete", "purchase", "thankyou", "thanks", "confirmation", "receipt",
]

pub fn guess_purchase_pages(pages: [Page]) -> Set<Text> {
  if pages.any(page => page.name == "purchase") { return Set.of(["purchase"]) }
  for word in purchase_words {
    found = pages.filter(page => plain(page.name).contains(word))
    if not found.is_empty() { return Set.of(found.map(page => page.name)) }
  }

  Set()
}

// The page about shipping if there is one, and otherwise the busiest.
pub fn guess_start(pages: [Page]) -> Text? {
  shipping = pages.first_where(page => plain(page.name).contains("shipping"))
  (try (shipping else pages.first())).name
}

fn plain(name: Str) -> Text {
  name.lower_ascii().replace("-", "").replace("_", "").replace("/", "").replace(" ", "")
}
