// The pages that the visits saw, and first guesses at which of them matter.
import unicode
import ./purchases { purchase_page }
import ./visits { Visit }

pub data Page { key name: Text, visits: Int }

spec fn sees(visit: Visit, name: Text) -> Bool { visit.names.has(name) }

pub spec fn lists(pages: [Page], name: Text) -> Bool {
  any page in pages { page.name == name }
}

// The busiest page comes first, and a visit counts once for each page that it saw. If the visits
// have been grouped, each group is one page here.
pub fn list_pages(visits: [Visit]) -> List<Page> {
  claim every name: Text {
    lists(result, name) == any visit in visits { sees(visit, name) }
  }

  claim every page in result { page.visits == visits.count(visit => sees(visit, page.name)) }
  claim result.all_distinct(page => page.name)
  claim every i in 1..result.size { result[i - 1].visits >= result[i].visits }

  var counts = Map<Text, Int>()
  for done, visit in visits {
    invariant every name: Text {
      (counts.get(name) else 0) == visits[..done].count(earlier => sees(earlier, name))
    }

    invariant every _, count in counts { count > 0 }

    count_each_page(edit counts, visit)
  }

  var pages = List<Page>()
  for name, count in counts { pages.push(Page { name, visits: count }) }
  pages.sort_by(page => (-page.visits, page.name[..]))
  pages
}

fn count_each_page(edit counts: Map<Text, Int>, visit: Visit) {
  claim every name: Text {
    counts.get(name) == plus_one_if(sees(visit, name), (old counts).get(name))
  }

  seen = Set.of(visit.names)
  for name in seen {
    invariant every other: Text {
      counts.get(other)
        == plus_one_if(seen.has(other) and not _rest.has(other), (old counts).get(other))
    }

    counts.get_or_insert(name, 0) += 1
  }
}

spec fn plus_one_if(is_seen: Bool, count: Int?) -> Int? {
  if is_seen { (count else 0) + 1 } else { count }
}

// What a purchase page's name may contain, leaving out its punctuation. The surest come first.
const purchase_words: List<Text> = [
  "orderconfirm", "ordercomplete", "orderreceived", "ordersuccess", "checkoutsuccess",
  "checkoutcomplete", "purchase", "thankyou", "thanks", "confirmation", "receipt",
]

pub fn guess_purchase_pages(pages: [Page]) -> Set<Text> {
  claim every name in result { lists(pages, name) }

  if pages.any(page => page.name == purchase_page) { return Set.of([purchase_page]) }
  for word in purchase_words {
    found = pages.filter(page => has_purchase_word(page.name, word))
    if not found.is_empty() { return Set.of(found.map(page => page.name)) }
  }

  Set()
}

// "Thanks" only counts where no letter follows it, so as to leave out "/thanksgiving-sale".
fn has_purchase_word(name: Str, word: Str) -> Bool {
  if word != "thanks" { return without_case_or_punctuation(name).contains(word) }
  lower = name.lower_ascii()
  var rest: Str = lower
  while rest.cut_text(word).1 is some(after) {
    var following = after
    if not (following.next_char() is some(next) and unicode.is_letter(next)) { return true }
    rest = after
  }

  false
}

// The page about shipping if there is one, and otherwise the busiest.
pub fn guess_start(pages: [Page]) -> Text? {
  shipping = pages.first_where(page => without_case_or_punctuation(page.name).contains("shipping"))
  (try (shipping else pages.first())).name
}

fn without_case_or_punctuation(name: Str) -> Text {
  name.lower_ascii().replace("-", "").replace("_", "").replace("/", "").replace(" ", "")
}
