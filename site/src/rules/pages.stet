// The pages that the visits saw, and first guesses at which of them matter.
import unicode
import ./patterns { Pattern, is_match }
import ./purchases { purchase_page }
import ./visits { Visit }

pub data Page { key name: Text, visits: Int }

spec fn sees(visit: Visit, name: Text) -> Bool { visit.names.has(name) }

spec fn lists(pages: [Page], name: Text) -> Bool {
  any page in pages { page.name == name }
}

// The busiest page comes first, and a visit counts once for each page that it saw. If the visits
// have been grouped, each group is one page here.
pub fn list_pages(visits: [Visit]) -> List<Page> {
  claim every name: Text {
    lists(result, name) == any visit in visits { sees(visit, name) }
  }

  claim every page in result { page.visits == visits.count(visit => sees(visit, page.name)) }
  claim result.all_distinct(page => page.name)
  claim every i in 1..result.size { result[i - 1].visits >= result[i].visits }

  var counts = Map<Text, Int>()
  for done, visit in visits {
    invariant every name: Text {
      (counts.get(name) else 0) == visits[..done].count(earlier => sees(earlier, name))
    }

    invariant every _, count in counts { count > 0 }

    count_each_page(edit counts, visit)
  }

  var pages = List<Page>()
  for name, count in counts { pages.push(Page { name, visits: count }) }
  pages.sort_by(page => (-page.visits, page.name[..]))
  pages
}

fn count_each_page(edit counts: Map<Text, Int>, visit: Visit) {
  claim every name: Text {
    counts.get(name) == plus_one_if(sees(visit, name), (old counts).get(name))
  }

  seen = Set.of(visit.names)
  for name in seen {
    invariant every other: Text {
      counts.get(other)
        == plus_one_if(seen.has(other) and not _rest.has(other), (old counts).get(other))
    }

    counts.get_or_insert(name, 0) += 1
  }
}

spec fn plus_one_if(is_seen: Bool, count: Int?) -> Int? {
  if is_seen { (count else 0) + 1 } else { count }
}

// What a purchase page's name may contain, leaving out its punctuation. The surest come first.
const purchase_words: List<Text> = [
  "orderconfirm", "ordercomplete", "orderreceived", "ordersuccess", "checkoutsuccess",
  "checkoutcomplete", "purchase", "thankyou", "thanks", "confirmation", "receipt",
]

// What someone has put in the purchase field.
pub data Choice { pages: List<Text> = [], patterns: List<Pattern> = [] }

spec fn is_chosen(name: Text, choice: Choice) -> Bool {
  choice.pages.has(name) or any pattern in choice.patterns { is_match(pattern, name) }
}

// Whether the events have all its pages, and a match for each of its patterns.
pub fn Choice.holds_for(self, pages: [Page]) -> Bool {
  claim result
    == ((every name in @pages { lists(pages, name) }) and every pattern in @patterns {
      any page in pages { is_match(pattern, page.name) }
    })

  present = Set.of(pages.map(page => page.name))
  @pages.all(name => present.has(name))
    and @patterns.all(pattern => pages.any(page => pattern.matches(page.name)))
}

// The pattern replaces the listed pages that it matches.
pub fn Choice.add_pattern(edit self, pattern: Pattern) {
  claim @patterns == old @patterns + [pattern]
  claim every name: Text {
    @pages.has(name) == ((old @pages).has(name) and not is_match(pattern, name))
  }

  // No page stops being a purchase.
  claim every name: Text {
    is_chosen(name, self) == (is_chosen(name, old self) or is_match(pattern, name))
  }

  @pages.retain(name => not pattern.matches(name))
  @patterns.push(pattern)
}

// The purchase pages for events that have these real `pages`. They're those that were chosen by
// hand, if that choice holds, and are otherwise guessed from these events alone.
pub fn purchase_pages_among(pages: [Page], chosen: Choice?) -> Set<Text> {
  claim if chosen is some(choice) and choice.holds_for(pages) {
    every name: Text {
      result.has(name) == (lists(pages, name) and is_chosen(name, choice))
    }
  } else {
    result == guess_purchase_pages(pages)
  }

  // The page only shows the purchase pages that the events have, so no other may be left in force.
  claim every name in result { lists(pages, name) }

  if chosen is some(choice) and choice.holds_for(pages) {
    matched = pages.filter(page => choice.patterns.any(pattern => pattern.matches(page.name)))
    return Set.of(choice.pages + matched.map(page => page.name))
  }

  guess_purchase_pages(pages)
}

fn guess_purchase_pages(pages: [Page]) -> Set<Text> {
  claim every name in result { lists(pages, name) }

  if pages.any(page => page.name == purchase_page) { return Set.of([purchase_page]) }
  for word in purchase_words {
    found = pages.filter(page => has_purchase_word(page.name, word))
    if not found.is_empty() { return Set.of(found.map(page => page.name)) }
  }

  Set()
}

// "Thanks" only counts where no letter follows it, so as to leave out "/thanksgiving-sale".
fn has_purchase_word(name: Str, word: Str) -> Bool {
  if word != "thanks" { return without_case_or_punctuation(name).contains(word) }
  lower = name.lower_ascii()
  var rest: Str = lower
  while rest.cut_text(word).1 is some(after) {
    var following = after
    if not (following.next_char() is some(next) and unicode.is_letter(next)) { return true }
    rest = after
  }

  false
}

// The page about shipping if there is one, and otherwise the busiest.
pub fn guess_start(pages: [Page]) -> Text? {
  shipping = pages.first_where(page => without_case_or_punctuation(page.name).contains("shipping"))
  (try (shipping else pages.first())).name
}

fn without_case_or_punctuation(name: Str) -> Text {
  name.lower_ascii().replace("-", "").replace("_", "").replace("/", "").replace(" ", "")
}
