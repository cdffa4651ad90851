// The purchase pages that someone chooses by hand, and when they're used in place of the guess.
import ./pages { Page, guess_purchase_pages, lists }
import ./patterns { Pattern, is_match, parts_of }

// What someone has put in the purchase field.
pub data Choice { pages: List<Text> = [], patterns: List<Pattern> = [] }

// One part of a choice. A real page's name may look like a pattern, so this says which it is.
pub type Entry = page(Text) | pattern(Pattern)

spec fn is_chosen(name: Text, choice: Choice) -> Bool {
  choice.pages.has(name) or any pattern in choice.patterns { is_match(pattern, name) }
}

// Whether the events have all its pages, and a match for each of its patterns.
pub fn Choice.holds_for(self, pages: [Page]) -> Bool {
  claim result
    == ((every name in @pages { lists(pages, name) }) and every pattern in @patterns {
      any page in pages { is_match(pattern, page.name) }
    })

  present = Set.of(pages.map(page => page.name))
  @pages.all(name => present.has(name))
    and @patterns.all(pattern => pages.any(page => pattern.matches(page.name)))
}

pub fn Choice.add(edit self, entry: Entry) {
  match entry {
    :page(name) => @pages.push(name)
    :pattern(pattern) => @add_pattern(pattern)
  }
}

pub fn Choice.remove(edit self, entry: Entry) {
  match entry {
    :page(name) => @pages.retain(other => other != name)
    :pattern(pattern) => @patterns.retain(other => other != pattern)
  }
}

// The pattern replaces the listed pages that it matches.
fn Choice.add_pattern(edit self, pattern: Pattern) {
  claim @patterns == old @patterns + [pattern]
  claim every name: Text {
    @pages.has(name) == ((old @pages).has(name) and not is_match(pattern, name))
  }

  // No page stops being a purchase.
  claim every name: Text {
    is_chosen(name, self) == (is_chosen(name, old self) or is_match(pattern, name))
  }

  @pages.retain(name => not pattern.matches(name))
  @patterns.push(pattern)
}

// The purchase pages for events that have these real `pages`. They're those that were chosen by
// hand, if that choice holds, and are otherwise guessed from these events alone.
pub fn purchase_pages_among(pages: [Page], chosen: Choice?) -> Set<Text> {
  claim if chosen is some(choice) and choice.holds_for(pages) {
    every name: Text {
      result.has(name) == (lists(pages, name) and is_chosen(name, choice))
    }
  } else {
    result == guess_purchase_pages(pages)
  }

  // The page only shows the purchase pages that the events have, so no other may be left in force.
  claim every name in result { lists(pages, name) }

  if chosen is some(choice) and choice.holds_for(pages) {
    matched = pages.filter(page => choice.patterns.any(pattern => pattern.matches(page.name)))
    return Set.of(choice.pages + matched.map(page => page.name))
  }

  guess_purchase_pages(pages)
}

// How many of the pages each pattern matches. A page is split once, however many patterns there
// are.
pub fn count_matches(patterns: [Pattern], pages: [Page]) -> List<Int> {
  var counts = List.filled(patterns.size, 0)
  if patterns.is_empty() { return counts }
  for page in pages {
    parts = parts_of(page.name)
    for at, pattern in patterns { counts[at] += Int(pattern.fits(parts)) }
  }

  counts
}
