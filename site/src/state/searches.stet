// What the page's search fields offer for the text that's been typed in them.
import text_search
import ../rules/choice { count_matches }
import ../rules/pages { Page }
import ../rules/patterns { Pattern, read_pattern }
import ./dataset
import ./purchase_pages

const most_matches = 50

// The busiest steps on offer whose names have this text, after any that has exactly that name. A
// group is also found by the names of its pages.
pub fn starts(text: Str) -> List<Page> {
  wanted = text.trim()
  holding = dataset.listed_groups
    .filter(group => group.pages.any(page => text_search.contains(page.name, wanted)))
    .map(group => group.name)
  found = dataset.offered.filter(
    step => holding.has(step.name) or text_search.contains(step.name, wanted)
  )
  group = if dataset.is_real_page(wanted) { dataset.grouping.group_of(wanted) } else { none }
  shortlist(found, group else wanted)
}

// The busiest of the real pages that aren't purchases and whose names have this text, after any
// that has exactly that name.
pub fn unchosen_pages(text: Str) -> List<Page> {
  (wanted, chosen) = (text.trim(), purchase_pages.in_force)
  found = dataset.real_pages.filter(page => text_search.contains(page.name, wanted))
  shortlist(found.filter(page => not chosen.has(page.name)), wanted)
}

fn shortlist(take found: List<Page>, first: Str) -> List<Page> {
  found.sort_by(page => page.name != first)
  found.truncate(most_matches)
  found
}

pub data FoundPattern { pattern: Pattern, pages: Int }

// The pattern that's been typed, and those of the groups whose names have this text. One with no
// match would undo the whole choice of purchase pages, so it's left out.
pub fn purchase_patterns(text: Str) -> List<FoundPattern> {
  wanted = text.trim()
  if wanted.is_empty() { return [] }
  typed: List<Pattern> = [read_pattern(wanted)] catch _ { [] }
  patterns = typed + dataset.groups.patterns.filter(
    pattern => pattern.text != wanted and text_search.contains(pattern.text, wanted)
  )
  counts = count_matches(patterns, dataset.real_pages)
  List
    .filled_by(patterns.size, at => FoundPattern { pattern: patterns[at], pages: counts[at] })
    .filter(found => found.pages > 0)
}
