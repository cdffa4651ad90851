// Finds the patterns that would gather the most pages. Trying each on every page would take hours
// for a large shop.
import text_search
import ./patterns { Pattern, is_starred, parts_of, read_pattern }

const most_suggestions = 5
const fewest_pages = 5

pub data Suggestion { key pattern: Text, pages: Int }

// Each is one of these distinct pages, with a part other than its first turned into "*".
pub fn suggest(pages: [Text]) -> List<Suggestion> {
  addresses = pages.filter(page => page.starts_with("/"))
  var found = with_one_star(addresses) + with_more_stars(addresses)
  found.sort_by(it => (-it.pages, text_search.fold(it.pattern), it.pattern))
  found.truncate(most_suggestions)
  found
}

// The pages that begin with `start`, which ends in a slash.
data Branch { start: Text, pages: List<Text> }

// Such a pattern matches just the pages that differ in that part alone. So this goes down the tree
// of addresses, and counts the pages of each branch by what comes after their next part.
fn with_one_star(addresses: [Text]) -> List<Suggestion> {
  var found = List<Suggestion>()
  var pending = branches_of(Branch { start: "/", pages: addresses })
  while pending.pop() is some(branch) {
    var endings = Map<Str, Int>()
    for page in branch.pages {
      rest = page[branch.start.size..]
      part = rest.cut('/').0
      if not part.is_empty() { endings.get_or_insert(rest[part.size..], 0) += 1 }
    }

    for ending, pages in endings {
      if pages < fewest_pages { continue }
      pattern = "{branch.start}*{ending}"
      if stars_in(pattern) == 1 { found.push(Suggestion { pattern, pages }) }
    }

    pending += branches_of(branch)
  }

  found
}

// The branches one part further down that have enough pages for a suggestion.
fn branches_of(branch: Branch) -> List<Branch> {
  var by_start = Map<Str, List<Text>>()
  for page in branch.pages {
    after = page[branch.start.size..].cut('/').1 else continue
    by_start.get_or_insert(page[..page.size - after.size], []).push(page)
  }

  var branches = List<Branch>()
  for start, pages in by_start {
    if pages.size >= fewest_pages { branches.push(Branch { start, pages }) }
  }

  branches
}

// These only come from a page with a starred part of its own, as where an export masks its ids. Of
// the patterns that have their stars in the same places, a page can match just one.
fn with_more_stars(addresses: [Text]) -> List<Suggestion> {
  by_stars = addresses
    .filter(page => page.has('*'))
    .flat_map(page => patterns_from(page))
    .filter(pattern => stars_in(pattern.text) > 1)
    .group_by(pattern => pattern.parts.map(part => if is_starred(part) { part } else { "" }))
  if by_stars.is_empty() { return [] }

  var found = List<Suggestion>()
  split = addresses.map(page => parts_of(page))
  for stars, alike in by_stars {
    by_text = Map.of(alike, pattern => (pattern.text, pattern))
    var counts = Map<Text, Int>()
    for parts in split {
      if parts.size < stars.size { continue }
      text = List
        .filled_by(stars.size, at => if stars[at] == "" { parts[at] } else { stars[at] })
        .join("/")
      if by_text.get(text)?.fits(parts) == true { counts.get_or_insert(text, 0) += 1 }
    }

    for pattern, pages in counts {
      if pages >= fewest_pages { found.push(Suggestion { pattern, pages }) }
    }
  }

  found
}

fn patterns_from(page: Str) -> List<Pattern> {
  parts = parts_of(page)
  var made = List<Pattern>()
  for at in 2..parts.size {
    text = (parts[..at] + [Text("*")] + parts[at + 1..]).join("/")
    made.push(read_pattern(text) catch _ { continue })
  }

  made
}

fn stars_in(text: Str) -> Int { parts_of(text).count(part => is_starred(part)) }
