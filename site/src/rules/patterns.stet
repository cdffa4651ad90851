// A pattern, such as "/products/*", stands for all the pages that it matches.

// `parts` is the text, split at its slashes. The first is the nothing before the opening slash.
pub type Pattern { pub readonly text: Text, pub readonly parts: List<Text> }
  claim @parts == parts_of(@text) and is_pattern(@text)

pub table Refusal | reason: Str {
  no_slash        | "A pattern begins with /, as in /products/*."
  no_star         | "A pattern needs * or ** as a part, as in /products/*."
  star_in_part    | "A star has to be a whole part between slashes, as in /products/*."
  rest_not_last   | "** can only be the last part, as in /products/**."
  already_a_group | "You already have that group."
}

pub fn parts_of(text: Str) -> List<Text> { text.split('/').list().map(part => Text(part)) }

pub fn is_starred(part: Str) -> Bool { part == "*" or part == "**" }

pub spec fn is_pattern(text: Str) -> Bool {
  parts = parts_of(text)
  text.starts_with("/")
    and (any part in parts { part == "*" or part == "**" })
    and every at, part in parts { part != "**" or at == parts.size - 1 }
}

pub fn read_pattern(text: Str) -> Pattern fails Refusal {
  claim succeeds == is_pattern(text)
  claim if succeeds { result.text == text }

  parts = parts_of(text)
  if not text.starts_with("/") { fail Refusal.no_slash }
  if parts[..parts.size - 1].has("**") { fail Refusal.rest_not_last }
  if not parts.any(part => is_starred(part)) {
    fail if text.has('*') { Refusal.star_in_part } else { Refusal.no_star }
  }

  Pattern { text, parts }
}

// This defines what a pattern matches. The rest of a page is only empty if it's one empty part.
pub spec fn is_match(pattern: Pattern, page: Str) -> Bool {
  (wanted, parts) = (parts_of(pattern.text), parts_of(page))
  (parts.size == wanted.size or (parts.size > wanted.size and wanted.last() == "**"))
    and every at, part in wanted {
      match part {
        "*" => parts[at] != ""
        "**" => parts[at] != "" or parts.size > at + 1
        else => parts[at] == part
      }
    }
}

pub fn Pattern.matches(self, page: Str) -> Bool {
  claim result == is_match(self, page)

  @fits(parts_of(page))
}

// The same for a page that's been split already, so that many patterns can be tried on it.
pub fn Pattern.fits(self, parts: [Text]) -> Bool {
  if parts.size < @parts.size { return false }
  for at, part in @parts {
    if part == "**" { return parts.size > @parts.size or not parts[at].is_empty() }
    if if part == "*" { parts[at].is_empty() } else { parts[at] != part } { return false }
  }

  parts.size == @parts.size
}

// So a page that's in no group never has a group's name.
pub proof fn a_pattern_matches_its_own_text(pattern: Pattern) {
  claim is_match(pattern, pattern.text)
}
