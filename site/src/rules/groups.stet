// A group stands in a trail for all its pages, and is named by its pattern.
import ./group_promises { a_name_means_one_thing }
import ./pages { Page }
import ./patterns { Pattern, Refusal, is_match, parts_of, read_pattern }
import ./trail { Trail }
import ./visits { Visit, is_unmerged }

// The groups, in order.
pub type Groups { pub readonly patterns: List<Pattern> }
  claim @patterns.all_distinct(pattern => pattern.text)

pub fn Groups.new() -> Groups { Groups { patterns: [] } }

pub fn Groups.names(self) -> List<Text> { @patterns.map(pattern => pattern.text) }

pub fn Groups.has(self, name: Str) -> Bool { @patterns.any(pattern => pattern.text == name) }

pub fn Groups.add(edit self, text: Str) fails Refusal {
  claim succeeds == (patterns.is_pattern(text) and not (old self).has(text))
  claim if fails { self == old self } else { @names() == old @names() + [Text(text)] }

  pattern = read_pattern(text)
  if @has(text) { fail Refusal.already_a_group }
  @patterns.push(pattern)
}

pub fn Groups.remove(edit self, name: Str) {
  claim @patterns == (old @patterns).filter(pattern => pattern.text != name)

  @patterns.retain(pattern => pattern.text != name)
}

// `to` is the number of other groups that then come first.
pub fn Groups.move(edit self, from: Size, to: Size) {
  require from < @patterns.size, to < @patterns.size
  claim @patterns[to] == old @patterns[from]
  claim @patterns[..to] + @patterns[to + 1..] == old @patterns[..from] + old @patterns[from + 1..]

  moved = @patterns.remove(from)
  @patterns.insert(to, moved)
}

pub spec fn is_grouped(page: Text, groups: Groups) -> Bool {
  any pattern in groups.patterns { is_match(pattern, page) }
}

// This defines what a view of a page counts as: its first matching group, or else the page itself.
pub spec fn name_of(page: Text, groups: Groups) -> Text {
  groups.patterns.first_where(pattern => is_match(pattern, page))?.text else page
}

// The groups, with the one that each of some pages belongs to, so that a page is matched once
// however often it was viewed.
pub type Grouping { pub readonly groups: Groups, places: Map<Text, Size?> }
  claim every page, place in @places { place == first_match(page, @groups) }

pub fn Grouping.new(groups: Groups, pages: [Page]) -> Grouping {
  claim result.groups == groups

  if groups.patterns.is_empty() { return Grouping { groups, places: Map() } }
  Grouping { groups, places: Map.of(pages, page => (page.name, first_match(page.name, groups))) }
}

fn first_match(page: Str, groups: Groups) -> Size? {
  claim result == groups.patterns.find_where(pattern => is_match(pattern, page))

  if groups.patterns.is_empty() { return none }
  parts = parts_of(page)
  groups.patterns.find_where(pattern => pattern.fits(parts))
}

// The name of the group that this page is in.
pub fn Grouping.group_of(self, page: Str) -> Text? {
  claim (result is not none) == is_grouped(page, @groups)
  claim (result else page) == name_of(page, @groups)

  place = @places.get(page) else first_match(page, @groups)
  @groups.patterns[try place].text
}

// The visits have the same events as before, and each view counts under just its page's name.
pub spec fn is_regrouped(grouped: [Visit], visits: [Visit], groups: Groups) -> Bool {
  grouped.size == visits.size and every index, visit in grouped {
    visit.events == visits[index].events
      and is_unmerged(visit)
      and every event_at, event in visit.events {
        visit.names[event_at] == name_of(event.page, groups)
      }
  }
}

pub fn regroup(visits: [Visit], grouping: Grouping) -> List<Visit> {
  claim is_regrouped(result, visits, grouping.groups)

  visits.map(visit => {
    visit.with_names(visit.events.map(event => grouping.group_of(event.page) else event.page))
  })
}

// `pages` are the real ones.
pub data Group { key name: Text, pages: List<Page>, visits: Int }

// Lists every group, even one with no pages. `pages` are the real pages, whose order is kept, and
// `offered` are those of the grouped visits.
pub fn list_groups(grouping: Grouping, pages: [Page], offered: [Page]) -> List<Group> {
  claim result.map(group => group.name) == grouping.groups.names()
  claim every group in result {
    group.pages == pages.filter(page => name_of(page.name, grouping.groups) == group.name)
  }

  var members = Map<Text, List<Page>>()
  for done, page in pages {
    invariant every pattern in grouping.groups.patterns {
      (members.get(pattern.text) else [])
        == pages[..done].filter(earlier => name_of(earlier.name, grouping.groups) == pattern.text)
    }

    proof a_name_means_one_thing(page.name, page.name, grouping.groups)
    if grouping.group_of(page.name) is some(name) { members.get_or_insert(name, []).push(page) }
  }

  grouping.groups.names().map(name => Group {
    name,
    pages: members.get(name) else [],
    visits: offered.first_where(page => page.name == name)?.visits else 0,
  })
}

// What becomes of a trail when the groups change from `before`. It's none if a step's group is gone
// or has no pages. A group's name isn't a page, so one group never takes another's place.
pub fn carry_over(trail: Trail, before: Groups, grouping: Grouping, offered: Set<Text>) -> Trail? {
  spec after = grouping.groups
  claim (result is none) == any page in trail.pages {
    if before.has(page) {
      not after.has(page) or not offered.has(page)
    } else {
      is_grouped(page, after) and not offered.has(name_of(page, after))
    }
  }

  claim if result is some(carried) {
    carried.links == trail.links and every step, page in trail.pages {
      carried.pages[step] == if before.has(page) { page } else { name_of(page, after) }
    }
  }

  var pages = List<Text>()
  for page in trail.pages {
    group = if before.has(page) { some(page) } else { grouping.group_of(page) }
    if group is some(name) and not (grouping.groups.has(name) and offered.has(name)) { return none }
    pages.push(group else page)
  }

  Trail { pages, links: trail.links }
}
