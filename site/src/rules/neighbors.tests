import ./helpers { model_ends, trail_of, visit_of }

// Each line is a page, its visits and its purchases. The last is for the dead end.
fn listed(visits: [Str], trail: Str, side: Side, link: Link) -> List<Text> {
  tip = Tip { trail: trail_of(trail), side, link }
  found = branches(visits.map(pages => visit_of(pages)), tip, Set.of(["paid"]))
  found.neighbors.map(neighbor => "{neighbor.page} {neighbor.tally.visits} {neighbor.tally.bought}")
    + ["none {found.dead_end.visits} {found.dead_end.bought}"]
}

test "a neighbor counts only the visits that followed the whole trail to it" {
  visits = ["a b c paid", "x b c", "x b d", "a b d", "a b d", "a b"]
  expect listed(visits, "a → b", :after, :direct) == ["d 2 0", "c 1 1", "none 1 0"]
}

test "a loose link reaches past other pages, in both directions" {
  visits = ["a b c paid", "b c"]
  expect listed(visits, "b", :after, :loose) == ["c 2 1", "paid 1 1", "none 0 0"]
  expect listed(visits, "c", :before, :loose) == ["b 2 1", "a 1 1", "none 0 0"]
  expect listed(visits, "b", :before, :direct) == ["a 1 1", "none 1 0"]
}

test "a visit that follows the trail twice counts once for each way that it went" {
  visits = ["a b a b paid a c"]
  expect listed(visits, "a", :after, :direct) == ["b 1 1", "c 1 0", "none 0 0"]
}

test "growing backward can move the trail's end past a purchase" {
  expect listed(["a paid x a"], "a", :before, :direct) == ["x 1 0", "none 0 0"]
}

fn model_tally(visits: [List<Text>], trail: Trail) -> Tally {
  Tally {
    visits: visits.count(pages => not model_ends(pages, trail).is_empty()),
    bought: visits.count(pages => model_ends(pages, trail).any(end => {
      pages[end..].has("purchase") or (pages[end..].has("paid") and not pages[..end].has("paid"))
    })),
  }
}

type Page = a | b | paid | purchase
type Pages = List<Page> where 1 <= it.size <= 9
type Steps = List<(Link, Page)> where it.size <= 3

test "the branches agree with a plain model" (
  drawn: List<Pages>,
  first: Page,
  steps: Steps,
  side: Side,
  link: Link,
) {
  var trail = Trail(first.name)
  for (step_link, page) in steps { trail = trail.extended(:after, step_link, page.name) }
  tip = Tip { trail, side, link }
  visits = drawn.map(pages => pages.map(page => Text(page.name)))
  purchase_pages: Set<Text> = Set.of(["paid", "purchase"])
  found = branches(visits.map(pages => visit_of(pages.join(" "))), tip, purchase_pages)

  all = Page.all.map(page => Neighbor {
    page: page.name,
    tally: model_tally(visits, tip.grown(page.name)),
  })

  expect found.neighbors == all.filter(it => it.tally.visits > 0).sorted_by(it => -it.tally.visits)

  stuck =
    visits.filter(pages => Page.all.all(page => model_ends(pages, tip.grown(page.name)).is_empty()))
  expect found.dead_end == model_tally(stuck, trail)
}

test "a crawler's visit doesn't freeze the page" {
  pages = List.filled_by(100_000, at => if at == 50_000 { "shipping" } else { "product/{at}" })
  expect listed([pages.join(" ")], "shipping", :after, :direct) == ["product/50001 1 0", "none 0 0"]
}

// Work that grew with the square of a visit's length would exceed stet's limit on a test's steps.
test "a very long visit is quick to count, whatever its pages and the trail" {
  (side, link) = (each(Side.before, Side.after), each(Link.direct, Link.loose))
  trail = each("a", "hub … a", "a … hub")

  // The pages are all different, or every second one is the hub, or they all are.
  hub_every = each(100_000, 2, 1)
  half =
    List.filled_by(50_000, at => if at % hub_every == 0 { "hub" } else { "page/{at}" }).join(" ")
  found = listed(["start {half} a {half.replace("page", "other")} paid"], trail, side, link)
  expect found.size > 1 and found.last() == "none 0 0"
  expect found[..found.size - 1].all(line => line.ends_with(" 1 1"))
}
