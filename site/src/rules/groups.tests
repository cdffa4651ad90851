import ./helpers { groups_of, trail_of, visit_of }
import ./pages { list_pages }
import ./tally { Tally, tally }

fn grouped(visits: [Visit], patterns: Str) -> List<Visit> {
  regroup(visits, Grouping(groups_of(patterns), list_pages(visits)))
}

test "a view counts under its first matching group, or else its own page" {
  visits = [visit_of("/a/1 /a/1/b /a /b/1 x")]
  expect grouped(visits, "/a/* /*/1 /a/**")[0].names == ["/a/*", "/a/**", "/a", "/*/1", "x"]
  expect grouped(visits, "/a/** /a/*")[0].names == ["/a/**", "/a/**", "/a", "/b/1", "x"]
  expect grouped(visits, "") == visits
}

expect Grouping(groups_of("/a/*"), []).group_of("/a/unseen") == "/a/*"

test "a group can hold both purchases and other views" {
  visits = grouped(["a /o/1 /o/paid", "a /o/2", "/o/paid a /o/3"].map(it => visit_of(it)), "/o/*")
  expect tally(visits, trail_of("a → /o/*"), Set.of(["/o/paid"])) == Tally { visits: 3, bought: 1 }
}

test "a group has its pages, busiest first, and counts a visit once" {
  visits = ["/p/a /p/b /p/b", "/p/b", "/p"].map(pages => visit_of(pages))
  grouping = Grouping(groups_of("/p/* /p/**"), list_pages(visits))
  expect list_groups(grouping, list_pages(visits), list_pages(regroup(visits, grouping))) == [
    Group {
      name: "/p/*",
      pages: [Page { name: "/p/b", visits: 2 }, Page { name: "/p/a", visits: 1 }],
      visits: 2,
    },
    Group { name: "/p/**", pages: [], visits: 0 },
  ]
}

test "a new group goes last, and groups can be moved and removed" {
  var groups = groups_of("/a/* /b/* /c/*")
  expect groups.add("/b/*") fails Refusal.already_a_group
  groups.move(2, 0)
  expect groups.names() == ["/c/*", "/a/*", "/b/*"]
  groups.move(0, 1)
  expect groups.names() == ["/a/*", "/c/*", "/b/*"]
  groups.remove("/a/*")
  expect groups.names() == ["/c/*", "/b/*"]
}
