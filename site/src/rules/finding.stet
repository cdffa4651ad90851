// What became of the visits that followed a trail, including the purchases that it isn't given.
import ./tally { Tally, buys, buys_later, follows, is_tally, last_purchase, outcome, tally }
import ./trail { Trail }
import ./visits { Visit }

pub data Finding {
  tally: Tally,
  bought_only_before: Int,
  // Of the visits that didn't buy at all, those whose visitor bought on some later visit.
  bought_on_return: Int,
}

pub fn Finding.did_not_buy(self) -> Int { @tally.visits - @tally.bought - @bought_only_before }

// Whether this visitor bought on a visit that began after this time.
spec fn buys_after(
  visitor: Text,
  time: Moment,
  visits: [Visit],
  purchase_pages: Set<Text>,
) -> Bool {
  any visit in visits {
    visit.events[0].visitor == visitor
      and visit.events[0].time > time
      and buys(visit, purchase_pages)
  }
}

// The visit followed the trail and bought nothing, but its visitor bought on a later one.
spec fn buys_on_return(
  visit: Visit,
  visits: [Visit],
  trail: Trail,
  purchase_pages: Set<Text>,
) -> Bool {
  follows(visit, trail)
    and not buys(visit, purchase_pages)
    and buys_after(visit.events[0].visitor, visit.events[0].time, visits, purchase_pages)
}

pub fn find(visits: [Visit], trail: Trail, purchase_pages: Set<Text>) -> Finding {
  claim is_tally(result.tally, visits, trail, purchase_pages)
  claim result.bought_only_before == visits.count(visit => {
    follows(visit, trail)
      and buys(visit, purchase_pages)
      and not buys_later(visit, trail, purchase_pages)
  })

  claim result.did_not_buy()
    == visits.count(visit => follows(visit, trail) and not buys(visit, purchase_pages))
  claim result.bought_on_return
    == visits.count(visit => buys_on_return(visit, visits, trail, purchase_pages))

  // The page shows these as "of those", under the visits that didn't buy.
  claim 0 <= result.bought_on_return <= result.did_not_buy()

  last_bought = last_buying_visits(visits, purchase_pages)
  var finding = Finding {
    tally: tally(visits, trail, purchase_pages),
    bought_only_before: 0,
    bought_on_return: 0,
  }

  for done, visit in visits {
    invariant finding.bought_on_return
      == visits[..done].count(earlier => buys_on_return(earlier, visits, trail, purchase_pages))

    found = outcome(visit, trail, purchase_pages)
    if found == :bought_only_before { finding.bought_only_before += 1 }
    if found == :did_not_buy
        and last_bought.get(visit.first().visitor) is some(time)
        and time > visit.first().time {
      finding.bought_on_return += 1
    }
  }

  finding
}

// For each visitor who ever bought, the start of the last visit in which they did.
fn last_buying_visits(visits: [Visit], purchase_pages: Set<Text>) -> Map<Text, Moment> {
  claim every visitor: Text {
    every after: Moment {
      (result.get(visitor) is some(time) and time > after)
        == buys_after(visitor, after, visits, purchase_pages)
    }
  }

  var latest = Map<Text, Moment>()
  for visit in visits {
    if last_purchase(visit, purchase_pages) is none { continue }
    start = visit.first()
    latest[start.visitor] = max(start.time, latest.get(start.visitor) else start.time)
  }

  latest
}
