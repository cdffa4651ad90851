// What became of the visits that followed a trail, including the purchases that it isn't given.
import ./tally { Tally, last_purchase, outcome, tally }
import ./trail { Trail }
import ./visits { Visit }

pub data Finding {
  tally: Tally,
  bought_only_before: Int,
  // Of the visits that didn't buy at all, those whose visitor bought on some later visit.
  bought_on_return: Int,
}

pub fn Finding.did_not_buy(self) -> Int { @tally.visits - @tally.bought - @bought_only_before }

pub fn find(visits: [Visit], trail: Trail, purchase_pages: Set<Text>) -> Finding {
  last_bought = last_buying_visits(visits, purchase_pages)
  var finding = Finding {
    tally: tally(visits, trail, purchase_pages),
    bought_only_before: 0,
    bought_on_return: 0,
  }

  for visit in visits {
    found = outcome(visit, trail, purchase_pages)
    if found == :bought_only_before { finding.bought_only_before += 1 }
    if found == :did_not_buy
        and last_bought.get(visit.first().visitor) is some(time)
        and time > visit.first().time {
      finding.bought_on_return += 1
    }
  }

  finding
}

// For each visitor who ever bought, the start of the last visit in which they did.
fn last_buying_visits(visits: [Visit], purchase_pages: Set<Text>) -> Map<Text, Moment> {
  var latest = Map<Text, Moment>()
  for visit in visits {
    if last_purchase(visit, purchase_pages) is none { continue }
    start = visit.first()
    latest[start.visitor] = max(start.time, latest.get(start.visitor) else start.time)
  }

  latest
}
