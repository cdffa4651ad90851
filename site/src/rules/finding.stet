// What became of the visits that followed a trail, including the purchases that it isn't given.
import ./purchases { buys, is_purchase, last_purchase, mark_purchases }
import ./route { first_completes, first_completing_event }
import ./tally { Tally, buys_later, follows, is_tally, outcome }
import ./trail { Trail }
import ./visits { Visit }

pub data Finding {
  tally: Tally,
  bought_only_before: Int,
  // Of the visits that didn't buy at all, those whose visitor bought on some later visit.
  bought_on_return: Int,
  // The visits in which only the order of the lines decides whether they later bought.
  decided_by_order: Int = 0,
}

pub fn Finding.did_not_buy(self) -> Int { @tally.visits - @tally.bought - @bought_only_before }

// Whether this visitor bought on a visit that began after this time.
spec fn buys_after(
  visitor: Text,
  time: Moment,
  visits: [Visit],
  purchase_pages: Set<Text>,
) -> Bool {
  any visit in visits {
    visit.events[0].visitor == visitor
      and visit.events[0].time > time
      and buys(visit, purchase_pages)
  }
}

// The visit followed the trail and bought nothing, but its visitor bought on a later one.
spec fn buys_on_return(
  visit: Visit,
  visits: [Visit],
  trail: Trail,
  purchase_pages: Set<Text>,
) -> Bool {
  follows(visit, trail)
    and not buys(visit, purchase_pages)
    and buys_after(visit.events[0].visitor, visit.events[0].time, visits, purchase_pages)
}

// From this event on there's a purchase whose page is the trail's last step, or is in its group.
spec fn buys_in_last_step(
  from_event: Int,
  visit: Visit,
  trail: Trail,
  purchase_pages: Set<Text>,
) -> Bool {
  any event_at in from_event..visit.events.size {
    is_purchase(event_at, visit, purchase_pages)
      and visit.names[visit.view_of(Size(event_at))] == trail.pages[trail.links.size]
  }
}

fn is_decided_by_order(visit: Visit, trail: Trail, purchase_pages: Set<Text>) -> Bool {
  // The view that first completed the trail has the same time as the last purchase, and no
  // purchase that's credited could itself have been that step.
  claim result == any completing_event, completing in visit.events {
    first_completes(completing_event, visit, trail)
      and not buys_in_last_step(completing_event, visit, trail, purchase_pages)
      and (any event_at, event in visit.events {
        is_purchase(event_at, visit, purchase_pages) and event.time == completing.time
      })
      and every event_at, event in visit.events {
        if is_purchase(event_at, visit, purchase_pages) { event.time <= completing.time }
      }
  }

  // In every other visit that's credited, the clock bears it out, unless it has such a purchase.
  claim if buys_later(visit, trail, purchase_pages) and not result {
    any completing_event, completing in visit.events {
      first_completes(completing_event, visit, trail)
        and (buys_in_last_step(completing_event, visit, trail, purchase_pages)
          or any event_at, event in visit.events {
            is_purchase(event_at, visit, purchase_pages) and event.time > completing.time
          })
    }
  }

  purchase_event = last_purchase(visit, purchase_pages) else return false
  completing_event = first_completing_event(visit, trail) else return false
  if visit.events[completing_event].time != visit.events[purchase_event].time { return false }

  marks = mark_purchases(visit, purchase_pages)
  for event_at in completing_event..marks.size {
    if marks[event_at] and visit.names[visit.view_of(event_at)] == trail.end(:after) {
      return false
    }
  }

  true
}

pub fn find(visits: [Visit], trail: Trail, purchase_pages: Set<Text>) -> Finding {
  claim is_tally(result.tally, visits, trail, purchase_pages)
  claim result.bought_only_before == visits.count(visit => {
    follows(visit, trail)
      and buys(visit, purchase_pages)
      and not buys_later(visit, trail, purchase_pages)
  })

  claim result.did_not_buy()
    == visits.count(visit => follows(visit, trail) and not buys(visit, purchase_pages))
  claim result.bought_on_return
    == visits.count(visit => buys_on_return(visit, visits, trail, purchase_pages))
  claim result.decided_by_order
    == visits.count(visit => is_decided_by_order(visit, trail, purchase_pages))

  // The page shows these as "of those", under the visits that didn't buy.
  claim 0 <= result.bought_on_return <= result.did_not_buy()

  last_bought = last_buying_visits(visits, purchase_pages)
  var finding = Finding { tally: Tally {}, bought_only_before: 0, bought_on_return: 0 }
  for done, visit in visits {
    invariant is_tally(finding.tally, visits[..done], trail, purchase_pages)
    invariant finding.bought_on_return
      == visits[..done].count(earlier => buys_on_return(earlier, visits, trail, purchase_pages))

    found = outcome(visit, trail, purchase_pages) else continue
    finding.tally.add(found)
    if found != :did_not_buy and is_decided_by_order(visit, trail, purchase_pages) {
      finding.decided_by_order += 1
    }

    if found == :bought_only_before { finding.bought_only_before += 1 }
    if found == :did_not_buy
        and last_bought.get(visit.first().visitor) is some(time)
        and time > visit.first().time {
      finding.bought_on_return += 1
    }
  }

  finding
}

// For each visitor who ever bought, the start of the last visit in which they did.
fn last_buying_visits(visits: [Visit], purchase_pages: Set<Text>) -> Map<Text, Moment> {
  claim every visitor: Text {
    every after: Moment {
      (result.get(visitor) is some(time) and time > after)
        == buys_after(visitor, after, visits, purchase_pages)
    }
  }

  var latest = Map<Text, Moment>()
  for visit in visits {
    if last_purchase(visit, purchase_pages) is none { continue }
    start = visit.first()
    latest[start.visitor] = max(start.time, latest.get(start.visitor) else start.time)
  }

  latest
}
