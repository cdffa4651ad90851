// The visits that followed a trail, which the page lists so that the counts can be checked by eye.
import ./finding { find }
import ./purchases { buys }
import ./tally { Outcome, buys_later, follows, outcome }
import ./trail { Trail }
import ./visits { Visit }

// `index` is the visit's place among all the visits.
pub data Follower { index: Size, outcome: Outcome }

pub fn list_followers(visits: [Visit], trail: Trail, purchase_pages: Set<Text>) -> List<Follower> {
  claim every follower in result {
    follower.index < visits.size
      and outcome(visits[follower.index], trail, purchase_pages) == follower.outcome
  }

  // Each visit that followed the trail is listed, and only once.
  claim every index, visit in visits {
    result.count(follower => follower.index == index) == Int(follows(visit, trail))
  }

  // The list is as long as the headline says, and so is its part for each outcome.
  spec finding = find(visits, trail, purchase_pages)
  claim result.size == finding.tally.visits
  claim result.count(follower => follower.outcome == :bought_later) == finding.tally.bought
  claim result.count(follower => follower.outcome == :bought_only_before)
    == finding.bought_only_before
  claim result.count(follower => follower.outcome == :did_not_buy) == finding.did_not_buy()

  var followers = List<Follower>()
  for index, visit in visits {
    invariant every other: Int {
      followers.count(follower => follower.index == other)
        == Int(0 <= other < index and follows(visits[other], trail))
    }

    invariant followers.size == visits[..index].count(earlier => follows(earlier, trail))
    invariant every kind: Outcome {
      followers.count(follower => follower.outcome == kind)
        == visits[..index].count(earlier => outcome(earlier, trail, purchase_pages) == kind)
    }

    found = outcome(visit, trail, purchase_pages) else continue
    followers.push(Follower { index, outcome: found })
  }

  proof the_headline_counts_outcomes(visits, trail, purchase_pages)
  followers
}

proof fn the_headline_counts_outcomes(visits: [Visit], trail: Trail, purchase_pages: Set<Text>) {
  spec finding = find(visits, trail, purchase_pages)
  claim finding.tally.bought
    == visits.count(visit => outcome(visit, trail, purchase_pages) == :bought_later)
  claim finding.bought_only_before
    == visits.count(visit => outcome(visit, trail, purchase_pages) == :bought_only_before)
  claim finding.did_not_buy()
    == visits.count(visit => outcome(visit, trail, purchase_pages) == :did_not_buy)

  prove every visit in visits {
    found = outcome(visit, trail, purchase_pages)
    (found == :bought_later) == buys_later(visit, trail, purchase_pages)
      and (found == :did_not_buy) == (follows(visit, trail) and not buys(visit, purchase_pages))
      and (found is not none) == follows(visit, trail)
  }
}
