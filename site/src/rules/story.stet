// Retells one visit, marking where it took each step of a trail and where it bought.
import ./route { earliest_route }
import ./trail { Trail }
import ./visits { Visit }

// A visit with more views than this has its uneventful stretches folded up.
const longest_told_in_full = 14

// How many views stay in sight on each side of one that matters.
const context = 2

pub type Purchase = credited | too_early

// `step` counts from 0.
pub data View { page: Text, step: Int? = none, purchase: Purchase? = none }

pub type Beat = view(View) | folded(count: Int)

// A visit that didn't follow the trail has no story.
pub fn tell(visit: Visit, trail: Trail, purchase_pages: Set<Text>) -> List<Beat> {
  route = earliest_route(visit, trail) else return []
  var views = List<View>()
  for at, event in visit.events {
    purchase = if at >= route[trail.links.size] { Purchase.credited } else { :too_early }
    views.push(View {
      page: event.page,
      step: route.find(at),
      purchase: if purchase_pages.has(event.page) { purchase } else { none },
    })
  }

  fold(views)
}

fn fold(views: [View]) -> List<Beat> {
  var beats = List<Beat>()
  for at, shown in views {
    nearby = views[max(0, at - context)..min(views.size, at + context + 1)]
    matters = nearby.any(it => it.step is not none or it.purchase is not none)
    if matters or views.size <= longest_told_in_full {
      beats.push(:view(shown))
    } else if beats.last() is some(:folded(count)) {
      beats[beats.size - 1] = :folded(count + 1)
    } else {
      beats.push(:folded(1))
    }
  }

  beats
}
