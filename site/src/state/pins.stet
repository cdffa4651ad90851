// The trails that have been pinned, to be compared side by side.
import ../rules/tally { Tally, tally }
import ../rules/trail { Trail }
import ./dataset
import ./purchase_pages

pub data Pin { trail: Trail, tally: Tally }

// These three tell the sample's story.
pub var trails: List<Trail> = [
  Trail { pages: ["/product", "/shipping"], links: [:direct] },
  Trail { pages: ["/cart", "/shipping"], links: [:direct] },
  Trail { pages: ["/cart", "/checkout"], links: [:direct] },
]

// A pin is out of sight while any of its steps isn't on offer.
pub live shown = @trails
  .filter(trail => dataset.offers_every_step(trail))
  .map(trail => Pin { trail, tally: tally(dataset.visits, trail, purchase_pages.in_force) })

// The hidden pins that would be back if their pages weren't in groups.
pub live hidden_by_groups = @trails.count(trail => {
  missing = trail.pages.filter(step => not dataset.offered_names.has(step))
  not missing.is_empty() and missing.all(step => dataset.is_real_page(step))
})

pub fn restore(saved: List<Trail>) { @trails = saved }

pub fn unpin(trail: Trail) { @trails.retain(other => other != trail) }

pub fn toggle(trail: Trail) {
  if @trails.has(trail) { unpin(trail) } else { @trails.push(trail) }
}
