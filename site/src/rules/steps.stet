// The figures that are shown beside each step of a trail.
import ./promises { is_within, the_next_step_never_counts_more }
import ./tally { Tally, is_tally, tally }
import ./trail { Trail }
import ./visits { Visit }

// For each step, the tally of the trail as far as that step.
pub fn tally_steps(visits: [Visit], trail: Trail, purchase_pages: Set<Text>) -> List<Tally> {
  claim result.size == trail.pages.size
  claim every step, found in result { is_tally(found, visits, trail.through(step), purchase_pages) }

  // The last step has the headline's figures.
  claim is_tally(result[trail.links.size], visits, trail, purchase_pages)

  // Neither count ever rises down the trail.
  claim every step in 1..result.size { is_within(result[step], result[step - 1]) }

  prove every step in 1..trail.pages.size {
    is_within(
      tally(visits, trail.through(step), purchase_pages),
      tally(visits, trail.through(step - 1), purchase_pages),
    )
  } by {
    the_next_step_never_counts_more(visits, trail, purchase_pages, step)
  }

  List.filled_by(trail.size(), step => tally(visits, trail.through(step), purchase_pages))
}
