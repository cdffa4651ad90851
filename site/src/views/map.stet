// The map has the trail in the middle, with the ways into it and out of it on either side.
import ../state/explorer
import ./fan { Fan, rows_of }
import ./map_layout {
  link_height, row_gap, row_height, rows_height, step_height, step_middle, trail_height,
}
import ./steps { Steps }

// Keeps the trail from jumping about as its neighbors come and go.
const fewest_rows = 5

pub view TrailMap() {
  live steps = explorer.trail.size()
  live rows = max(rows_of(explorer.branches_before).size, rows_of(explorer.branches_after).size)
  live height = max(rows_height(max(@rows, fewest_rows)), trail_height(@steps))

  <section
    class="map"
    aria-label="Trail and neighbors"
    style.--map-height="{@height}rem"
    style.--row-height="{row_height}rem"
    style.--row-gap="{row_gap}rem"
    style.--step-height="{step_height}rem"
    style.--link-height="{link_height}rem"
  >
    <div class="map-columns">
      <Fan
        side={:before}
        branches={explorer.branches_before}
        height={@height}
        middle={step_middle(0, @steps, @height)}
      />
      <Steps/>
      <Fan
        side={:after}
        branches={explorer.branches_after}
        height={@height}
        middle={step_middle(@steps - 1, @steps, @height)}
      />
    </div>
    <Legend/>
  </section>
}

view Legend() {
  <ul class="legend">
    <li class="ribbon-key"><i class="visits"></i>"Visits that went that way"</li>
    <li class="ribbon-key"><i class="bought"></i>"Later bought"</li>
    <li><i class="likely"></i>"Buying rate and its likely range, from 0 to 100%"</li>
    <li><i class="baseline"></i>"Rate for all visits"</li>
    <li>"A visit can go more than one way, and counts once for each."</li>
  </ul>
}
