// Where the map's rows, steps and ribbons go. Heights are in rem, and the styles take theirs from
// here, so the ribbons meet their rows without anything being measured.
import ../rules/rates { share }
import ../rules/tally { Tally }

pub const row_height = 3.5
pub const row_gap = 0.4
pub const step_height = 4.4
pub const link_height = 2.4

// How thick a ribbon is if all of the trail's visits go that way.
const full_thickness = 3.4
const thinnest = 0.06

pub fn rows_height(rows: Int) -> F64 { max(0.0, F64(rows) * (row_height + row_gap) - row_gap) }

pub fn trail_height(steps: Int) -> F64 { F64(steps) * (step_height + link_height) - link_height }

// The middle of one step, in a trail that's centered in a map of this height.
pub fn step_middle(step: Int, steps: Int, map_height: F64) -> F64 {
  top = (map_height - trail_height(steps)) / 2.0
  top + F64(step) * (step_height + link_height) + step_height / 2.0
}

// `trail_top` and `row_top` are where its top edge meets the trail and its row.
pub data Ribbon { trail_top: F64, row_top: F64, thickness: F64, bought_thickness: F64 }

// A ribbon for each row, as thick as its share of the trail's visits. They're stacked where they
// leave the trail. One visit can go several ways, so they overlap there if they have to.
pub fn ribbons(rows: [Tally], trail_visits: Int, middle: F64) -> List<Ribbon> {
  thicknesses = rows.map(row => thickness_of(row.visits, trail_visits))
  total = max(full_thickness, thicknesses.sum())
  var placed = List<Ribbon>()
  var above = 0.0
  for at, row in rows {
    thickness = thicknesses[at]
    squeeze = (full_thickness - thickness) / max(total - thickness, thinnest)
    placed.push(Ribbon {
      trail_top: middle - full_thickness / 2.0 + above * squeeze,
      row_top: F64(at) * (row_height + row_gap) + (row_height - thickness) / 2.0,
      thickness,
      bought_thickness: thickness * share(row.bought, row.visits),
    })

    above += thickness
  }

  placed
}

fn thickness_of(visits: Int, trail_visits: Int) -> F64 {
  max(thinnest, full_thickness * share(visits, trail_visits))
}

// An SVG path along the ribbon's top edge, from the trail at x = 0 to the row at x = 10.
pub fn Ribbon.outline(self, thickness: F64) -> Text {
  (a, b) = (@trail_top.to_fixed(3), @row_top.to_fixed(3))
  (c, d) = ((@row_top + thickness).to_fixed(3), (@trail_top + thickness).to_fixed(3))
  "M 0 {a} C 5 {a} 5 {b} 10 {b} V {c} C 5 {c} 5 {d} 0 {d} Z"
}
