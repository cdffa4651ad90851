fn rounded(numbers: [F64]) -> Text { numbers.map(number => number.to_fixed(2)).join(" ") }

test "ribbons that share out the visits are stacked edge to edge" {
  placed = ribbons([Tally { visits: 3, bought: 1 }, Tally { visits: 1 }], 4, 10.0)
  expect rounded(placed.map(it => it.thickness)) == "2.55 0.85"
  expect rounded(placed.map(it => it.bought_thickness)) == "0.85 0.00"
  expect rounded(placed.map(it => it.trail_top)) == "8.30 10.85"
  expect rounded(placed.map(it => it.row_top + it.thickness / 2.0)) == "1.75 5.65"
}

test "however much they overlap, ribbons stay within their step" (counts: List<u8>) {
  for ribbon in ribbons(counts.map(count => Tally { visits: count }), 255, 10.0) {
    expect 8.299 <= ribbon.trail_top and ribbon.trail_top + ribbon.thickness <= 11.701
  }
}

expect rounded([step_middle(0, 1, 20.0), step_middle(0, 2, 20.0), step_middle(1, 2, 20.0)])
  == "10.00 6.60 13.40"
