fn of(bought: Int, visits: Int) -> Tally { Tally { visits, bought } }

expect is_small(of(0, 29)) and not is_small(of(0, 30))
expect rate(of(0, 0)) == 0.0 and rate(of(1, 4)) == 0.25

test "the likely range matches Newcombe's published examples of Wilson's interval" {
  ranges = [of(81, 263), of(15, 148), of(0, 20), of(1, 29)].map(tally => likely_range(tally))
  expect ranges.map(range => "{range.low.to_fixed(4)} {range.high.to_fixed(4)}")
    == ["0.2553 0.3662", "0.0624 0.1605", "0.0000 0.1611", "0.0061 0.1718"]
}

test "the likely range always holds the rate" (bought: u16, others: u16) {
  tally = of(bought, Int(bought) + others)
  range = likely_range(tally)
  expect 0.0 <= range.low <= rate(tally) <= range.high <= 1.0
}

test "a difference is only called when it's bigger than chance" {
  baseline = of(200, 1000)
  expect verdict(of(29, 29), baseline) == :too_few
  expect verdict(of(10, 100), baseline) == :lower
  expect verdict(of(15, 100), baseline) == :unclear
  expect verdict(of(25, 100), baseline) == :unclear
  expect verdict(of(30, 100), baseline) == :higher
  expect verdict(of(0, 100), of(0, 1000)) == :unclear
  expect verdict(of(100, 100), of(1000, 1000)) == :unclear
}

expect [0.0, 0.001, 0.005, 0.125, 0.999, 1.0].map(fraction => percent(fraction))
  == ["0%", "<1%", "1%", "13%", ">99%", "100%"]
