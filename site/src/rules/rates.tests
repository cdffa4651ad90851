import random

fn of(bought: Int, visits: Int) -> Tally { Tally { visits, bought } }

expect is_small(of(0, 29)) and not is_small(of(0, 30))
expect rate(of(0, 0)) == 0.0 and rate(of(1, 4)) == 0.25

test "the likely range matches Newcombe's published examples of Wilson's interval" {
  ranges = [of(81, 263), of(15, 148), of(0, 20), of(1, 29)].map(tally => likely_range(tally))
  expect ranges.map(range => "{range.low.to_fixed(4)} {range.high.to_fixed(4)}")
    == ["0.2553 0.3662", "0.0624 0.1605", "0.0000 0.1611", "0.0061 0.1718"]
}

test "the likely range always holds the rate" (bought: u16, others: u16) {
  tally = of(bought, Int(bought) + others)
  range = likely_range(tally)
  expect 0.0 <= range.low <= rate(tally) <= range.high <= 1.0
}

test "a difference is only called when it's bigger than chance" {
  baseline = of(200, 1000)
  expect verdict(of(29, 29), baseline) == :too_few
  expect verdict(of(10, 100), baseline) == :lower
  expect verdict(of(15, 100), baseline) == :unclear
  expect verdict(of(25, 100), baseline) == :unclear
  expect verdict(of(30, 100), baseline) == :higher
  expect verdict(of(0, 100), of(0, 1000)) == :unclear
  expect verdict(of(100, 100), of(1000, 1000)) == :unclear
}

expect [0.0, 0.001, 0.005, 0.125, 0.999, 1.0].map(fraction => percent(fraction))
  == ["0%", "0.1%", "0.5%", "13%", ">99%", "100%"]

expect [0.00049, 0.0005, 0.02, 0.0994, 0.0996, 0.1, 0.994, 0.995].map(fraction => percent(fraction))
  == ["<0.1%", "0.1%", "2.0%", "9.9%", "10.0%", "10%", "99%", ">99%"]

// The rate, the rate for all visits, and the range's ends.
fn figures(tally: Tally, baseline: Tally) -> Text {
  said = headline(tally, baseline)
  "{said.rate} {said.baseline} {said.low} {said.high}"
}

test "the headline has no more decimal places than it takes" {
  expect figures(of(200, 1000), of(402, 2000)) == "20% 20% 18% 23%"
  expect figures(of(90, 1000), of(400, 2000)) == "9.0% 20% 7.4% 11%"
  expect figures(of(20_000, 100_000), of(100_000, 200_000)) == "20.0% 50.0% 19.8% 20.2%"
  expect figures(of(20, 100_000), of(4000, 200_000)) == "0.02% 2.00% 0.01% 0.03%"
  expect figures(of(0, 100_000), of(2, 200_000)) == "0% <0.1% 0% <0.1%"
  expect figures(of(1, 2_000_000), of(1, 2_000_000)) == "0.0001% 0.0001% <0.0001% 0.0003%"
  expect figures(of(999, 1000), of(1000, 2000)) == ">99% 50% 99% >99%"
  expect figures(of(99_990, 100_000), of(100_000, 200_000)) == "99.99% 50.00% 99.98% 99.99%"
}

test "10.0% isn't called lower or higher than 10%" {
  expect figures(of(9960, 100_000), of(20_800, 200_000)) == "10.0% 10.4% 9.8% 10.1%"
  expect figures(of(10_400, 100_000), of(19_920, 200_000)) == "10.4% 10.0% 10.2% 10.6%"
}

// The number that a reader takes from a figure. One such as "<0.1%" is just short of its bound.
fn number_in(figure: Str) -> F64 {
  digits = figure.replace("<", "").replace(">", "").replace("%", "")
  number = digits.to_float() else panic("{figure} isn't a percentage")
  number + 1e-9 * F64(Int(figure.starts_with(">")) - Int(figure.starts_with("<")))
}

fn check_headline(tally: Tally, baseline: Tally) {
  (said, range) = (headline(tally, baseline), likely_range(tally))
  expect said.verdict == verdict(tally, baseline)
  expect number_in(said.low) < number_in(said.high)
  expect number_in(said.low) <= number_in(said.rate) <= number_in(said.high)
  expect said.verdict != :lower or number_in(said.rate) < number_in(said.baseline)
  expect said.verdict != :higher or number_in(said.rate) > number_in(said.baseline)

  for (figure, fraction) in [
    (said.rate, rate(tally)), (said.baseline, rate(baseline)),
    (said.low, range.low), (said.high, range.high),
  ] {
    expect (number_in(figure) - fraction * 100.0).abs() <= if fraction < 0.1 { 0.1 } else { 1.0 }
    expect (figure == "0%") == (fraction == 0.0)
    expect (number_in(figure) == 0.0) == (fraction == 0.0)
    expect (number_in(figure) == 100.0) == (fraction == 1.0)
  }
}

// Figures only collide where there are many visits and the rates are close, so this draws those.
test "the headline's figures bear out its words, at any size and rate" (seed: u32) {
  var rng = random.new(seed)
  visits = 1 + rng.below(10.pow(1 + rng.below(7)))
  near = [0, 1, 100, 1000, rng.below(1000)][rng.below(5)]
  for _ in 0..20 {
    spread = 10.pow(rng.below(6))
    drawn = List.filled_by(2, _ => visits * near / 1000 + rng.between(-spread, spread))
    (bought, others) = (drawn[0].clamp(0, visits), drawn[1].clamp(0, visits))
    check_headline(of(bought, visits), of(bought + others, 2 * visits))
  }
}
