// Turns a tally into a buying rate, and says how far that rate can be trusted.
import ./tally { Tally }

pub const small_sample_limit = 30

// How many standard deviations hold 95% of a normal distribution.
const z = 1.96

pub fn is_small(tally: Tally) -> Bool { tally.visits < small_sample_limit }

// A fraction from 0 to 1, which is 0 if there's no whole.
pub fn share(part: Int, whole: Int) -> F64 {
  if whole == 0 { 0.0 } else { F64(part) / F64(whole) }
}

pub fn rate(tally: Tally) -> F64 { share(tally.bought, tally.visits) }

pub data Range { low: F64, high: F64 }

// Wilson's 95% interval for the rate, which stays sensible for a few visits or no purchases.
pub fn likely_range(tally: Tally) -> Range {
  if tally.visits == 0 { return Range { low: 0.0, high: 1.0 } }
  (n, p) = (F64(tally.visits), rate(tally))
  middle = p + z * z / (2.0 * n)
  spread = z * (p * (1.0 - p) / n + z * z / (4.0 * n * n)).sqrt()
  scale = 1.0 + z * z / n

  // The ends are exact when nobody or everybody bought, whatever the rounding.
  Range {
    low: if tally.bought == 0 { 0.0 } else { (middle - spread) / scale },
    high: if tally.bought == tally.visits { 1.0 } else { (middle + spread) / scale },
  }
}

pub type Verdict = too_few | lower | unclear | higher

// A rate is only called lower or higher if the baseline is outside its likely range.
pub fn verdict(tally: Tally, baseline: Tally) -> Verdict {
  claim (result == :too_few) == (tally.visits < 30)

  if is_small(tally) { return :too_few }
  range = likely_range(tally)
  if range.high < rate(baseline) { return :lower }
  if range.low > rate(baseline) { :higher } else { :unclear }
}

// A percentage with at least this many decimal places, and at least one if it's under 10%. It never
// rounds a few down to none or most up to all.
pub fn percent(fraction: F64, least_places: Int = 0) -> Text {
  if fraction == 0.0 { return "0%" }
  places = if fraction < 0.1 { max(least_places, 1) } else { least_places }
  scale = F64(10.pow(places))
  all = 100.0 * scale
  units = (fraction * all).round()
  (bound, shown) = if units == 0.0 {
    ("<", 1.0)
  } else if units == all and fraction < 1.0 {
    (">", all - 1.0)
  } else {
    ("", units)
  }

  "{bound}{(shown / scale).to_fixed(places)}%"
}

pub fn Range.text(self) -> Text { "{percent(@low)} to {percent(@high)}" }

// What the headline says of a trail's rate, and its four figures as they're written.
pub data Headline { verdict: Verdict, rate: Text, baseline: Text, low: Text, high: Text }

// All four get as many decimal places as it takes to tell apart those that it says are different.
pub fn headline(tally: Tally, baseline: Tally) -> Headline {
  require 0 <= tally.bought <= tally.visits, 0 <= baseline.bought <= baseline.visits
  claim not reads_alike(result.low, result.high)
  claim if result.verdict is :lower | :higher { not reads_alike(result.rate, result.baseline) }

  range = likely_range(tally)
  var places = 0
  loop {
    said = Headline {
      verdict: verdict(tally, baseline),
      rate: percent(rate(tally), least_places: places),
      baseline: percent(rate(baseline), least_places: places),
      low: percent(range.low, least_places: places),
      high: percent(range.high, least_places: places),
    }

    rates_clash = said.verdict is :lower | :higher and reads_alike(said.rate, said.baseline)
    if not rates_clash and not reads_alike(said.low, said.high) { return said }
    places += 1
  }
}

// "10.0%" reads the same as "10%".
fn reads_alike(one: Str, other: Str) -> Bool {
  claim if one == other { result }

  one.replace(".0%", "%") == other.replace(".0%", "%")
}
