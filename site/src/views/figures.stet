// The small pieces with which figures and trails are shown all over the page.
import locale
import ../rules/rates { is_small, likely_range, percent, rate, small_sample_limit }
import ../rules/tally { Tally }
import ../rules/trail { Trail }
import ../state/explorer

pub fn utc_text(at: Moment) -> Text { locale.date_time(at, zone: "UTC") }

pub fn counted(count: Int, noun: Str) -> Text {
  "{count.with_commas()} {noun}{if count == 1 { "" } else { "s" }}"
}

pub fn bought_text(tally: Tally) -> Text {
  if tally.visits == 0 { return "0 later bought" }
  "{tally.bought.with_commas()} later bought · {percent(rate(tally))}"
}

// A fraction as a percentage for a style, to one decimal place.
pub fn hundredths(fraction: F64) -> F64 { (fraction * 1000.0).round() / 10.0 }

// The buying rate as a dot on a scale from 0 to 100%, with its likely range and the rate for
// all visits.
pub view RatePlot(tally: Tally) {
  live range = likely_range(tally)
  live description = "Likely {@range.text()}"

  <span
    class="rate-plot"
    class.uncertain={is_small(tally)}
    role="img"
    aria-label={@description}
    data-tip={@description}
  >
    <span class="baseline" style.left="{hundredths(rate(explorer.baseline))}%"></span>
    <span
      class="range"
      style.left="{hundredths(@range.low)}%"
      style.right="{hundredths(1.0 - @range.high)}%"
    ></span>
    <span class="dot" style.left="{hundredths(rate(tally))}%"></span>
  </span>
}

pub view SmallSampleBadge(tally: Tally) {
  if is_small(tally) {
    <span
      class="badge warning small-sample"
      data-tip="With fewer than {small_sample_limit} visits, this rate could easily be chance."
    >
      "Small sample"
    </span>
  }
}

pub view VisitsCell(tally: Tally) {
  <span class="cell">
    <SmallSampleBadge tally={tally}/><span class="count">{tally.visits.with_commas()}</span>
  </span>
}

pub view RateCell(tally: Tally) {
  if tally.visits > 0 {
    <span class="cell"><b class="rate">{percent(rate(tally))}</b><RatePlot tally={tally}/></span>
  }
}

// A trail in words, for the middle of a sentence.
pub view TrailWords(trail: Trail) {
  <b class="page">{trail.pages[0]}</b>
  for at, link in trail.links key at {
    if link == :direct { ", then " } else { ", later " }
    <b class="page">{trail.pages[at + 1]}</b>
  }
}

// An address that's too long for its line breaks at its slashes, and not in the middle of a word.
pub view Address(text: Str) {
  <span class="address">
    for at, part in text.split('/').list() key at {
      if at > 1 { <wbr/> }
      if at > 0 { "/{part}" } else { {part} }
    }
  </span>
}
