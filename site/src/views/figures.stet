// The small pieces with which figures and trails are shown all over the page.
import ../rules/rates { is_small, small_sample_limit }
import ../rules/tally { Tally }
import ../rules/trail { Trail }

pub fn counted(count: Int, noun: Str) -> Text {
  "{count.with_commas()} {noun}{if count == 1 { "" } else { "s" }}"
}

pub view SmallSampleBadge(tally: Tally) {
  if is_small(tally) {
    <span
      class="badge warning small-sample"
      data-tip="With fewer than {small_sample_limit} visits, this rate could easily be chance."
    >
      "Small sample"
    </span>
  }
}

// A trail in words, for the middle of a sentence.
pub view TrailWords(trail: Trail) {
  <b class="page">{trail.pages[0]}</b>
  for at, link in trail.links key at {
    if link == :direct { ", then " } else { ", later " }
    <b class="page">{trail.pages[at + 1]}</b>
  }
}
