// The answer at the top of the page: how often the trail's visits went on to buy.
import ../rules/finding { Finding }
import ../rules/rates { Headline, headline, share }
import ../state/explorer
import ./figures { SmallSampleBadge, TrailWords, counted, hundredths }

pub view FindingCard() {
  live tally = explorer.finding.tally
  live figures = headline(@tally, explorer.baseline)

  <section id="finding" class="finding" aria-label="Finding">
    <div class="answer" aria-live="polite">
      <h2>
        if @tally.visits == 0 {
          "No visit saw " <TrailWords trail={explorer.trail}/> "."
        } else {
          "{counted(@tally.visits, "visit")} saw " <TrailWords trail={explorer.trail}/> ". "
          <em>"{@figures.rate} later bought."</em>
        }
      </h2>
      if @tally.visits > 0 {
        <p class="verdict">
          <SmallSampleBadge tally={@tally}/>
          <span>{verdict_text(@figures)}</span>
        </p>
      }
      if explorer.finding.decided_by_order > 0 {
        <p class="alert warning order">
          <b>
            "In {counted(explorer.finding.decided_by_order, "visit")}, only the order of the lines decides whether they later bought."
          </b>
          " The last purchase has the same time as the view that completed the trail."
        </p>
      }
    </div>
    if @tally.visits > 0 { <Outcomes finding={explorer.finding}/> }
  </section>
}

fn verdict_text(figures: Headline) -> Text {
  all_visits = "the {figures.baseline} of all visits that bought"
  comparison = match figures.verdict {
    :too_few => "That's too few visits to compare with {all_visits}."
    :lower => "That's lower than {all_visits}."
    :higher => "That's higher than {all_visits}."
    :unclear => "That's too close to tell apart from {all_visits}."
  }

  "{comparison} Allowing for chance, the rate is likely {figures.low} to {figures.high}."
}

view Outcomes(finding: Finding) {
  live parts: [(Literal, Str, Int); 3] = [
    ("bought", "Bought later", finding.tally.bought),
    ("earlier", "Bought only before, so not credited", finding.bought_only_before),
    ("unbought", "Didn't buy", finding.did_not_buy()),
  ]

  <div class="outcomes">
    <div class="outcome-bar" aria-hidden="true">
      for (kind, _, count) in @parts key kind {
        <span class={kind} style.width="{hundredths(share(count, finding.tally.visits))}%"></span>
      }
    </div>
    <dl>
      for (kind, label, count) in @parts key kind {
        <div class={kind}><dt>{label}</dt><dd>{count.with_commas()}</dd></div>
      }
      <div class="returned">
        <dt>"of those, bought on a later visit"</dt>
        <dd>{finding.bought_on_return.with_commas()}</dd>
      </div>
    </dl>
  </div>
}
