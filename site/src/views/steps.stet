// The trail itself, from its first step at the top to its last.
import icons { Icon }
import ../rules/rates { is_small }
import ../rules/tally { Tally }
import ../rules/trail { Link }
import ../state/explorer
import ./comparison { PinButton }
import ./figures { SmallSampleBadge, bought_text, counted }

pub view Steps() {
  live trail = explorer.trail

  <div class="trail">
    <header>
      <h3>"Your trail"</h3>
      <HistoryButtons/>
      <PinButton/>
    </header>
    <ol tabindex="-1">
      for step, tally in explorer.step_tallies key step {
        <li>
          if step > 0 {
            <LinkSwitch at={step - 1} link={@trail.links[step - 1]}/>
          }
          <Step step={step} page={@trail.pages[step]} tally={tally}/>
        </li>
      }
    </ol>
    if @trail.size() == 1 {
      <p class="hint">
        <b>"Pick a page to grow the trail. "</b>
        "A visit counts only if it followed every step, in order."
      </p>
    }
  </div>
}

view HistoryButtons() {
  <button
    class="ghost icon small"
    aria-label="Undo"
    data-tip="Undo"
    disabled={not explorer.history.can_undo()}
    on.click={explorer.undo_change()}
  >
    <Icon name={icons.undo_2}/>
  </button>
  <button
    class="ghost icon small"
    aria-label="Redo"
    data-tip="Redo"
    disabled={not explorer.history.can_redo()}
    on.click={explorer.redo_change()}
  >
    <Icon name={icons.redo_2}/>
  </button>
}

// Only the last step has the figures for the whole trail, so the others are drawn more quietly.
view Step(step: Size, page: Str, tally: Tally) {
  live is_last = step == explorer.trail.size() - 1

  <div class="step" class.last={@is_last}>
    <span class="number-mark" aria-hidden="true">"{step + 1}"</span>
    <div class="step-text">
      <b class="name" title={page}>{page}</b>
      <span class="line">
        <span class="visits">{counted(tally.visits, "visit")}</span>
        if is_small(tally) {
          <SmallSampleBadge tally={tally}/>
        } else if not @is_last {
          "got this far"
        } else if step > 0 {
          "took every step"
        }
      </span>
      <span class="bought">{bought_text(tally)}</span>
    </div>
    if explorer.trail.size() > 1 {
      <button
        class="plain remove"
        aria-label="Remove step {step + 1}, {page}"
        on.click={explorer.remove_step(step)}
      >
        <Icon name={icons.x}/>
      </button>
    }
  </div>
}

view LinkSwitch(at: Size, link: Link) {
  <div class="joint" class.loose={link == :loose}>
    <button
      class="plain"
      data-tip={
        if link == :direct {
          "Let other pages fall between these steps"
        } else {
          "Allow no pages between these steps"
        }
      }
      on.click={explorer.switch_link(at)}
    >
      if link == :direct { "right after" } else { "any time after" }
      <span class="sr-only">" step {at + 1}"</span>
      <Icon name={icons.arrow_left_right}/>
    </button>
  </div>
}
