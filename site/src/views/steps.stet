// The trail itself, from its first step at the top to its last.
import icons { Icon }
import ../rules/tally { Tally }
import ../rules/trail { Link }
import ../state/explorer
import ./comparison { PinButton }
import ./figures { bought_text, counted }

pub view Steps() {
  live trail = explorer.trail

  <div class="trail">
    <header>
      <button
        class="ghost icon small"
        aria-label="Undo"
        data-tip="Undo"
        disabled={not explorer.history.can_undo()}
        on.click={explorer.undo_change()}
      >
        <Icon name={icons.undo_2}/>
      </button>
      <h3>"Your trail"</h3>
      <button
        class="ghost icon small"
        aria-label="Redo"
        data-tip="Redo"
        disabled={not explorer.history.can_redo()}
        on.click={explorer.redo_change()}
      >
        <Icon name={icons.redo_2}/>
      </button>
    </header>
    <ol tabindex="-1">
      for step, tally in explorer.step_tallies key step {
        <li>
          if step > 0 {
            <LinkSwitch at={step - 1} link={@trail.links[step - 1]}/>
          }
          <Step step={step} page={@trail.pages[step]} tally={tally}/>
        </li>
      }
    </ol>
    <footer>
      <PinButton/>
      <p class="hint">
        "Pick a neighbor to grow the trail. Each step counts the visits that got that far."
      </p>
    </footer>
  </div>
}

view Step(step: Size, page: Str, tally: Tally) {
  <div class="step">
    <span class="number-mark" aria-hidden="true">"{step + 1}"</span>
    <div class="step-text">
      <b class="name" title={page}>{page}</b>
      <span class="visits">{counted(tally.visits, "visit")}</span>
      <span class="bought">{bought_text(tally)}</span>
    </div>
    if explorer.trail.size() > 1 {
      <button
        class="plain remove"
        aria-label="Remove step {step + 1}, {page}"
        on.click={explorer.remove_step(step)}
      >
        <Icon name={icons.x}/>
      </button>
    }
  </div>
}

view LinkSwitch(at: Size, link: Link) {
  <div class="joint" class.loose={link == :loose}>
    <button
      class="plain"
      data-tip={
        if link == :direct {
          "Let other pages fall between these steps"
        } else {
          "Allow no pages between these steps"
        }
      }
      on.click={explorer.switch_link(at)}
    >
      if link == :direct { "right after" } else { "any time after" }
      <span class="sr-only">" step {at + 1}"</span>
      <Icon name={icons.arrow_left_right}/>
    </button>
  </div>
}
