// Keeps the work through a reload. It's stored for this tab alone, and goes when the tab is closed.
import json { Json }
import widgets/toasts
import ../rules/choice { Choice }
import ../rules/groups { Groups }
import ../rules/patterns { read_pattern }
import ../rules/trail { Trail }
import ./dataset { Origin }
import ./draft { Corrections, Snapshot }
import ./explorer
import ./pins
import ./purchase_pages { Decision }

const workspace_key = "workspace"
const events_key = "events"

data Workspace {
  origin: Origin,
  pause_minutes: Int,
  chosen_pages: List<Text>?,  // This is none unless the purchase pages were chosen by hand.
  trail: Trail,
  pins: List<Trail>,
  groups: List<Text> = [],
  chosen_patterns: List<Text> = [],
  is_merging: Bool = false,
  corrections: Corrections? = none,  // Older saves have these only along with their events.
  cleared_for: u32? = none,
}

Workspace is Json {
  is_saved = true
  chosen_pages as "purchase_pages"
  chosen_patterns as "purchase_patterns"
}

var is_restored = false
pub var is_saved = true

live workspace = Workspace {
  origin: dataset.origin,
  pause_minutes: dataset.pause_minutes,
  chosen_pages: purchase_pages.by_hand?.pages,
  trail: explorer.trail,
  pins: pins.trails,
  groups: dataset.groups.names(),
  chosen_patterns: purchase_pages.by_hand?.patterns.map(pattern => pattern.text) else [],
  is_merging: dataset.is_merging,
  corrections: draft.corrections,
  cleared_for: if purchase_pages.decision is :cleared(checksum) { checksum } else { none },
}

task restore {
  if read_saved<Snapshot>(events_key) is some(snapshot) { draft.restore(snapshot) }
  if read_saved<Workspace>(workspace_key) is some(saved) { restore_workspace(saved) }
  @is_restored = true
}

task save {
  run while @is_restored
  restart on @workspace

  @is_saved = Storage.set(:session, workspace_key, json.encode(@workspace))
}

fn read_saved<T: Json + Owned>(key: Str) -> T? {
  json.try_decode<T>(try Storage.get(:session, key))
}

fn restore_workspace(saved: Workspace) {
  is_lost = saved.origin is :own(_) and draft.log.events.is_empty()
  match saved.origin {
    :sample(seed) => dataset.load_sample(seed)
    :own(name) if is_lost => say_events_are_lost(name)
    :own(_) => draft.load()
  }

  // Events that were kept have been read by now, in the format that they were loaded with. Those
  // that were lost have to be read that way too, once they're back.
  if saved.corrections is some(corrections) { draft.restore_corrections(corrections) }
  if is_lost { draft.revert_corrections() }

  dataset.set_pause(saved.pause_minutes)
  dataset.set_merging(saved.is_merging)
  dataset.set_groups(read_groups(saved.groups))
  purchase_pages.restore(read_decision(saved))
  pins.restore(saved.pins)
  explorer.restore(saved.trail)
}

// The notice stays until this is stopped, since the person's own trail shows the sample's figures.
// Only a toast that has a button can be taken back.
action say_events_are_lost(name: Text) {
  restart if running

  _ = await toasts.show_with_button(
    "{name} couldn't be kept, so this is the sample again. Load the same events to carry on.",
    "OK",
    kind: :warning,
    duration: 0s,
  )
}

// A choice that's been damaged gives way to the guess.
fn read_decision(saved: Workspace) -> Decision {
  pages = saved.chosen_pages else return :undecided
  patterns = saved.chosen_patterns.map(text => read_pattern(text)) catch _ { return :undecided }
  choice = Choice { pages, patterns }
  if choice == Choice {} { :cleared(saved.cleared_for) } else { :chosen(choice) }
}

// Only a save that's been damaged has a group that's refused, and the others are still good.
fn read_groups(names: [Text]) -> Groups {
  var groups = Groups()
  for name in names {
    groups.add(name) catch _ { continue }
  }

  groups
}

pub fn load_draft() {
  say_events_are_lost.stop()
  draft.load()
  if Storage.set(:session, events_key, json.encode(draft.snapshot())) { return }

  // A reload mustn't bring back some earlier events in place of these.
  _ = Storage.set(:session, events_key, none)
  toasts.show(
    "The browser has no room to keep these events, so a reload will lose them.",
    kind: :warning,
  )
}

pub fn load_new_sample() {
  say_events_are_lost.stop()
  dataset.load_sample(Random.below(1_000_000))
  purchase_pages.adapt_to_dataset()
  explorer.adapt_to_dataset()
}
