// Keeps the work through a reload. It's stored for this tab alone, and goes when the tab is closed.
//
// It's saved in two parts, since the browser may have no room for the larger. The `Snapshot` is the
// text of the events, saved when they're loaded. The `Workspace` is all the rest, saved on each
// change.
import json { Json }
import widgets/toasts
import ../input/corrections { Corrections }
import ../input/event_log { has_events }
import ../input/format { Format }
import ../rules/choice { Choice }
import ../rules/groups { Groups }
import ../rules/patterns { read_pattern }
import ../rules/trail { Trail }
import ./dataset { Origin }
import ./draft { Snapshot }
import ./explorer
import ./pins
import ./purchase_pages { Decision }

const workspace_key = "workspace"
const events_key = "events"

data Workspace {
  origin: Origin,
  pause_minutes: Int,
  chosen_pages: List<Text>?,  // This is none unless the purchase pages were chosen by hand.
  trail: Trail,
  pins: List<Trail>,
  groups: List<Text> = [],
  chosen_patterns: List<Text> = [],
  is_merging: Bool = false,
  corrections: Corrections? = none,  // This is none only in older saves.
  cleared_for: u32? = none,
}

Workspace is Json {
  is_saved = true
  chosen_pages as "purchase_pages"
  chosen_patterns as "purchase_patterns"
}

var is_restored = false
pub var is_saved = true

live workspace = Workspace {
  origin: dataset.origin,
  pause_minutes: dataset.pause_minutes,
  chosen_pages: purchase_pages.by_hand?.pages,
  trail: explorer.trail,
  pins: pins.trails,
  groups: dataset.groups.names(),
  chosen_patterns: purchase_pages.by_hand?.patterns.map(pattern => pattern.text) else [],
  is_merging: dataset.is_merging,
  corrections: draft.corrections,
  cleared_for: if purchase_pages.decision is :cleared(checksum) { checksum } else { none },
}

task save {
  run while @is_restored
  restart on @workspace

  @is_saved = Storage.set(:session, workspace_key, json.encode(@workspace))
}

// Where a reload finds the events that were being explored.
type Source = sample(seed: Int) | snapshot(Format) | lost(name: Text)

task restore {
  snapshot = read_saved<Snapshot>(events_key)
  saved = read_saved<Workspace>(workspace_key)

  // The text comes first, since it decides whether the events are lost.
  if snapshot is some(text) { draft.restore_text(text) }
  source = saved.map(work => source_of(work.origin, snapshot))

  // Lost events have to be read the same way as before, once they're loaded again.
  corrections = saved?.corrections else corrections_in_older_save(snapshot, source)
  draft.restore_corrections(
    if source is some(:lost(_)) { corrections.as_of_last_load() } else { corrections }
  )

  if source is some(found) { restore_events(found) }
  if saved is some(work) { restore_choices(work) }
  @is_restored = true
}

fn read_saved<T: Json + Owned>(key: Str) -> T? {
  json.try_decode<T>(try Storage.get(:session, key))
}

fn source_of(origin: Origin, snapshot: Snapshot?) -> Source {
  match origin {
    :sample(seed) => :sample(seed)
    :own(_) if snapshot is some(kept) and has_events(draft.rows, kept.format) =>
      :snapshot(kept.format)
    :own(name) => :lost(name)
  }
}

// Older saves have no corrections but the snapshot's format, and nor does a damaged workspace.
fn corrections_in_older_save(snapshot: Snapshot?, source: Source?) -> Corrections {
  made = if snapshot is some(kept) { draft.correction_to(kept.format) } else { none }
  Corrections { latest: made, at_last_load: if source is some(:snapshot(_)) { made } else { none } }
}

fn restore_events(source: Source) {
  match source {
    :sample(seed) => dataset.load_sample(seed)
    :snapshot(format) => dataset.load(:own(draft.name), draft.events_in(format))
    :lost(name) => say_events_are_lost(name)
  }
}

// None of these depends on another, or on the events.
fn restore_choices(saved: Workspace) {
  dataset.set_pause(saved.pause_minutes)
  dataset.set_merging(saved.is_merging)
  dataset.set_groups(read_groups(saved.groups))
  purchase_pages.restore(read_decision(saved))
  pins.restore(saved.pins)
  explorer.restore(saved.trail)
}

// The notice stays until this is stopped, since the person's own trail shows the sample's figures.
// Only a toast that has a button can be taken back.
action say_events_are_lost(name: Text) {
  restart if running

  _ = await toasts.show_with_button(
    "{name} couldn't be kept, so this is the sample again. Load the same events to carry on.",
    "OK",
    kind: :warning,
    duration: 0s,
  )
}

// A choice that's been damaged gives way to the guess.
fn read_decision(saved: Workspace) -> Decision {
  pages = saved.chosen_pages else return :undecided
  patterns = saved.chosen_patterns.map(text => read_pattern(text)) catch _ { return :undecided }
  choice = Choice { pages, patterns }
  if choice == Choice {} { :cleared(saved.cleared_for) } else { :chosen(choice) }
}

// Only a save that's been damaged has a group that's refused, and the others are still good.
fn read_groups(names: [Text]) -> Groups {
  var groups = Groups()
  for name in names {
    groups.add(name) catch _ { continue }
  }

  groups
}

pub fn load_draft() {
  draft.note_load()
  dataset.load(:own(draft.name), draft.log.events)
  adapt_to_new_events()
  if Storage.set(:session, events_key, json.encode(draft.snapshot())) { return }

  // A reload mustn't bring back some earlier events in place of these.
  _ = Storage.set(:session, events_key, none)
  toasts.show(
    "The browser has no room to keep these events, so a reload will lose them.",
    kind: :warning,
  )
}

pub fn load_new_sample() {
  dataset.load_sample(Random.below(1_000_000))
  adapt_to_new_events()
}

fn adapt_to_new_events() {
  say_events_are_lost.stop()
  purchase_pages.adapt_to_dataset()
  explorer.adapt_to_dataset()
}
