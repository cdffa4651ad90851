// Keeps the work through a reload. It's stored for this tab alone, and goes when the tab is closed.
import json { Json }
import widgets/toasts
import ../rules/groups { Groups }
import ../rules/pages { Choice }
import ../rules/patterns { read_pattern }
import ../rules/trail { Trail }
import ./dataset { Origin }
import ./draft { Snapshot }
import ./explorer
import ./pins

const workspace_key = "workspace"
const events_key = "events"

data Workspace {
  origin: Origin,
  pause_minutes: Int,
  purchase_pages: List<Text>?,  // This is none unless they were chosen by hand.
  trail: Trail,
  pins: List<Trail>,
  groups: List<Text> = [],
  purchase_patterns: List<Text> = [],
  is_merging: Bool = false,
}

Workspace is Json { is_saved = true }

var is_restored = false
pub var is_saved = true

live workspace = Workspace {
  origin: dataset.origin,
  pause_minutes: dataset.pause_minutes,
  purchase_pages: dataset.chosen_pages?.pages,
  trail: explorer.trail,
  pins: pins.trails,
  groups: dataset.groups.names(),
  purchase_patterns: dataset.chosen_pages?.patterns.map(pattern => pattern.text) else [],
  is_merging: dataset.is_merging,
}

task restore {
  if read_saved<Snapshot>(events_key) is some(snapshot) { draft.restore(snapshot) }
  if read_saved<Workspace>(workspace_key) is some(saved) { restore_workspace(saved) }
  @is_restored = true
}

task save {
  run while @is_restored
  restart on @workspace

  @is_saved = Storage.set(:session, workspace_key, json.encode(@workspace))
}

fn read_saved<T: Json + Owned>(key: Str) -> T? {
  json.try_decode<T>(try Storage.get(:session, key))
}

fn restore_workspace(saved: Workspace) {
  match saved.origin {
    :sample(seed) => dataset.load_sample(seed)
    :own(name) if draft.log.events.is_empty() => toasts.show(
      "{name} couldn't be kept, so this is the sample again. Load the same events to carry on.",
      kind: :warning,
      duration: 0s,  // It stays, since the person's own trail now shows the sample's figures.
    )
    :own(_) => draft.load()
  }

  dataset.set_pause(saved.pause_minutes)
  dataset.set_merging(saved.is_merging)
  dataset.set_groups(read_groups(saved.groups))
  dataset.choose_purchase_pages(read_choice(saved))
  pins.restore(saved.pins)
  explorer.restore(saved.trail)
}

// A choice that's been damaged gives way to the guess.
fn read_choice(saved: Workspace) -> Choice? {
  patterns = saved.purchase_patterns.map(text => read_pattern(text)) catch _ { return none }
  Choice { pages: try saved.purchase_pages, patterns }
}

// Only a save that's been damaged has a group that's refused, and the others are still good.
fn read_groups(names: [Text]) -> Groups {
  var groups = Groups()
  for name in names {
    groups.add(name) catch _ { continue }
  }

  groups
}

pub fn load_draft() {
  draft.load()
  if Storage.set(:session, events_key, json.encode(draft.snapshot())) { return }

  // A reload mustn't bring back some earlier events in place of these.
  _ = Storage.set(:session, events_key, none)
  toasts.show(
    "The browser has no room to keep these events, so a reload will lose them.",
    kind: :warning,
  )
}

pub fn load_new_sample() {
  dataset.load_sample(Random.below(1_000_000))
  explorer.adapt_to_dataset()
}
