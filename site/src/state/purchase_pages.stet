// Which pages mark a purchase: those that were chosen by hand, or else the guess.
import crc
import ../rules/choice { Choice, Entry, purchase_pages_among }
import ./dataset

// A choice outlasts any events that lack its pages. But clearing the field says nothing about other
// events, so that's kept with the checksum of those that it was for, which older saves lack.
pub type Decision = undecided | chosen(Choice) | cleared(events_checksum: u32?)

pub var decision = Decision.undecided

pub live by_hand: Choice? = match @decision {
  :undecided => none
  :chosen(choice) => choice
  :cleared(_) => Choice {}
}

// The real pages that every figure counts as purchases.
pub live in_force = purchase_pages_among(dataset.real_pages, @by_hand)

// What the purchase field holds: the choice if it holds for these events, or else the guess.
pub live entries = match @by_hand {
  some(choice) if choice.holds_for(dataset.real_pages) => Choice {
    ..choice,
    pages: busiest_first(Set.of(choice.pages)),
  }
  else => Choice { pages: busiest_first(@in_force) }
}

fn busiest_first(names: Set<Text>) -> List<Text> {
  dataset.real_pages.map(page => page.name).filter(page => names.has(page))
}

pub fn add(entry: Entry) {
  var choice = copy @entries
  choice.add(entry)
  @decision = :chosen(choice)
}

pub fn remove(entry: Entry) {
  var choice = copy @entries
  choice.remove(entry)
  @decision = if choice == Choice {} { :cleared(events_checksum()) } else { :chosen(choice) }
}

pub fn restore(take saved: Decision) { @decision = saved }

// A field that was cleared for other events goes back to the guess.
pub fn adapt_to_dataset() {
  if @decision is :cleared(checksum) and checksum != events_checksum() { @decision = :undecided }
}

fn events_checksum() -> u32 {
  var sum: u32 = 0
  for event in dataset.events {
    sum = crc.crc32(sum, "{event.visitor},{event.time.ms()},{event.page}\n")
  }

  sum
}
