// The trail that's being explored, and what the visits say about it.
import extra/undo
import widgets/toasts
import ../rules/finding { find }
import ../rules/groups { Groups, carry_over }
import ../rules/neighbors { Tip, branches }
import ../rules/pages { guess_start }
import ../rules/patterns { Refusal }
import ../rules/steps { tally_steps }
import ../rules/tally { overall }
import ../rules/trail { Link, Side, Trail }
import ./dataset
import ./purchase_pages

// Long enough to outlast the recount of a large file.
const notice_time = 15s

pub var trail = Trail("/shipping")
pub var history = undo.History<Trail>.new()

// The kind of link with which the next step would be added at each end.
var link_before = Link.direct
var link_after = Link.direct

// All the visits and those that bought, which no group or merging can change.
pub live baseline = overall(dataset.ungrouped_visits, purchase_pages.in_force)

pub live finding = find(dataset.visits, @trail, purchase_pages.in_force)
pub live branches_before = branches(dataset.visits, tip(:before), purchase_pages.in_force)
pub live branches_after = branches(dataset.visits, tip(:after), purchase_pages.in_force)
pub live step_tallies = tally_steps(dataset.visits, @trail, purchase_pages.in_force)

pub fn link_at(side: Side) -> Link {
  if side == :before { @link_before } else { @link_after }
}

pub fn set_link(side: Side, link: Link) {
  if side == :before { @link_before = link } else { @link_after = link }
}

fn tip(side: Side) -> Tip { Tip { trail: @trail, side, link: link_at(side) } }

pub fn show(next: Trail) {
  if next != @trail { @history.record(replace(edit @trail, next)) }
}

pub fn restore(saved: Trail) { @trail = saved }

pub fn undo_change() { @history.undo(edit @trail) }
pub fn redo_change() { @history.redo(edit @trail) }

pub fn add_step(side: Side, page: Str) { show(tip(side).grown(page)) }
pub fn remove_step(step: Size) { show(@trail.without(step)) }
pub fn switch_link(at: Size) { show(@trail.with_link_switched(at)) }

// Keeps the trail for new events if they offer all of its steps, and otherwise starts afresh.
pub fn adapt_to_dataset() {
  @history.clear()
  if not dataset.offers_every_step(@trail) { start_afresh() }
}

fn start_afresh() {
  page = guess_start(dataset.real_pages) else return
  @trail = Trail(dataset.grouping.group_of(page) else page)
}

pub fn add_group(pattern: Str) fails Refusal {
  var changed = copy dataset.groups
  changed.add(pattern)
  change_groups(changed)
}

pub fn remove_group(name: Str) {
  var changed = copy dataset.groups
  changed.remove(name)
  change_groups(changed)
}

pub fn move_group(from: Size, to: Size) {
  var changed = copy dataset.groups
  changed.move(from, to)
  change_groups(changed)
}

fn change_groups(changed: Groups) {
  before = dataset.groups
  dataset.set_groups(changed)
  @history.clear()

  carried = carry_over(@trail, before, dataset.grouping, dataset.offered_names) else {
    start_afresh()
    toasts.show(
      "A group in your trail is gone or has no pages, so the trail starts afresh at {@trail.text()}.",
      duration: notice_time,
    )
    return
  }

  if @trail.pages.any(
    page => not before.has(page) and dataset.grouping.group_of(page) is not none
  ) {
    toasts.show(
      "A page in your trail is now in a group, so the trail has become {carried.text()}.",
      duration: notice_time,
    )
  }

  @trail = carried
}
