// The events that are being explored, and the visits that they make.
import json { Json }
import ../input/sample
import ../rules/groups { Grouping, Groups, list_groups, regroup }
import ../rules/pages { list_pages }
import ../rules/suggestions { suggest }
import ../rules/trail { Trail }
import ../rules/visits { Event, Visit, divide }

const first_seed = 1
const sample_visitors = 3000

pub type Origin = sample(seed: Int) | own(name: Text)
pub Origin is Json

pub var origin = Origin.sample(first_seed)
pub var events = sample.generate(first_seed, sample_visitors)
pub var pause_minutes = 30
pub var is_merging = false
pub var groups = Groups()

pub live name: Text = if @origin is :own(own_name) { own_name } else { "Sample shop" }

// Neither of these depends on the groups.
pub live ungrouped_visits = divide(@events, 1m * @pause_minutes)
pub live real_pages = list_pages(@ungrouped_visits)

live has_groups = not @groups.patterns.is_empty()
pub live grouping = Grouping(@groups, @real_pages)

live grouped_visits = if @has_groups {
  regroup(@ungrouped_visits, @grouping)
} else {
  @ungrouped_visits
}

live merged_visits = @grouped_visits.map(visit => visit.merged())

// The visits that trails are counted in. They're borrowed, since a list would copy them all.
pub live visits: [Visit] = if @is_merging { @merged_visits } else { @grouped_visits }

// What's on offer as a step: the groups that have pages, and the pages that are in no group.
pub live offered = if @has_groups { list_pages(@grouped_visits) } else { @real_pages }
pub live offered_names = Set.of(@offered.map(step => step.name))
pub live listed_groups = list_groups(@grouping, @real_pages, @offered)

pub live suggested_groups =
  suggest(@offered.map(step => step.name).filter(step => not @groups.has(step)))

pub fn set_pause(minutes: Int) { @pause_minutes = minutes }
pub fn set_merging(is_on: Bool) { @is_merging = is_on }
pub fn set_groups(take changed: Groups) { @groups = changed }

pub fn offers_every_step(trail: Trail) -> Bool { trail.pages.all(step => @offered_names.has(step)) }
pub fn is_real_page(name: Str) -> Bool { @real_pages.any(page => page.name == name) }

pub fn load(new_origin: Origin, take new_events: List<Event>) {
  (@origin, @events) = (new_origin, new_events)
}

pub fn load_sample(seed: Int) { load(:sample(seed), sample.generate(seed, sample_visitors)) }
