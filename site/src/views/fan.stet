// The neighbors on one side of the trail, each of which is a button that adds it.
import icons { Icon }
import ../rules/neighbors { Branches, Neighbor }
import ../rules/rates { is_small }
import ../rules/tally { Tally }
import ../rules/trail { Link, Side }
import ../state/explorer
import ./all_neighbors { AllNeighbors }
import ./figures { RatePlot, SmallSampleBadge, bought_text, counted }
import ./map_layout { ribbons }

const most_neighbors = 6

// The row for the dead end has no page.
pub data Row { page: Text?, tally: Tally }

pub fn rows_of(branches: Branches) -> List<Row> {
  shown = branches.neighbors[..min(branches.neighbors.size, most_neighbors)]
  var rows = shown.map(neighbor => Row { page: neighbor.page, tally: neighbor.tally })
  if branches.dead_end.visits > 0 { rows.push(Row { page: none, tally: branches.dead_end }) }
  rows
}

table link_label(side: Side, link: Link) -> Str {
  :before | :direct => "Right before"
  :before | :loose  => "Any time before"
  :after  | :direct => "Right after"
  :after  | :loose  => "Any time after"
}

// `middle` is the height at which the ribbons meet the trail.
pub view Fan(side: Side, branches: Branches, height: F64, middle: F64) {
  var pointed_at: Int? = none
  live rows = rows_of(branches)

  <div class="fan {side.name}">
    <header>
      <h3>
        if side == :before { "Came from" } else { "Went next" }
      </h3>
      <div class="segmented" role="group" aria-label="Whether other pages may fall between">
        for link in Link.all {
          <button
            class="small"
            aria-pressed={explorer.link_at(side) == link}
            on.click={explorer.set_link(side, link)}
          >
            {link_label(side, link)}
          </button>
        }
      </div>
    </header>
    <Ribbons rows={@rows} height={height} middle={middle} lit={@pointed_at}/>
    <ul tabindex="-1" on.pointerleave={@pointed_at = none}>
      for at, row in @rows key row.page else "" {
        <li on.pointerenter={@pointed_at = at}>
          if row.page is some(page) {
            <NeighborButton side={side} page={page} tally={row.tally}/>
          } else {
            <div class="branch dead-end">
              <Figures
                name={if side == :before { "Visit began here" } else { "Visit ended here" }}
                tally={row.tally}
              />
            </div>
          }
        </li>
      }
      if @rows.is_empty() {
        <li class="nothing">"No visit followed this trail, so it leads nowhere."</li>
      }
    </ul>
    if branches.neighbors.size > most_neighbors {
      <MoreNeighbors side={side} neighbors={branches.neighbors}/>
    }
  </div>
}

view MoreNeighbors(side: Side, neighbors: List<Neighbor>) {
  var is_open = false

  <button class="link more" on.click={@is_open = true}>
    "See all {neighbors.size.with_commas()} pages {side.name}"
  </button>
  if @is_open {
    <AllNeighbors
      title="{link_label(side, explorer.link_at(side))} {explorer.trail.end(side)}"
      neighbors={neighbors}
      on.pick={
        @is_open = false
        explorer.add_step(side, value)
      }
      on.close={@is_open = false}
    />
  }
}

// A double click adds one step, even if the same page is still a neighbor after the first click.
view NeighborButton(side: Side, page: Str, tally: Tally) {
  <button
    class="plain branch"
    class.uncertain={is_small(tally)}
    on.click={if event.click_count < 2 { explorer.add_step(side, page) }}
  >
    <span class="add">
      <Icon name={icons.plus}/><span class="sr-only">"Add {side.name} the trail:"</span>
    </span>
    <Figures name={page} tally={tally}/>
  </button>
}

view Figures(name: Str, tally: Tally) {
  <span class="figures">
    <span class="line">
      <b class="name" title={name}>{name}</b>
      <SmallSampleBadge tally={tally}/>
      <span class="visits">{counted(tally.visits, "visit")}</span>
    </span>
    <span class="line">
      <span class="bought">{bought_text(tally)}</span>
      <RatePlot tally={tally}/>
    </span>
  </span>
}

view Ribbons(rows: [Row], height: F64, middle: F64, lit: Int?) {
  live placed = ribbons(rows.map(row => row.tally), explorer.finding.tally.visits, middle)

  <svg class="ribbons" viewBox="0 0 10 {height}" preserveAspectRatio="none" aria-hidden="true">
    for at, ribbon in @placed key at {
      <g class.faded={lit is not none and lit != at} class.stopped={rows[at].page is none}>
        <path class="went" d={ribbon.outline(ribbon.thickness)}/>
        <path class="paid" d={ribbon.outline(ribbon.bought_thickness)}/>
      </g>
    }
  </svg>
}
