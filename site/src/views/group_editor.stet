// Lets someone add, remove and reorder the groups that treat many pages as one.
import icons { Icon }
import extra/sortable { Sortable }
import ../state/dataset
import ../state/explorer
import ./figures { Address, counted }
import ./page_list { PageList }

// A group's pages are left out, since the list keeps copies of its rows.
data Row { name: Text, pages: Int, visits: Int }

pub view GroupEditor() {
  var is_open = false
  live count = dataset.groups.patterns.size

  <section class="groups" aria-label="Groups of pages" tabindex="-1">
    <div class="bar">
      <button class="small toggle" aria-expanded={@is_open} on.click={@is_open = not @is_open}>
        <Icon name={icons.layers}/>
        if @count == 0 { "Group pages" } else { {counted(@count, "group")} }
        <Icon name={icons.chevron_down}/>
      </button>
      <Suggestions/>
    </div>
    if @is_open {
      <div class="card editor">
        <NewGroup/>
        <GroupList/>
      </div>
    }
  </section>
}

// A double click adds one group, though the next suggestion takes its place.
view Suggestions() {
  if not dataset.suggested_groups.is_empty() { <span class="help">"Suggested groups:"</span> }
  for suggestion in dataset.suggested_groups {
    <button
      class="small suggestion"
      aria-label="Add the group {suggestion.pattern}, {counted(suggestion.pages, "page")}"
      on.click={if event.click_count < 2 { explorer.add_group(suggestion.pattern) }}
    >
      <Icon name={icons.plus}/>
      <b><Address text={suggestion.pattern}/></b>
      <small>{counted(suggestion.pages, "page")}</small>
    </button>
  }
}

view NewGroup() {
  var typed = ""
  var refusal: Text? = none

  fn add() {
    explorer.add_group(@typed.trim()) catch why {
      @refusal = why.reason
      return
    }

    (@typed, @refusal) = ("", none)
  }

  <form on.submit={add()}>
    <label for="new-group">"New group"</label>
    <div class="entry">
      <input
        id="new-group"
        placeholder="/products/*"
        autocapitalize="none"
        autocomplete="off"
        spellcheck="false"
        aria-describedby="pattern-help"
        aria-invalid={@refusal is not none}
        value={@typed}
        on.input={(@typed, @refusal) = (value, none)}
      />
      <button>"Add group"</button>
    </div>
    if @refusal is some(reason) { <p class="alert danger" role="alert">{reason}</p> }
    <p id="pattern-help" class="help">
      "A group counts as one page. " <code>"*"</code> " stands for one part of an address, and "
      <code>"**"</code> " at the end for all the rest."
    </p>
  </form>
}

view GroupList() {
  var opened: Text? = none
  live rows = dataset.listed_groups.map(group => Row {
    name: group.name,
    pages: group.pages.size,
    visits: group.visits,
  })

  <div class="listed" tabindex="-1">
    if @rows.is_empty() {
      <p class="help">"You have no groups yet."</p>
    } else {
      <Sortable
        items={@rows}
        id={row => row.name}
        name={row => row.name}
        label="Groups"
        by_handle_only
        on.move={explorer.move_group(value.from.index, value.to.index)}
      >
        view row(group) { <GroupRow group={group} on.open={@opened = group.name}/> }
      </Sortable>
      <p class="help">
        "A page belongs to the first group that matches it. To move a group, drag its handle, or press that and then the arrow keys or its new place."
      </p>
    }
  </div>
  if dataset.listed_groups.first_where(group => group.name == @opened) is some(group) {
    <PageList title="Pages in {group.name}" pages={group.pages} on.close={@opened = none}/>
  }
}

view GroupRow(group: Row, on.open) {
  <div class="group">
    <b class="pattern"><Address text={group.name}/></b>
    <span class="counts">
      if group.pages == 0 {
        <span class="page-count">"0 pages"</span>
      } else {
        <button
          class="link page-count"
          aria-label="See the {counted(group.pages, "page")} in {group.name}"
          on.click={on.open()}
        >
          {counted(group.pages, "page")}
        </button>
      }
      <span class="visit-count">{counted(group.visits, "visit")}</span>
    </span>
    <button
      class="ghost icon small"
      aria-label="Remove the group {group.name}"
      on.click={explorer.remove_group(group.name)}
    >
      <Icon name={icons.x}/>
    </button>
  </div>
}
