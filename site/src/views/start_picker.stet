// The search field that starts a new trail from any page.
import widgets/combobox { Combobox }
import ../rules/trail { Trail }
import ../state/explorer
import ../state/searches
import ./figures { counted }

pub view StartPicker() {
  var search = ""

  <div class="start-picker">
    <Combobox
      aria-label="Start from any page"
      placeholder="Start from any page…"
      text={@search}
      options={searches.starts(@search)}
      mode={:auto_highlight}
      no_options="No page has that name."
      on.input={@search = value}
      on.pick={
        explorer.show(Trail(value.name))
        @search = ""
      }
    >
      view row(page) {
        <span class="match"><b>{page.name}</b><small>{counted(page.visits, "visit")}</small></span>
      }
    </Combobox>
  </div>
}
