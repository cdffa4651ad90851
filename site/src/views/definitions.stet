// Says what's loaded, and lets someone choose what counts as a visit and as a purchase.
import widgets/combobox { MultiSelect, Option }
import ../state/dataset
import ./figures { counted }

const pause_choices = [5, 15, 30, 60, 120, 1440]

pub view Definitions() {
  <section class="definitions" aria-label="Visits and purchases">
    <p class="source">
      <b>{dataset.name}</b>
      ": {counted(dataset.events.size, "page event")} in {counted(dataset.visits.size, "visit")}"
    </p>
    <label>
      "Visits split at pauses over"
      <select value={dataset.pause_minutes} on.change={dataset.set_pause(value)}>
        for minutes in pause_choices {
          <option value={minutes}>
            if minutes < 60 {
              {counted(minutes, "minute")}
            } else {
              {counted(minutes / 60, "hour")}
            }
          </option>
        }
      </select>
    </label>
    <PurchasePages/>
  </section>
  if dataset.purchase_pages.is_empty() {
    <p class="alert warning" role="alert">
      "No page marks a purchase yet, so nobody is counted as buying. Choose one above, such as your order confirmation."
    </p>
  }
}

view PurchasePages() {
  var search = ""

  <div class="purchase-pages">
    <label for="purchase-pages">"A purchase is a view of"</label>
    <MultiSelect
      id="purchase-pages"
      placeholder={if dataset.purchase_pages.is_empty() { "Choose a page…" }}
      chosen={dataset.purchase_names.map(page => option_for(page))}
      options={dataset.search_pages(@search).map(page => option_for(page.name))}
      no_options="No page has that name."
      on.search={@search = value}
      on.change={dataset.choose_purchase_pages(value.map(option => option.value))}
    />
  </div>
}

fn option_for(page: Str) -> Option { Option { value: page, label: page } }
