// Says what's loaded, and lets someone choose what counts as a visit, a view and a purchase.
import ../state/dataset
import ../state/purchase_pages
import ./figures { counted }
import ./purchase_field { PurchaseField }

const pause_choices = [5, 15, 30, 60, 120, 1440]

pub view Definitions() {
  <section class="definitions" aria-label="Visits and purchases">
    <p class="source">
      <b>{dataset.name}</b>
      ": {counted(dataset.events.size, "page event")} in {counted(dataset.visits.size, "visit")}"
    </p>
    <label>
      "Visits split at pauses over"
      <select value={dataset.pause_minutes} on.change={dataset.set_pause(value)}>
        for minutes in pause_choices {
          <option value={minutes}>
            if minutes < 60 {
              {counted(minutes, "minute")}
            } else {
              {counted(minutes / 60, "hour")}
            }
          </option>
        }
      </select>
    </label>
    <label>
      <input
        type="checkbox"
        role="switch"
        checked={dataset.is_merging}
        on.change={dataset.set_merging(checked)}
      />
      "Merge repeated views"
    </label>
    <PurchaseField/>
  </section>
  if purchase_pages.in_force.is_empty() {
    <p class="alert warning" role="alert">
      "No page marks a purchase yet, so nobody is counted as buying. Choose one above, such as your order confirmation."
    </p>
  }
}
