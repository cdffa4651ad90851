import icons { Icon }
import widgets/tooltips
import ./state/dataset
import ./state/explorer
import ./views/definitions { Definitions }
import ./views/finding { FindingCard }
import ./views/import_dialog { ImportDialog }
import ./views/map { TrailMap }

view Page() {
  var is_importing = false

  <div class="app">
    <header class="masthead">
      <h1><Icon name={icons.route}/>"Where Visitors Go Next"</h1>
      <button
        on.click={
          dataset.load_new_sample()
          explorer.adapt_to_dataset()
        }
      >
        <Icon name={icons.dices}/>"New sample"
      </button>
      <button class="primary" on.click={@is_importing = true}>
        <Icon name={icons.clipboard_paste}/>"Use your own events"
      </button>
    </header>
    <main>
      <Definitions/>
      <FindingCard/>
      <TrailMap/>
    </main>
    if @is_importing { <ImportDialog on.close={@is_importing = false}/> }
    <tooltips.Tooltips/>
  </div>
}
