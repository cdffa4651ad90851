import icons { Icon }
import widgets/tooltips
import ./state/dataset
import ./state/explorer
import ./views/definitions { Definitions }
import ./views/finding { FindingCard }
import ./views/map { TrailMap }

view Page() {
  <div class="app">
    <header class="masthead">
      <h1><Icon name={icons.route}/>"Where Visitors Go Next"</h1>
      <button
        on.click={
          dataset.load_new_sample()
          explorer.adapt_to_dataset()
        }
      >
        <Icon name={icons.dices}/>"New sample"
      </button>
    </header>
    <main>
      <Definitions/>
      <FindingCard/>
      <TrailMap/>
    </main>
    <tooltips.Tooltips/>
  </div>
}
