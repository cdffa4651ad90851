import icons { Icon }
import widgets/tooltips
import ./views/map { TrailMap }
import ./views/finding { FindingCard }

view Page() {
  <div class="app">
    <header class="masthead">
      <h1><Icon name={icons.route}/>"Where Visitors Go Next"</h1>
    </header>
    <main>
      <FindingCard/>
      <TrailMap/>
    </main>
    <tooltips.Tooltips/>
  </div>
}
