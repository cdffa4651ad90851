import icons { Icon }
import widgets/tooltips
import ./views/finding { FindingCard }

view Page() {
  <div class="app">
    <header class="masthead">
      <h1><Icon name={icons.route}/>"Where Visitors Go Next"</h1>
    </header>
    <main>
      <FindingCard/>
    </main>
    <tooltips.Tooltips/>
  </div>
}
