import icons { Icon }
import widgets/shortcuts { Command }
import widgets/toasts
import widgets/tooltips
import ./state/explorer
import ./state/session
import ./views/comparison { Comparison }
import ./views/definitions { Definitions }
import ./views/evidence { Evidence }
import ./views/finding { FindingCard }
import ./views/group_editor { GroupEditor }
import ./views/import_dialog { ImportDialog }
import ./views/map { TrailMap }
import ./views/start_picker { StartPicker }

// What's kept goes when the tab is closed.
claim before Storage.set(area, _, _) { area == :session }
claim never uses Storage except [Storage.get, Storage.set]

type Shortcut = undo | redo

const commands = [
  Command { id: Shortcut.undo, label: "Undo", keys: "mod+z" },
  Command { id: Shortcut.redo, label: "Redo", keys: "mod+shift+z" },
]

view Page() {
  var is_importing = false
  var listener = shortcuts.Listener()

  fn press(key: KeyEvent) {
    shortcut = @listener.press(key, commands) else return
    if shortcut == :undo { explorer.undo_change() } else { explorer.redo_change() }
  }

  <div class="app" on.keydown={press(event)}>
    <header class="masthead">
      <h1><Icon name={icons.route}/>"Where Visitors Go Next"</h1>
      <StartPicker/>
      <button on.click={session.load_new_sample()}>
        <Icon name={icons.dices}/>"New sample"
      </button>
      <button class="primary" on.click={@is_importing = true}>
        <Icon name={icons.clipboard_paste}/>"Use your own events"
      </button>
    </header>
    <main>
      <Definitions/>
      <GroupEditor/>
      if not session.is_saved {
        <p class="alert warning" role="alert">
          "The browser can't keep your changes, so a reload will lose them."
        </p>
      }
      <FindingCard/>
      <TrailMap/>
      <Comparison/>
      <Evidence/>
    </main>
    if @is_importing { <ImportDialog on.close={@is_importing = false}/> }
    <toasts.ToastList/>
    <tooltips.Tooltips/>
  </div>
}
