import browser
import site
import uploads
import widgets/shortcuts
import widgets/toasts
import widgets/tooltips
import ./backup
import ./desk
import ./views/board { Board }
import ./views/panels { Panels }
import ./views/stretch_form { StretchDialog }
import ./views/summary { Summary }
import ./views/top_bar { TopBar }

const config = site.Config { base: "./" }

type Shortcut = undo | redo

const commands = [
  shortcuts.Command { id: Shortcut.undo, label: "Undo", keys: "mod+z" },
  shortcuts.Command { id: Shortcut.redo, label: "Redo", keys: "mod+shift+z" },
]

view Page() {
  var keys = shortcuts.Listener()

  fn press(event: KeyEvent) {
    match @keys.press(event, commands) {
      some(:undo) => desk.undo_change()
      some(:redo) => desk.redo_change()
      none => {}
    }
  }

  <div on.keydown={press(event)}>
    <TopBar/>
    <main>
      if desk.is_unreadable {
        <p class="alert warning" role="alert">
          "The streets saved in this browser could not be read, so some may be missing here. "
          "You can download what was saved at the foot of the page, to have it mended."
        </p>
      }
      if desk.is_unsaved {
        <p class="alert danger screen-only">
          "This browser could not save your latest changes, and may be full. Download a backup before you close this tab."
        </p>
      }
      <Summary/>
      <Board/>
      <Panels/>
      <BackupBar/>
    </main>
    <StretchDialog/>
    <toasts.ToastList/>
    <tooltips.Tooltips/>
  </div>
}

view BackupBar() {
  <footer class="panel-heading screen-only">
    <p>
      "Your streets are kept in this browser, and are sent nowhere. Tanner’s Grove is a made-up example."
    </p>
    <button on.click={backup.download()}>"Download a backup"</button>
    if desk.unreadable_text is some(text) {
      <button on.click={Files.download(File([text], "unreadable-streets.json"))}>
        "Download the unreadable streets"
      </button>
    }
    <uploads.FileButton
      accept=".json"
      multiple={false}
      on.files={for file in value { backup.load(file) }}
    >
      "Open a backup"
    </uploads.FileButton>
  </footer>
}
