import widgets/dialog
import widgets/shortcuts
import widgets/toasts
import widgets/tooltips
import ./studio
import ./views/choices { Choices }
import ./views/inspector { Inspector }
import ./views/masthead { Masthead }
import ./views/preview { Preview }
import ./views/results { Results }

type Command = undo | redo

const commands = [
  shortcuts.Command { id: Command.undo, label: "Undo", keys: "mod+z" },
  shortcuts.Command { id: Command.redo, label: "Redo", keys: "mod+shift+z" },
]

view Page() {
  var listener = shortcuts.Listener()

  fn press(key: KeyEvent) {
    match @listener.press(key, commands) {
      some(:undo) => studio.undo_step()
      some(:redo) => studio.redo_step()
      none => {}
    }
  }

  <div class="studio" on.keydown={press(event)}>
    <Masthead/>
    <main>
      <div class="top"><Choices/></div>
      <div class="previews">
        <Preview theme={studio.light}/>
        <Preview theme={studio.dark}/>
      </div>
      <div class="beside"><Inspector/></div>
      <Results/>
    </main>
    <dialog.ConfirmDialog/>
    <toasts.ToastList/>
    <tooltips.Tooltips/>
  </div>
}
