import widgets/dialog
import widgets/shortcuts
import widgets/toasts
import widgets/tooltips
import ./sharing
import ./studio
import ./views/choices { Choices }
import ./views/inspector { Inspector }
import ./views/masthead { Masthead }
import ./views/preview { Preview }
import ./views/results { Results }

// These are studio's only public functions that can change a pin. The controls for the brand, the
// warmth and the target reach none of them, and nor do the previews or the tables.
claim never uses studio.set_pin except [Inspector]
claim never uses studio.replace_design except [Masthead, sharing.open_link]
claim never uses studio.undo_step except [Masthead, run_command]
claim never uses studio.redo_step except [Masthead, run_command]

type Command = undo | redo

const commands = [
  shortcuts.Command { id: Command.undo, label: "Undo", keys: "mod+z" },
  shortcuts.Command { id: Command.redo, label: "Redo", keys: "mod+shift+z" },
]

fn run_command(command: Command) {
  match command {
    :undo => studio.undo_step()
    :redo => studio.redo_step()
  }
}

view Page() {
  var listener = shortcuts.Listener()

  fn press(key: KeyEvent) {
    if @listener.press(key, commands) is some(command) { run_command(command) }
  }

  <div class="studio" on.keydown={press(event)}>
    <Masthead/>
    <main>
      <div class="top"><Choices/></div>
      <div class="previews">
        <Preview theme={studio.light}/>
        <Preview theme={studio.dark}/>
      </div>
      <div class="beside"><Inspector/></div>
      <Results/>
    </main>
    <dialog.ConfirmDialog/>
    <toasts.ToastList/>
    <tooltips.Tooltips/>
  </div>
}
