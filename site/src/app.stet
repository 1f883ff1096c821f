import widgets/dialog
import widgets/toasts
import widgets/tooltips
import ./saving
import ./sharing
import ./studio
import ./undo_keys
import ./views/choices { Choices }
import ./views/color_field { ColorField }
import ./views/inspector { Inspector }
import ./views/masthead { Masthead }
import ./views/name_field { NameField }
import ./views/preview { Preview }
import ./views/results { Results }
import ./views/surface_editor { SurfaceEditor }
import ./views/undoable_field { UndoableField }

// These are the only public functions of studio and saving that can change a pin or a surface. The
// controls for the brand, the warmth and the target reach none of them, apart from a color field's
// ways of taking a change back, and nor do the previews or the tables of results.
claim never uses studio.set_pin except [Inspector]
claim never uses studio.put_surface except [SurfaceEditor]
claim never uses studio.remove_surface except [SurfaceEditor]
claim never uses studio.replace_design except [Masthead, sharing.open_link]
claim never uses studio.take_in except [saving.catch_up]
claim never uses saving.catch_up except [sharing.open_link, saving.save, saving.follow_other_tab]
claim never uses studio.undo_step except [Masthead, UndoableField, press_on_page]
claim never uses studio.redo_step except [Masthead, UndoableField, press_on_page]
claim never uses studio.cancel_step except [Choices, Inspector]
claim never uses UndoableField except [ColorField, NameField]
claim never uses ColorField except [Choices, Inspector]
claim never uses NameField except [SurfaceEditor]

// This is private so that the claims let off the page's own handler, and no view inside it.
fn press_on_page(key: KeyEvent) { undo_keys.press(key) }

view Page() {
  <div class="studio" on.keydown={press_on_page(event)}>
    <Masthead/>
    <main>
      <div class="top"><Choices/></div>
      <div class="previews">
        <Preview theme={studio.light}/>
        <Preview theme={studio.dark}/>
      </div>
      <div class="beside"><Inspector/></div>
      <SurfaceEditor/>
      <Results/>
    </main>
    <dialog.ConfirmDialog/>
    <toasts.ToastList/>
    <tooltips.Tooltips/>
  </div>
}
