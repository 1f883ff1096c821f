// A surface's name to type. `name` is what it has when nothing's been typed.
import ../undo_keys

pub view NameField(name: Str, edit typed: Text, ...input) {
  // The browser's own undo only drops the typing, or it could bring back an older name.
  fn note_input(kind: Str) {
    if kind is "historyUndo" | "historyRedo" { @typed = name }
  }

  // With no typing to take back, the undo keys act on the design.
  fn press(key: KeyEvent) {
    if @typed == name { undo_keys.press(KeyEvent { ..key, in_text_field: false }) }
  }

  <input
    autocomplete="off"
    autocapitalize="none"
    spellcheck="false"
    value={edit @typed}
    on.input={note_input(event.input_type)}
    on.keydown={press(event)}
    on.keydown.escape={@typed = name}
    ...
  />
}
