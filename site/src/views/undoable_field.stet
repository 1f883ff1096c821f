// A text field whose typing is apart from the design's history. Escape or Ctrl+Z drops the typing,
// and with none to drop, the undo keys act on the design.
import ../undo_keys

// `on.drop` has to put `typed` back to what it was. `on.type` comes after any other input.
pub view UndoableField(edit typed: Text, has_typing: Bool, on.type, on.drop, ...input) {
  // The browser's own undo only drops the typing, or it could bring back an older text to be taken.
  fn note_input(kind: Str) {
    if kind is "historyUndo" | "historyRedo" { on.drop() } else { on.type() }
  }

  fn press(key: KeyEvent) {
    if not has_typing { undo_keys.press(KeyEvent { ..key, in_text_field: false }) }
  }

  <input
    autocomplete="off"
    spellcheck="false"
    value={edit @typed}
    on.input={note_input(event.input_type)}
    on.keydown={press(event)}
    on.keydown.escape={on.drop()}
    ...
  />
}
