// A color to pick or to type. Text that isn't a color changes nothing, and stays to be corrected.
import ../rgb { Rgb }
import ../undo_keys

type Entry = settled | edited | refused

// `on.pick` comes again and again while the picker is open, and `on.finish` before and after that.
// `on.cancel` takes back the picks since the last `on.finish`.
pub view ColorField(label: Str, color: Rgb, on.pick: Rgb, on.finish, on.cancel) {
  var typed = color.hex()
  var entry = Entry.settled
  var opened_with: Rgb? = none

  task follow_color {
    restart on color

    show_color()
  }

  fn show_color() { (@typed, @entry) = (color.hex(), :settled) }

  fn accept(text: Str) {
    if Rgb.parse(text) is some(picked) {
      (@typed, @entry) = (picked.hex(), :settled)
      on.pick(picked)
    } else {
      @entry = :refused
    }
  }

  fn open_picker() {
    @opened_with = color
    on.finish()
  }

  // A picker that closes on its first color sends no event, so this cancels as soon as it's there.
  fn move_picker(text: Str) {
    if @opened_with is none { open_picker() }
    if Rgb.parse(text) == @opened_with { on.cancel() } else { accept(text) }
  }

  fn close_picker() {
    @opened_with = none
    on.finish()
  }

  // The browser's own undo only drops the typing, or it could bring back an older color to pin.
  fn note_input(kind: Str) {
    if kind is "historyUndo" | "historyRedo" { show_color() } else { @entry = :edited }
  }

  // With no typing to take back, the undo keys act on the design.
  fn press(key: KeyEvent) {
    if @entry == :settled { undo_keys.press(KeyEvent { ..key, in_text_field: false }) }
  }

  // The browser's change event won't do, since typing the color that a role has should still pin
  // it.
  fn finish_typing() {
    if @entry != :edited { return }
    accept(copy @typed)
    on.finish()
  }

  <div class="color-field">
    <input
      type="color"
      aria-label="Pick {label.lower_ascii()}"
      value={color.hex()}
      on.click={open_picker()}
      on.input={move_picker(value)}
      on.change={close_picker()}
    />
    <input
      class="code"
      aria-label={label}
      aria-invalid={if @entry == :refused { "true" }}
      autocomplete="off"
      spellcheck="false"
      value={edit @typed}
      on.input={note_input(event.input_type)}
      on.keydown={press(event)}
      on.blur={finish_typing()}
      on.keydown.enter={finish_typing()}
      on.keydown.escape={show_color()}
    />
    if @entry == :refused {
      <p role="alert">"That isn't a solid color. Try #3b82f6, tomato or rgb(0 90 70)."</p>
    }
  </div>
}
