// A color to pick or to type.
import ../rgb { Rgb }
import ./undoable_field { UndoableField }

// `on.pick` comes again and again while the picker is open, and `on.finish` before and after that.
// `on.cancel` takes back the picks since the last `on.finish`.
pub view ColorField(label: Str, color: Rgb, on.pick: Rgb, on.finish, on.cancel) {
  <div class="color-field">
    <Picker
      label={label}
      color={color}
      on.pick={on.pick(value)}
      on.finish={on.finish()}
      on.cancel={on.cancel()}
    />
    <TypedColor label={label} color={color} on.pick={on.pick(value)} on.finish={on.finish()}/>
  </div>
}

view Picker(label: Str, color: Rgb, on.pick: Rgb, on.finish, on.cancel) {
  var opened_with: Rgb? = none

  fn open() {
    @opened_with = color
    on.finish()
  }

  // A picker that closes on its first color sends no event, so this cancels as soon as it's there.
  fn move_to(hex: Str) {
    if @opened_with is none { open() }
    picked = Rgb.parse(hex) else panic("a picker's value is always a color")
    if picked == @opened_with { on.cancel() } else { on.pick(picked) }
  }

  fn close() {
    @opened_with = none
    on.finish()
  }

  <input
    type="color"
    aria-label="Pick {label.lower_ascii()}"
    value={color.hex()}
    on.click={open()}
    on.input={move_to(value)}
    on.change={close()}
  />
}

type Entry = settled | edited | refused

// Text that isn't a color changes nothing, and stays to be corrected.
view TypedColor(label: Str, color: Rgb, on.pick: Rgb, on.finish) {
  var typed = color.hex()
  var entry = Entry.settled

  task follow_color {
    restart on color

    show(color)
  }

  fn show(shown: Rgb) { (@typed, @entry) = (shown.hex(), :settled) }

  // The browser's change event won't do, since typing the color that a role has should still pin
  // it.
  fn finish_typing() {
    if @entry != :edited { return }
    if Rgb.parse(@typed) is some(picked) {
      show(picked)
      on.pick(picked)
    } else {
      @entry = :refused
    }

    on.finish()
  }

  <UndoableField
    class="code"
    aria-label={label}
    aria-invalid={if @entry == :refused { "true" }}
    typed={edit @typed}
    has_typing={@entry != :settled}
    on.type={@entry = :edited}
    on.drop={show(color)}
    on.blur={finish_typing()}
    on.keydown.enter={finish_typing()}
  />
  if @entry == :refused {
    <p role="alert">"That isn't a solid color. Try #3b82f6, tomato or rgb(0 90 70)."</p>
  }
}
