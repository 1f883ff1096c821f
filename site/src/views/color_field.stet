// A color to pick or to type. Text that isn't a color changes nothing, and stays to be corrected.
import ../rgb { Rgb }

// `on.pick` comes again and again while the picker is open, and `on.finish` once at the end.
pub view ColorField(label: Str, color: Rgb, on.pick: Rgb, on.finish) {
  var typed = color.hex()
  var is_refused = false

  task follow_color {
    restart on color

    show_color()
  }

  fn show_color() { (@typed, @is_refused) = (color.hex(), false) }

  fn accept(text: Str) {
    if Rgb.parse(text) is some(picked) {
      (@typed, @is_refused) = (picked.hex(), false)
      on.pick(picked)
    } else {
      @is_refused = true
    }
  }

  <div class="color-field">
    <input
      type="color"
      aria-label="Pick {label.lower_ascii()}"
      value={color.hex()}
      on.input={accept(value)}
      on.change={on.finish()}
    />
    <input
      class="code"
      aria-label={label}
      aria-invalid={if @is_refused { "true" }}
      autocomplete="off"
      spellcheck="false"
      value={edit @typed}
      on.change={
        accept(value)
        on.finish()
      }
      on.keydown.escape={show_color()}
    />
    if @is_refused {
      <p role="alert">"That isn't a solid color. Try #3b82f6, tomato or rgb(0 90 70)."</p>
    }
  </div>
}
