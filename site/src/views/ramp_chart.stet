// Each ramp as a strip, with the light theme's roles stacked above it and the dark theme's below.
import widgets/list_keys
import ../families { Family }
import ../origins
import ../ramp { Level, darkest, shade_number }
import ../roles { Role }
import ../selection
import ../studio
import ../theme { Theme }
import ./preview { ModeIcon }

const levels_per_column = 5
const column_count = darkest / levels_per_column + 1

pub view RampChart() {
  <p class="muted">
    "Each role takes a shade from a ramp. Squares are surfaces, and dots are what's drawn on them. "
    "Raise the contrast target to watch them move apart."
  </p>
  for family in Family.all {
    <div class="ramp" role="group" aria-label="{family.title} ramp" data-family={family.name}>
      <Markers theme={studio.light} family={family}/>
      <h3>{family.title}</h3>
      <Strip family={family}/>
      <Markers theme={studio.dark} family={family}/>
    </div>
  }
  if not studio.current.pins.is_empty() {
    <p class="muted">
      "Pins, and the roles that take their shades from them, aren't on these ramps."
    </p>
  }
}

// A strip is one stop for Tab, and the arrow keys go along it.
view Strip(family: Family) {
  var current: Size = column_count / 2

  fn press(key: KeyEvent) {
    move = list_keys.move_for(key.key, :row) else return
    column = list_keys.item_after(move, @current, column_count, :stop, _ => true) else return
    key.prevent_default()
    Window.focus("shade-{family.name}-{column}")
  }

  <div
    class="track strip"
    role="group"
    aria-label="{family.title} shades"
    on.keydown={press(event)}
  >
    for column in 0..column_count {
      level = column * levels_per_column
      color = studio.ramps.get(family).shades[level]
      label = "{family.title} {shade_number(level)}: {color.hex()}"
      <i
        id="shade-{family.name}-{column}"
        role="img"
        tabindex={if column == @current { 0 } else { -1 }}
        aria-label={label}
        data-tip={label}
        style.background-color="{color.css()}"
        on.focus={@current = column}
      ></i>
    }
  </div>
}

view Markers(theme: Theme, family: Family) {
  live roles =
    theme.design.roles().filter(role => theme.swatch(role).wish.source == :family(family))

  <span class="side-icon muted" class.above={theme.mode == :light}>
    <ModeIcon mode={theme.mode}/>
  </span>
  <div class="track" class.above={theme.mode == :light}>
    for level in 0..=darkest by levels_per_column {
      <div class="pile">
        for role in @roles if nearest_column(theme.swatch(role).level) == level key role {
          <Marker theme={theme} role={role}/>
        }
      </div>
    }
  </div>
}

view Marker(theme: Theme, role: Role) {
  label = "{theme.design.title(role)} in {theme.mode.name}: {origins.origin(theme, role)}"

  <button
    class="plain marker"
    class.square={role.kind == :surface}
    aria-label={label}
    aria-pressed={selection.is_selected(theme.mode, role)}
    data-tip={label}
    style.background-color="{theme.color(role).css()}"
    on.click={selection.open(theme.mode, role)}
  ></button>
}

fn nearest_column(level: Level) -> Int {
  (level + levels_per_column / 2) / levels_per_column * levels_per_column
}
