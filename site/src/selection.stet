// The role that the inspector shows.
import browser
import ./design { Mode }
import ./roles { Role }
import ./studio
import ./rgb { Rgb }

pub var mode = Mode.light
var chosen = Role.sidebar

// A role goes with its surface, whether that's removed here, by Undo or in another tab.
live is_gone = not studio.current.has(@chosen)
pub live role = if @is_gone { Role.sidebar } else { @chosen }

// This is false until someone picks a role, and again once they close the inspector on a phone.
var is_open = false
pub live is_active = @is_open and not @is_gone

pub live theme = studio.theme_for(@mode)

pub fn select(mode: Mode, role: Role) { (@mode, @chosen, @is_open) = (mode, role, true) }

// Selects a role from a list, and takes the keyboard to the inspector.
pub fn open(mode: Mode, role: Role) {
  select(mode, role)
  Window.focus("inspector")
}

// Selects the innermost part of a preview under a click. In a narrow window the inspector covers
// the lower half, so a part down there is scrolled up.
pub fn select_clicked(click: PointerEvent, mode: Mode, role: Role) {
  click.stop_propagation()
  select(mode, role)
  overshoot = click.client_y - 0.4 * F64(Window.size().1)
  if overshoot > 0.0 and Window.matches_media("(max-width: 999px)") {
    window.scroll_by(0.0, overshoot)
  }
}

// Pins the selected role, or frees it if `color` is none, as one step.
pub fn pin(color: Rgb?) {
  studio.set_pin(@mode, @role, color)
  studio.end_step()
}

pub fn close() { @is_open = false }

pub fn is_selected(mode: Mode, role: Role) -> Bool {
  @is_active and @mode == mode and @role == role
}
