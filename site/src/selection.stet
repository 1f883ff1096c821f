// The role that the inspector shows.
import ./design { Mode }
import ./roles { Role }
import ./studio
import ./rgb { Rgb }

pub var mode = Mode.light
pub var role = Role.sidebar

// This is false until someone picks a role, and again once they close the inspector on a phone.
pub var is_active = false

pub live theme = studio.theme_for(@mode)

pub fn select(mode: Mode, role: Role) { (@mode, @role, @is_active) = (mode, role, true) }

// Pins the selected role, or frees it if `color` is none, as one step.
pub fn pin(color: Rgb?) {
  studio.set_pin(@mode, @role, color)
  studio.end_step()
}

pub fn close() { @is_active = false }

pub fn is_selected(mode: Mode, role: Role) -> Bool {
  @is_active and @mode == mode and @role == role
}
