// Finds the pin behind a failure, and a color that it could have instead. These only advise, since
// nobody but the designer may move a pin.
import ./pairings { failures }
import ./ramp { darkest }
import ./rgb { Rgb }
import ./roles { Role }
import ./theme { Theme }

// The pin whose removal would leave `failing` in the fewest failures. It has to help both that role
// and the theme as a whole.
pub fn costliest_pin(theme: Theme, failing: Role) -> Role? {
  suspects = theme.design.roles().filter(role => cost_of(theme, role) > 0)
  outcomes = suspects.map(role => (role, failures_of(theme.with_pin(role, none), failing)))
  (pin, left) = try outcomes.min_by(outcome => outcome.1)
  if left < failures_of(theme, failing) { pin } else { none }
}

// How many more pairings fail because this role is pinned.
pub fn cost_of(theme: Theme, role: Role) -> Int {
  failing = failures(theme).size
  if failing == 0 or not theme.is_pinned(role) { return 0 }
  max(failing - failures_with(theme, role, none), 0)
}

// The nearest lighter or darker shade of a pin that does as well as having no pin there.
pub fn better_pin(theme: Theme, role: Role) -> Rgb? {
  goal = failures_with(theme, role, none)
  pin = theme.swatch(role)
  levels = List.filled_by(darkest + 1, level => level).sorted_by(level => (level - pin.level).abs())
  shades = levels.map(level => pin.wish.ramp.shades[level])
  shades.first_where(shade => failures_with(theme, role, shade) <= goal)
}

fn failures_of(theme: Theme, role: Role) -> Int {
  failures(theme).count(failure => failure.involves(role))
}

fn failures_with(theme: Theme, role: Role, pin: Rgb?) -> Int {
  failures(theme.with_pin(role, pin)).size
}
