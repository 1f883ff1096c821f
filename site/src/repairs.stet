// Finds the pin behind a failure, and a color that it could have instead. These only advise, since
// nobody but the designer may move a pin.
import ./pairings { Pairing, failures, measure }
import ./ramp { darkest }
import ./rgb { Rgb }
import ./roles { Role }
import ./theme { Theme }

// What freeing a pin would do: the failures that it would mend, and all those that would be left.
data Freeing { pin: Role, mended: List<Pairing>, left: List<Pairing> }

// A theme's failures, and each pin whose freeing would mend one. Finding them takes a theme for
// every pin, so it's done once for all the roles.
pub type Suspects { failing: List<Pairing>, freeings: List<Freeing> }

pub fn Suspects.new(theme: Theme) -> Suspects {
  failing = failures(theme)
  freeings = theme.design.roles().filter_map(role => freeing_of(theme, failing, role))
  Suspects { failing, freeings }
}

// The pin that a role's failures lead to, which may be its own. It's none if no one pin's freeing
// would mend any of them.
pub fn Suspects.lead_for(self, role: Role) -> Role? {
  if @costly().any(freeing => freeing.pin == role) { return role }
  @costliest_pin(role) else @mending_pin(role)
}

// Whether any failing role leads to this pin.
pub fn Suspects.is_blamed(self, pin: Role) -> Bool {
  freeing = @freeings.first_where(it => it.pin == pin) else return false
  freeing.mended.any(failure => @lead_for(failure.role) == pin or @lead_for(failure.surface) == pin)
}

fn Suspects.costly(self) -> List<Freeing> {
  @freeings.filter(freeing => freeing.left.size < @failing.size)
}

// The pin whose removal would leave a role in the fewest failures. It has to help both that role
// and the theme as a whole.
fn Suspects.costliest_pin(self, role: Role) -> Role? {
  costly = @costly()
  best = try costly.min_by(freeing => involving(freeing.left, role))
  if involving(best.left, role) < involving(@failing, role) { best.pin } else { none }
}

// A pin whose removal would mend a failure of this role, though others would then fail.
fn Suspects.mending_pin(self, role: Role) -> Role? {
  menders = @freeings.filter(freeing => involving(freeing.mended, role) > 0)
  menders.min_by(it => (involving(it.left, role), it.pin != role, it.left.size))?.pin
}

// How many more pairings fail because this role is pinned.
pub fn cost_of(theme: Theme, role: Role) -> Int {
  failing = failures(theme).size
  if failing == 0 or not theme.is_pinned(role) { return 0 }
  max(failing - failures_with(theme, role, none), 0)
}

// Whether freeing this role would mend any failure, whatever else it would do.
pub fn is_in_the_way(theme: Theme, role: Role) -> Bool {
  freeing_of(theme, failures(theme), role) is not none
}

// The nearest lighter or darker shade of a pin that leaves fewer failures than there are now, and
// does as well as having no pin there.
pub fn better_pin(theme: Theme, role: Role) -> Rgb? {
  goal = min(failures(theme).size - 1, failures_with(theme, role, none))
  pin = theme.swatch(role)
  levels = List.filled_by(darkest + 1, level => level).sorted_by(level => (level - pin.level).abs())
  shades = levels.map(level => pin.wish.ramp.shades[level])
  shades.first_where(shade => failures_with(theme, role, shade) <= goal)
}

fn freeing_of(theme: Theme, failing: [Pairing], pin: Role) -> Freeing? {
  if failing.is_empty() or not theme.is_pinned(pin) { return none }
  freed = theme.with_pin(pin, none)
  mended = failing.filter(failure => measure(freed, failure.role, failure.surface).passes())
  if mended.is_empty() { none } else { Freeing { pin, mended, left: failures(freed) } }
}

fn involving(failing: [Pairing], role: Role) -> Int {
  failing.count(failure => failure.involves(role))
}

fn failures_with(theme: Theme, role: Role, pin: Rgb?) -> Int {
  failures(theme.with_pin(role, pin)).size
}
