// Decides what the inspector advises about a role, and finds a color that a pin could have instead.
// These only advise, since nobody but the designer may move a pin.
import ./pairings { Pairing, failures, measure }
import ./ramp { darkest }
import ./rgb { Rgb }
import ./roles { Role }
import ./theme { Theme }

pub type Advice =
  | costly_pin(Int)  // The role's own pin makes this many more pairings fail than Auto would.
  | own_pin  // Its own pin is in the way of a failure, though Auto would fail as many others.
  | other_pin(Role)  // That role's pin is in this one's way.
  | several_pins  // No one pin's freeing would mend any of the role's failures.

// What freeing a pin would do: the failures that it would mend, and all those that would be left.
// `cost` is how many more there are with the pin than without it, which may be zero or less.
pub type Freeing { pin: Role, mended: List<Pairing>, left: List<Pairing>, cost: Int }

// It's none unless the role is pinned, and freeing it would mend a failure.
fn freeing_of(theme: Theme, failing: [Pairing], pin: Role) -> Freeing? {
  if failing.is_empty() or not theme.is_pinned(pin) { return none }
  freed = theme.with_pin(pin, none)
  mended = failing.filter(failure => measure(freed, failure.role, failure.surface).passes())
  if mended.is_empty() { return none }
  left = failures(freed)
  Freeing { pin, mended, left, cost: failing.size - left.size }
}

pub type Freeings = Frozen<List<Freeing>>

// This is slow, since it works out a theme for every pin.
pub fn search_pins(theme: Theme) -> Freeings {
  failing = failures(theme)
  Frozen.of(theme.design.roles().filter_map(role => freeing_of(theme, failing, role)))
}

// All that's said about a role, in order. `search` gives the theme's `search_pins`, so that a
// caller can keep that for all the roles. It isn't called for a role whose own pin is costly, or
// for one that neither fails nor has a pin in the way.
pub fn advice_for(theme: Theme, role: Role, search: fn() -> Freeings) -> List<Advice> {
  failing = failures(theme)
  own = freeing_of(theme, failing, role)
  lead = lead_for(role, own, failing, search)

  // Whoever is sent here from another role has to find an offer.
  match lead {
    some(:other_pin(pin)) if is_led_to(own, failing, search) => [:other_pin(pin), :own_pin]
    none | some(:several_pins) if is_led_to(own, failing, search) => [:own_pin]
    some(only) => [only]
    none => []
  }
}

// Where the advice leads from a role. `own` is the freeing of that role's own pin.
fn lead_for(
  role: Role,
  own: read Freeing?,
  failing: [Pairing],
  search: fn() -> Freeings,
) -> Advice? {
  // These two come first, and spare the search of every pin.
  if own is some(freeing) and freeing.cost > 0 { return :costly_pin(freeing.cost) }
  if involving(failing, role) == 0 { return none }

  freeings = search()
  pin = pin_helping_role_and_theme(role, failing, freeings)
    else pin_helping_role_at_a_price(role, freeings)
    else return :several_pins
  if pin == role { :own_pin } else { :other_pin(pin) }
}

// Whether another role leads to a role's pin, from a failure that freeing that pin would mend.
fn is_led_to(own: Freeing?, failing: [Pairing], search: fn() -> Freeings) -> Bool {
  freeing = own else return false
  freeings = search()
  freeing.mended.any(failure => [failure.role, failure.surface].any(role => {
    theirs: read Freeing? = freeings.first_where(other => other.pin == role)
    lead_for(role, theirs, failing, search) == some(:other_pin(freeing.pin))
  }))
}

// Of the pins whose freeing would leave the theme with fewer failures, the one that would leave
// this role in the fewest. It's none unless that's fewer than now.
fn pin_helping_role_and_theme(role: Role, failing: [Pairing], freeings: [Freeing]) -> Role? {
  costly = freeings.filter(freeing => freeing.cost > 0)
  best = try costly.min_by(freeing => involving(freeing.left, role))
  if involving(best.left, role) < involving(failing, role) { best.pin } else { none }
}

// A pin whose freeing would mend a failure of this role, though other pairings would then fail.
fn pin_helping_role_at_a_price(role: Role, freeings: [Freeing]) -> Role? {
  menders = freeings.filter(freeing => involving(freeing.mended, role) > 0)
  menders.min_by(it => (involving(it.left, role), it.pin != role, it.left.size))?.pin
}

fn involving(failing: [Pairing], role: Role) -> Int {
  failing.count(failure => failure.involves(role))
}

// The nearest lighter or darker shade of a pin that leaves fewer failures than there are now, and
// does as well as having no pin there.
pub fn better_pin(theme: Theme, role: Role) -> Rgb? {
  goal = min(failures(theme).size - 1, failures_with(theme, role, none))
  pin = theme.swatch(role)
  levels = List.filled_by(darkest + 1, level => level).sorted_by(level => (level - pin.level).abs())
  shades = levels.map(level => pin.wish.ramp.shades[level])
  shades.first_where(shade => failures_with(theme, role, shade) <= goal)
}

fn failures_with(theme: Theme, role: Role, pin: Rgb?) -> Int {
  failures(theme.with_pin(role, pin)).size
}
