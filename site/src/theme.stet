// Works out a theme from a design, one role at a time, from the page upward.
import ./contrast
import ./design { Design, Mode, Target, mark_contrast }
import ./families { Ramps }
import ./fitting { fit, stands_out }
import ./promises {
  are_untroubled, followed_pin, follows_leader, is_readable, is_untroubled, keeps_pins, keeps_rules,
  is_settled, stands_off, stays_settled, strongest_ink_is_readable,
}
import ./ramp { Level, darkest, level_of }
import ./recipes
import ./rgb { Rgb, black, white }
import ./roles { Role, sits_on }
import ./surfaces
import ./swatch { Swatch, Swatches, Wish, tone_of }

pub type Theme {
  pub readonly design: Design,
  pub readonly mode: Mode,
  ramps: Ramps,
  swatches: Swatches,
}
  claim every role: Role {
    if @design.has(role) { @swatches.has(role) }
  }
  claim every role, _ in @swatches {
    every below in sits_on(role) { @swatches.has(below) }
  }
  claim every role, swatch in @swatches { keeps_rules(@design, @mode, role, swatch, @swatches) }
  claim every role, swatch in @swatches {
    follows_leader(@design, @mode, role, swatch.color, @swatches)
  }
  claim every role, swatch in @swatches {
    stands_off(@design, @mode, role, swatch.color, @swatches)
  }
  claim if @design.has_no_pins(@mode) { are_untroubled(@design, @mode, @swatches) }

pub fn Theme.new(design: Design, mode: Mode) -> Theme {
  claim identical(result.design, design) and result.mode == mode

  pins = design.roles().filter_map(role => design.pinned(mode, role))
  work_out(design, mode, Ramps(design.brand, design.warmth, pins))
}

// The theme as it would be if a role had this pin, or none. It's quick, since it shares the ramps.
pub fn Theme.with_pin(self, role: Role, pin: Rgb?) -> Theme {
  var design = copy @design
  design.set_pin(@mode, role, pin)
  work_out(design, @mode, @ramps)
}

fn work_out(design: Design, mode: Mode, ramps: Ramps) -> Theme {
  claim identical(result.design, design) and result.mode == mode

  var swatches: Swatches = Map()
  order = design.roles().sorted_by(role => height(design, role))
  for at, role in order {
    invariant every done in order[..at] { swatches.has(done) }
    invariant every done, swatch in swatches { is_settled(design, mode, done, swatch, swatches) }

    spec before = swatches
    swatch = settle(design, mode, role, ramps, swatches)
    swatches[role] = swatch
    prove every done, had in swatches { is_settled(design, mode, done, had, swatches) } by {
      stays_settled(design, mode, done, had, before, swatches)
    }
  }

  Theme { design, mode, ramps, swatches }
}

// A surface of the designer's own is settled after the standard roles, and after all that's beneath
// it.
fn height(design: Design, role: Role) -> Int {
  if role.owner() is some(id) { surfaces.beneath(design.surfaces, id).size } else { 0 }
}

pub fn Theme.swatch(self, role: Role) -> read Swatch { @swatches[role] }

pub fn Theme.color(self, role: Role) -> Rgb { @swatches[role].color }

pub fn Theme.is_pinned(self, role: Role) -> Bool { @design.pinned(@mode, role) is not none }

pub proof fn pin_is_kept(theme: Theme, role: Role) {
  require theme.design.has(role)
  claim if theme.design.pinned(theme.mode, role) is some(pin) { theme.color(role) == pin }
}

pub proof fn free_surface_has_room(theme: Theme, role: Role, surface: Role) {
  require theme.design.has(role) and sits_on(role).has(surface) and not theme.is_pinned(surface)
  claim contrast.ratio(white, theme.color(surface)) >= theme.design.target
    or contrast.ratio(black, theme.color(surface)) >= theme.design.target

  prove surface.kind == :surface
  prove keeps_rules(theme.design, theme.mode, surface, theme.swatches[surface], theme.swatches)
}

pub proof fn free_role_is_fitted(theme: Theme, role: Role, surface: Role) {
  require theme.design.has(role) and role.is_checked() and not theme.is_pinned(role)
  require sits_on(role) == [surface]

  spec needed = theme.design.needed_by(role)
  spec background = theme.color(surface)
  claim contrast.ratio(theme.color(role), background) >= needed
    or (contrast.ratio(white, background) < needed and contrast.ratio(black, background) < needed)

  prove keeps_rules(theme.design, theme.mode, role, theme.swatches[role], theme.swatches)
}

fn settle(design: Design, mode: Mode, role: Role, ramps: Ramps, settled: Swatches) -> Swatch {
  require not settled.has(role) and every below in sits_on(role) { settled.has(below) }
  proved require every done, swatch in settled { is_settled(design, mode, done, swatch, settled) }
  claim is_settled(design, mode, role, result, settled)

  prove keeps_pins(design, mode, settled)
  prove if design.has_no_pins(mode) { are_untroubled(design, mode, settled) }
  ground = if sits_on(role).first() is some(home) { settled[home].wish.tone } else { mode }
  if design.pinned(mode, role) is some(pin) { return pinned_swatch(role, pin, ground, ramps) }
  if readable_leader(design, mode, role, settled) is some(leader) {
    return Swatch { ..leader, wish: Wish { ..leader.wish, tone: ground } }
  }

  wish = recipes.wish_for(design, mode, role, ground, ramps, settled)
  if design.solid_base(role) is some(base) {
    level = fit_solid(wish, settled[base].color, design.target)
    return Swatch { color: wish.ramp.shades[level], level, wish }
  }

  others = neighbors(role, wish.tone, settled)
  prove if role.is_checked() {
    every color: Rgb {
      stands_out(color, others, design.needed_by(role)) == is_readable(design, role, color, settled)
    }
  }

  level = fit(wish.ramp, wish.level, others, design.needed_by(role))
  swatch = Swatch { color: wish.ramp.shades[level], level, wish }
  prove if role.is_checked() and are_untroubled(design, mode, settled) {
    is_readable(design, role, ground.strongest_ink, settled)
  } by {
    strongest_ink_is_readable(design, mode, role, ground, settled)
  }

  prove keeps_rules(design, mode, role, swatch, settled)
  prove follows_leader(design, mode, role, swatch.color, settled)
  prove if design.has_no_pins(mode) { is_untroubled(design, mode, role, swatch, settled) }

  swatch
}

// Moves a solid fill toward black or white, until it leaves room for its text and stands out from
// its base.
fn fit_solid(wish: Wish, base: Rgb, target: Target) -> Level {
  claim contrast.ratio(wish.ramp.shades[result], wish.tone.strongest_ink) >= target
  claim if wish.tone != tone_of(base) { contrast.ratio(wish.ramp.shades[result], base) >= 300 }

  proof contrast.black_or_white_is_readable(base)
  (end, step) = if wish.tone == :dark { (darkest, 1) } else { (0, -1) }
  var level = wish.level
  while level != end {
    shade = wish.ramp.shades[level]
    has_room = contrast.ratio(shade, wish.tone.strongest_ink) >= target
    if has_room and contrast.ratio(shade, base) >= mark_contrast { break }
    level += step
  }

  level
}

// The pin that a role follows, if that meets the target where the role sits.
fn readable_leader(design: Design, mode: Mode, role: Role, settled: Swatches) -> Swatch? {
  proved require keeps_pins(design, mode, settled)
  claim if result is some(leader) {
    role.kind == :text
      and followed_pin(design, mode, role) == leader.color
      and is_readable(design, role, leader.color, settled)
  } else if followed_pin(design, mode, role) is some(pin) {
    not is_readable(design, role, pin, settled)
  }

  leader = try design.pinned_leader(mode, role)
  pin = settled[leader]
  for below in sits_on(role) {
    if contrast.ratio(pin.color, settled[below].color) < design.target { return none }
  }

  pin
}

fn pinned_swatch(role: Role, color: Rgb, ground: Mode, ramps: Ramps) -> Swatch {
  claim result.color == color

  level = level_of(color)
  tone = if role.kind == :surface { tone_of(color) } else { ground }
  Swatch {
    color,
    level,
    wish: Wish { source: :pin(role), ramp: ramps.through(color), level, tone },
  }
}

// The colors that a role has to stand out from. A surface is settled before its text, so it only
// has to leave room for the strongest text that could go on it.
fn neighbors(role: Role, tone: Mode, settled: Swatches) -> List<Rgb> {
  match role.kind {
    :surface => [tone.strongest_ink]
    :text | :mark => sits_on(role).map(below => settled[below].color)
    :divider => []
  }
}
