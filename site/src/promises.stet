// What's proved of every theme. These functions are only for claims, and never run. In each,
// `settled` has the swatches that have been worked out so far.
import ./contrast
import ./design { Design, Mode }
import ./rgb { Rgb, black, white }
import ./roles { Role, sits_on }
import ./swatch { Swatch, Swatches }

// A pinned role has exactly its pin's color. Any other surface leaves room for white or black text.
// Any other text or mark is readable wherever it sits, unless no shade of its ramp would be, not
// even white or black.
pub spec fn keeps_rules(
  design: Design,
  mode: Mode,
  role: Role,
  swatch: Swatch,
  settled: Swatches,
) -> Bool {
  if design.pinned(mode, role) is some(pin) { return swatch.color == pin }
  if role.kind == :surface {
    return contrast.ratio(swatch.color, swatch.wish.tone.strongest_ink) >= design.target
  }

  if not role.is_checked() or is_readable(design, role, swatch.color, settled) { return true }
  not is_readable(design, role, white, settled)
    and not is_readable(design, role, black, settled)
    and every shade in swatch.wish.ramp.shades { not is_readable(design, role, shade, settled) }
}

// One of the designer's solid surfaces that isn't pinned has 3 to 1 on what it sits on.
pub spec fn stands_off(
  design: Design,
  mode: Mode,
  role: Role,
  color: Rgb,
  settled: Swatches,
) -> Bool {
  base = design.solid_base(role) else return true
  design.pinned(mode, role) is not none
    or (settled.has(base) and contrast.ratio(color, settled[base].color) >= 300)
}

// A role that isn't pinned has exactly the pin of its first pinned leader, if that's readable.
pub spec fn follows_leader(
  design: Design,
  mode: Mode,
  role: Role,
  color: Rgb,
  settled: Swatches,
) -> Bool {
  pin = followed_pin(design, mode, role) else return true
  if design.pinned(mode, role) is none and is_readable(design, role, pin, settled) { color == pin }
}

pub spec fn followed_pin(design: Design, mode: Mode, role: Role) -> Rgb? {
  opaque

  leader = try design.leaders(role).first_where(other => design.pinned(mode, other) is not none)
  design.pinned(mode, leader)
}

pub spec fn keeps_pins(design: Design, mode: Mode, settled: Swatches) -> Bool {
  every role, swatch in settled {
    if design.pinned(mode, role) is some(pin) { swatch.color == pin }
  }
}

// This is why nothing fails without a pin. Every surface leaves room for its tone's strongest ink,
// and all but the buttons and the designer's own have the theme's tone, so that ink suits all of a
// role's surfaces at once.
pub spec fn is_untroubled(
  design: Design,
  mode: Mode,
  role: Role,
  swatch: Swatch,
  settled: Swatches,
) -> Bool {
  tone = swatch.wish.tone
  match role.kind {
    :surface => contrast.ratio(swatch.color, tone.strongest_ink) >= design.target
      and (tone == mode or role.group is :buttons | :own)
    :text | :mark => is_readable(design, role, swatch.color, settled)
    :divider => true
  }
}

pub spec fn are_untroubled(design: Design, mode: Mode, settled: Swatches) -> Bool {
  every role, swatch in settled { is_untroubled(design, mode, role, swatch, settled) }
}

pub spec fn is_readable(design: Design, role: Role, color: Rgb, settled: Swatches) -> Bool {
  every below in sits_on(role) {
    settled.has(below) and contrast.ratio(color, settled[below].color) >= design.needed_by(role)
  }
}

// All of the above, for one role.
pub spec fn is_settled(
  design: Design,
  mode: Mode,
  role: Role,
  swatch: Swatch,
  settled: Swatches,
) -> Bool {
  opaque

  (every below in sits_on(role) { settled.has(below) })
    and keeps_rules(design, mode, role, swatch, settled)
    and stands_off(design, mode, role, swatch.color, settled)
    and follows_leader(design, mode, role, swatch.color, settled)
    and (not design.has_no_pins(mode) or is_untroubled(design, mode, role, swatch, settled))
}

// Settling more roles can't unsettle one.
pub proof fn stays_settled(
  design: Design,
  mode: Mode,
  role: Role,
  swatch: Swatch,
  settled: Swatches,
  more: Swatches,
) {
  require is_settled(design, mode, role, swatch, settled)
  require every other, had in settled { more.has(other) and more[other].color == had.color }
  claim is_settled(design, mode, role, swatch, more)

  prove every color: Rgb {
    is_readable(design, role, color, more) == is_readable(design, role, color, settled)
  }
}

pub proof fn strongest_ink_is_readable(
  design: Design,
  mode: Mode,
  role: Role,
  ground: Mode,
  settled: Swatches,
) {
  require role.is_checked() and are_untroubled(design, mode, settled)
  require every below in sits_on(role) { settled.has(below) }
  require sits_on(role).size > 0 and ground == settled[sits_on(role)[0]].wish.tone
  claim is_readable(design, role, ground.strongest_ink, settled)

  // A role has one surface, or else several that all have the theme's tone.
  prove every below in sits_on(role) { below.kind == :surface }
  prove sits_on(role).size == 1
    or every below in sits_on(role) { below.group is not :buttons | :own }
}
