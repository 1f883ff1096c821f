// The colors of a designer's own surfaces.
import random
import ./contrast { ratio }
import ./design { Design, Mode }
import ./families { Ramps }
import ./fixtures { any_design, any_surface, banner, having, tooltip, tower }
import ./pairings { failures, measure }
import ./plain_contrast { luminance }
import ./ramp { Ramp }
import ./rgb { Rgb, black, white }
import ./roles { Role, SurfaceId, own_roles, standard_roles }
import ./surfaces { OwnSurface }
import ./theme { Theme }

fn is_light(color: Rgb) -> Bool { luminance(color) > 0.18 }

test "a soft banner is like the page, and a solid tooltip is the other way round" {
  mode = each(Mode.light, Mode.dark)
  (before, theme) = (Theme(Design {}, mode), Theme(having([banner, tooltip]), mode))
  expect standard_roles.all(role => theme.color(role) == before.color(role))
  expect pairings.all(theme).size == 35 and failures(theme).is_empty()
  expect [Role.own_fill(1), :own_text(2)].all(
    role => is_light(theme.color(role)) == (mode == :light)
  )
  expect [Role.own_text(1), :own_fill(2)].all(
    role => is_light(theme.color(role)) == (mode == :dark)
  )
  expect ratio(theme.color(:own_fill(2)), theme.color(:card)) >= 300
}

test "a banner that's pinned blue passes at 4.5, and at 7 its white texts fail" {
  var design = having([banner, tooltip], [(:own_fill(1), 0x0064e1)])
  for mode in Mode.all {
    (before, after) = (Theme(having([banner, tooltip]), mode), Theme(design, mode))
    moved = design.roles().filter(role => before.color(role) != after.color(role))
    expect failures(after).is_empty() and moved == if mode == :light { own_roles(1) } else { [] }
  }

  design.target = 700
  failing = failures(Theme(design, :light))
  expect failing.map(failure => failure.role) == own_roles(1)[1..]
  expect failing.all(failure => failure.color == white and failure.ratio() == 537)
  expect failures(Theme(design, :dark)).is_empty()
}

test "text follows the nearest pin beneath it, or takes a lighter shade of that on a dark surface" {
  note = OwnSurface { id: 1, name: "note", base: :card, tint: :amber, fill: :soft }
  quote = OwnSurface { id: 2, name: "quote", base: :own_fill(1), tint: :gray, fill: :soft }
  (brown, blue) = (Rgb(0x5c3d00), Rgb(0x0969da))
  var design = having([note], [(:text, 0x333333), (:link, 0x0969da), (:own_fill(1), 0xfff8e0)])
  var theme = Theme(design, :light)
  expect theme.color(:own_text(1)) == Rgb(0x333333) and theme.color(:own_link(1)) == blue
  expect measure(theme, :own_link(1), :own_fill(1)).ratio() == 488

  design.put_surface(quote)
  design.set_pin(:light, :own_fill(2), white)
  design.set_pin(:light, :own_text(1), brown)
  theme = Theme(design, :light)
  for (role, pin, expected) in [(Role.own_text(2), brown, 989), (Role.own_link(2), blue, 519)] {
    expect theme.color(role) == pin and measure(theme, role, :own_fill(2)).ratio() == expected
  }

  design.set_pin(:light, :own_fill(2), Rgb(0x1f2937))
  theme = Theme(design, :light)
  expect failures(theme).is_empty()
  for (role, pin) in [(Role.own_text(2), brown), (Role.own_link(2), blue)] {
    color = theme.color(role)
    expect Ramp.through(pin).shades.has(color)
      and luminance(color) > luminance(pin)
      and color != white
  }
}

test "twelve solid surfaces pass each on the one before, and at 21 are black and white by turns" {
  mode = each(Mode.light, Mode.dark)
  theme = Theme(tower(), mode)
  strictest = Theme(Design { ..tower(), target: 2100 }, mode)
  expect pairings.all(theme).size == 65
    and failures(theme).is_empty()
    and failures(strictest).is_empty()
  for at, surface in tower().surfaces {
    expect ratio(theme.color(:own_fill(surface.id)), theme.color(surface.base)) >= 300
    expect strictest.color(:own_fill(surface.id))
      == if (at % 2 == 0) == (mode == :light) { black } else { white }
  }
}

test "each of twelve soft surfaces is a gentle step from the one before, and shows on it" {
  surfaces = tower().surfaces.map(surface => OwnSurface { ..surface, fill: :soft })
  theme = Theme(Design { target: each(300, 450, 700, 1200), surfaces }, each(Mode.light, Mode.dark))
  for surface in surfaces {
    expect 110 < ratio(theme.color(:own_fill(surface.id)), theme.color(surface.base)) < 160
  }
}

test "a free fill is a shade of its tint with room for its text, and a solid one stands out" (
  seed: u64,
  mode: Mode,
) {
  design = any_design(seed)
  (theme, ramps) = (Theme(design, mode), Ramps(design.brand, design.warmth))
  for surface in design.surfaces {
    if theme.is_pinned(:own_fill(surface.id)) { continue }
    (color, base) = (theme.color(:own_fill(surface.id)), theme.color(surface.base))
    expect ramps.get(surface.tint).shades.has(color)
    expect max(ratio(color, white), ratio(color, black)) >= design.target
    if surface.fill == :solid {
      expect ratio(color, base) >= 300
      expect (luminance(color) < luminance(base)) == (ratio(base, black) >= ratio(base, white))
    }
  }
}

// The nearest pin of one kind on `base` or beneath it. This goes by names, as the README does.
fn nearest_pin(design: Design, mode: Mode, base: Role, kind: Str) -> Rgb? {
  name = if base == :page { "{kind}" } else { "{design.slug(base)}_{kind}" }
  if design.role_for(name) is some(role) and design.pinned(mode, role) is some(pin) { return pin }
  match base {
    :page => none
    :own_fill(id) => nearest_pin(design, mode, design.surface(id).base, kind)
    else => nearest_pin(design, mode, :page, kind)
  }
}

test "free text has the nearest pin if that's readable, or else a shade of the right ramp" (
  seed: u64,
  mode: Mode,
) {
  design = any_design(seed)
  (theme, ramps) = (Theme(design, mode), Ramps(design.brand, design.warmth))
  for surface in design.surfaces {
    fill = theme.color(:own_fill(surface.id))
    for kind in ["text", "muted_text", "link"] {
      role = try design.role_for("own_{surface.id}_{kind}")
      if theme.is_pinned(role) { continue }
      var allowed = ramps.get(if kind == "link" { :brand } else { surface.tint }).shades
      if nearest_pin(design, mode, surface.base, kind) is some(pin) {
        allowed = if ratio(pin, fill) >= design.target { [pin] } else { Ramp.through(pin).shades }
      }

      expect allowed.has(theme.color(role))
      expect ratio(theme.color(role), fill)
        >= min(design.target, max(ratio(white, fill), ratio(black, fill)))
    }
  }
}

fn is_or_is_above(design: Design, upper: SurfaceId, lower: SurfaceId) -> Bool {
  upper == lower
    or (design.surface(upper).base is :own_fill(next) and is_or_is_above(design, next, lower))
}

test "adding, changing or removing a surface changes no color but its own and those above it" (
  seed: u64,
  is_removal: Bool,
  mode: Mode,
) {
  before = any_design(seed)
  var after = copy before, rng = random.new(seed +% 1)
  id = u32(rng.below(before.surfaces.size + if is_removal { 0 } else { 1 }))
  if is_removal {
    after.remove_surface(id)
  } else {
    surface = OwnSurface { ..any_surface(edit rng, id, before.surfaces), name: "changed" }
    _ = after.put_surface(surface) catch _ { expect after == before }
  }

  (was, now) = (Theme(before, mode), Theme(after, mode))
  for role in before.roles().filter(role => after.has(role)) {
    expect after.pinned(mode, role) == before.pinned(mode, role)
    if now.color(role) != was.color(role) {
      expect role.owner() is some(owner) and is_or_is_above(before, owner, id)
    }
  }
}
