// All that a designer chooses. Both themes are worked out from this alone.
import json { Json }
import ./contrast { Ratio }
import ./ramp { Warmth }
import ./rgb { Rgb, black, white }
import ./roles { Role, SurfaceId, leaders, same_kind_on }
import ./surfaces { OwnSurface, OwnSurfaces, has_role }

pub table Mode | title: Str | strongest_ink: Rgb {
  light        | "Light"    | black
  dark         | "Dark"     | white
}

// The contrast that text has to have. WCAG's lowest minimum is 3 to 1.
pub type Target = Int where 300 <= it <= contrast.greatest

// WCAG asks this much of edges and shapes, whatever it asks of text.
pub const mark_contrast = 300

pub data Design {
  brand: Rgb = Rgb(0x5b4bd6),
  warmth: Warmth = 20,
  target: Target = 450,
  pins: Map<(Mode, Role), Rgb> = Map(),
  surfaces: OwnSurfaces = [],
} where every place, _ in pins { has_role(surfaces, place.1) }

pub Design is Json

// Every role that the design has, in the order of the exports.
pub fn Design.roles(self) -> List<Role> { surfaces.roles_with(@surfaces) }

pub fn Design.has(self, role: Role) -> Bool { has_role(@surfaces, role) }

// The name that a role is exported under, such as "pressed-button".
pub fn Design.token(self, role: Role) -> Text { surfaces.token(@surfaces, role) }

// A role's name for people, such as "Pressed button".
pub fn Design.title(self, role: Role) -> Text {
  words = @token(role).replace("-", " ")
  words[..1].upper_ascii() + words[1..]
}

// A role's name in links and in markup, such as "pressed_button".
pub fn Design.slug(self, role: Role) -> Text { @token(role).replace("-", "_") }

pub fn Design.role_for(self, slug: Str) -> Role? {
  @roles().first_where(role => @slug(role) == slug)
}

pub fn Design.pinned(self, mode: Mode, role: Role) -> Rgb? { @pins.get((mode, role)) }

pub spec fn Design.has_no_pins(self, mode: Mode) -> Bool {
  every role: Role { @pinned(mode, role) is none }
}

// Pins a role in one theme, or frees it if `color` is none.
pub fn Design.set_pin(edit self, mode: Mode, role: Role, color: Rgb?) {
  claim @pinned(mode, role) == color
  claim every other: (Mode, Role) {
    other == (mode, role) or @pins.get(other) == (old @pins).get(other)
  }

  claim identical(self, Design { ..old self, pins: @pins })

  if color is some(chosen) {
    @pins[(mode, role)] = chosen
  } else {
    _ = @pins.swap_remove((mode, role))
  }
}

pub fn Design.surface(self, id: SurfaceId) -> OwnSurface { surfaces.get(@surfaces, id) }

// Adds a surface, or changes the one that has its id.
pub fn Design.put_surface(edit self, surface: OwnSurface) {
  claim if fails { identical(self, old self) } else { @surfaces.has(surface) }
  claim identical(self, Design { ..old self, surfaces: @surfaces })
  claim every other in old @surfaces { other.id == surface.id or @surfaces.has(other) }

  changed = surfaces.with_surface(@surfaces, surface)
  if surfaces.refusal_of(changed) is some(refusal) { fail refusal }
  @surfaces = changed
}

pub fn Design.remove_surface(edit self, id: SurfaceId) {
  claim surfaces.find(@surfaces, id) is none
  claim every place: (Mode, Role) {
    @pins.get(place) == if place.1.owner() == id { none } else { (old @pins).get(place) }
  }

  claim identical(self, Design { ..old self, pins: @pins, surfaces: @surfaces })

  @set_surfaces(surfaces.without(@surfaces, id))
}

// The pins of any surface that isn't among these go with it.
pub fn Design.set_surfaces(edit self, kept: OwnSurfaces) {
  claim identical(self, Design { ..old self, pins: @pins, surfaces: kept })
  claim every place: (Mode, Role) {
    @pins.get(place) == if has_role(kept, place.1) { (old @pins).get(place) } else { none }
  }

  @pins.retain((place, _) => has_role(kept, place.1))
  @surfaces = kept
}

// The roles whose pins a role follows, with the nearest first.
pub fn Design.leaders(self, role: Role) -> List<Role> {
  id = role.owner() else return leaders(role)
  surfaces.beneath(@surfaces, id).flat_map(base => same_kind_on(base, role))
}

pub fn Design.pinned_leader(self, mode: Mode, role: Role) -> Role? {
  @leaders(role).first_where(leader => @pinned(mode, leader) is not none)
}

// What a role sits on, if it's one of the designer's solid surfaces.
pub fn Design.solid_base(self, role: Role) -> Role? {
  claim result is none or role is :own_fill(_)

  :own_fill(id) = role else return none
  surface = try surfaces.find(@surfaces, id)
  if surface.fill == :solid { surface.base } else { none }
}

// Makes the changes that led from `before` to `after`, and keeps whatever those didn't touch. It
// leaves the surfaces alone, and skips a pin on one that isn't here.
pub fn Design.apply_changes(edit self, before: Design, after: Design) {
  claim every place: (Mode, Role) {
    is_changed = after.pins.get(place) != before.pins.get(place) and @has(place.1)
    @pins.get(place) == if is_changed { after.pins.get(place) } else { (old @pins).get(place) }
  }

  claim identical(@surfaces, old @surfaces)
  claim @brand == if after.brand == before.brand { old @brand } else { after.brand }
  claim @warmth == if after.warmth == before.warmth { old @warmth } else { after.warmth }
  claim @target == if after.target == before.target { old @target } else { after.target }

  if after.brand != before.brand { @brand = after.brand }
  if after.warmth != before.warmth { @warmth = after.warmth }
  if after.target != before.target { @target = after.target }
  @pins.retain((place, _) => after.pins.has(place) or not before.pins.has(place))
  for place, color in after.pins {
    if before.pins.get(place) != color and has_role(@surfaces, place.1) { @pins[place] = color }
  }
}

// The contrast that a role needs with each surface that it sits on.
pub fn Design.needed_by(self, role: Role) -> Ratio {
  if role.kind == :mark { mark_contrast } else { @target }
}
