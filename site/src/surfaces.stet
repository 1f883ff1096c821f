// The surfaces that a designer adds, and the rules that a list of them has to keep.
import ./families { Family }
import ./roles { Role, SurfaceId, own_roles, standard_roles }

pub const most_surfaces = 12
pub const longest_name = 24

pub table Fill | title: Str {
  soft         | "Soft"
  solid        | "Solid"
}

// `base` is what it sits on, which is one of `grounds` or another surface's fill.
pub data OwnSurface { key id: SurfaceId, name: Text, base: Role, tint: Family, fill: Fill }

pub const grounds: List<Role> = [:page, :card, :sidebar]

// They're in the order that they were added, so one may sit on a later one.
pub type OwnSurfaces = List<OwnSurface> where refusal_of(it) is none

pub type Refusal = too_many | bad_name | name_taken(Text) | groundless

pub fn Refusal.reason(self) -> Text {
  match self {
    :too_many => "You can have up to {most_surfaces} surfaces. Remove one to make room."
    :bad_name => "A name has 1 to {longest_name} lowercase letters a to z, digits and hyphens. "
      + "It starts with a letter, and has no hyphen last or beside another."
    :name_taken(name) => "That would give two roles the name “{name}”."
    :groundless => "A surface can't sit on itself, even by way of others."
  }
}

// Two surfaces with one id would have the same roles, so those are refused for their names.
pub fn refusal_of(surfaces: [OwnSurface]) -> Refusal? {
  claim if result is none {
    surfaces.size <= 12 and are_all_different(names_with(surfaces))
  }

  if surfaces.size > most_surfaces { return :too_many }
  if not surfaces.all(surface => is_good_name(surface.name)) { return :bad_name }
  if first_repeat(names_with(surfaces)) is some(name) { return :name_taken(name) }
  if not surfaces.all(surface => is_grounded(surfaces, surface.id)) { return :groundless }
  none
}

fn is_good_name(name: Str) -> Bool {
  1 <= name.size <= longest_name
    and name[0] is 'a'..='z'
    and name.bytes.all(letter => letter is 'a'..='z' | '0'..='9' | '-')
    and not name.ends_with("-")
    and not name.contains("--")
}

pub spec fn are_all_different(names: [Text]) -> Bool {
  every later in 0..names.size {
    every earlier in 0..later { names[earlier] != names[later] }
  }
}

fn first_repeat(names: [Text]) -> Text? {
  claim (result is none) == are_all_different(names)

  for at, name in names {
    if names[..at].has(name) { return name }
  }

  none
}

fn is_grounded(surfaces: [OwnSurface], id: SurfaceId) -> Bool {
  beneath(surfaces, id).last() is some(lowest) and grounds.has(lowest)
}

pub fn find(surfaces: [OwnSurface], id: SurfaceId) -> OwnSurface? {
  surfaces.first_where(surface => surface.id == id)
}

pub fn get(surfaces: [OwnSurface], id: SurfaceId) -> OwnSurface {
  find(surfaces, id) else panic("there's no such surface")
}

// What a surface sits on, then what that sits on, and so on down to one of the `grounds`.
pub fn beneath(surfaces: [OwnSurface], id: SurfaceId) -> List<Role> {
  var bases = List<Role>(), upper = id

  // Only a loop could have more steps than there are surfaces.
  for _ in surfaces {
    surface = find(surfaces, upper) else break
    bases.push(surface.base)
    :own_fill(lower) = surface.base else break
    upper = lower
  }

  bases
}

// All that a surface could sit on. That leaves out itself, and those above it.
pub fn bases_for(surfaces: [OwnSurface], id: SurfaceId) -> List<Role> {
  others =
    surfaces.filter(other => other.id != id and not beneath(surfaces, other.id).has(:own_fill(id)))
  grounds + others.map(other => Role.own_fill(other.id))
}

// The list with this surface in place of the one that has its id, or else at the end.
pub fn with_surface(surfaces: [OwnSurface], surface: OwnSurface) -> List<OwnSurface> {
  if find(surfaces, surface.id) is none { return surfaces + [surface] }
  surfaces.map(other => if other.id == surface.id { surface } else { other })
}

// What sat on the surface that goes now sits on what that sat on.
pub fn without(surfaces: [OwnSurface], id: SurfaceId) -> List<OwnSurface> {
  gone = get(surfaces, id)
  surfaces.filter(surface => surface.id != id).map(surface => {
    if surface.base == :own_fill(id) { OwnSurface { ..surface, base: gone.base } } else { surface }
  })
}

pub fn has_role(surfaces: [OwnSurface], role: Role) -> Bool {
  id = role.owner() else return true
  surfaces.any(surface => surface.id == id)
}

pub fn roles_with(surfaces: [OwnSurface]) -> List<Role> {
  claim every role: Role { result.has(role) == has_role(surfaces, role) }

  standard_roles + surfaces.flat_map(surface => own_roles(surface.id))
}

fn names_with(surfaces: [OwnSurface]) -> List<Text> {
  roles_with(surfaces).map(role => token(surfaces, role))
}

pub fn token(surfaces: [OwnSurface], role: Role) -> Text {
  require has_role(surfaces, role)

  id = role.owner() else return role.name.replace("_", "-")
  get(surfaces, id).name + suffix(role)
}

table suffix(role: Role) -> Str {
  :own_text(_)       => "-text"
  :own_muted_text(_) => "-muted-text"
  :own_link(_)       => "-link"
  else               => ""
}
