// A design as the end of an address, such as "dark.card=203040&warmth=20&target=450&brand=5b4bd6".
// The brand comes last, so a link that's been cut short is refused and doesn't just lose its pins.
// Each of the designer's own surfaces comes first, as in "own.7=tooltip.card.gray.solid". The
// number is its id, by which another surface says that it sits on this one.
import ./design { Design, Mode, Target }
import ./families { Family }
import ./ramp { Warmth }
import ./rgb { Rgb }
import ./roles { SurfaceId }
import ./surfaces { Fill, OwnSurface, OwnSurfaces, grounds }

pub fn write(design: Design) -> Text {
  pins =
    design.pins.map((place, color) => "{place.0.name}.{design.slug(place.1)}={color.digits()}&")
  design.surfaces.map(write_surface).join("")
    + pins.join("")
    + "warmth={design.warmth}&target={design.target}&brand={design.brand.digits()}"
}

fn write_surface(surface: OwnSurface) -> Text {
  base = if surface.base is :own_fill(id) { "{id}" } else { "{surface.base.name}" }
  "own.{surface.id}={surface.name}.{base}.{surface.tint.name}.{surface.fill.name}&"
}

pub fn read(text: Str) -> Design? {
  parts = text.split('&').list()
  [.., warmth, target, brand] = parts else return none
  own = parts.filter_map(part => part.strip_prefix("own.")).filter_map(read_surface)
  var design = Design {
    brand: try read_color(try brand.strip_prefix("brand=")),
    warmth: try Warmth.of(try read_number(warmth, "warmth=")),
    target: try Target.of(try read_number(target, "target=")),
    surfaces: try OwnSurfaces.of(own),
  }

  // A surface that couldn't be read leaves a part here that's no pin.
  for pin in parts[own.size..parts.size - 3] {
    (mode, some(rest)) = pin.cut('.') else return none
    (role, some(digits)) = rest.cut('=') else return none
    design.set_pin(try Mode.from_name(mode), try design.role_for(role), try read_color(digits))
  }

  design
}

fn read_surface(part: Str) -> OwnSurface? {
  (id, some(settings)) = part.cut('=') else return none
  [name, base, tint, fill] = settings.split('.').list() else return none
  OwnSurface {
    id: try read_id(id),
    name,
    base: grounds.first_where(ground => ground.name == base) else :own_fill(try read_id(base)),
    tint: try Family.from_name(tint),
    fill: try Fill.from_name(fill),
  }
}

fn read_id(digits: Str) -> SurfaceId? { u32.of(try digits.to_int()) }

fn read_number(part: Str, prefix: Str) -> Int? { (try part.strip_prefix(prefix)).to_int() }

fn read_color(digits: Str) -> Rgb? {
  if digits.size == 6 { Rgb.parse("#{digits}") } else { none }
}
