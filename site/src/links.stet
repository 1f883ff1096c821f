// A design as the end of an address, such as "dark.card=203040&warmth=20&target=450&brand=5b4bd6".
// The brand comes last, so a link that's been cut short is refused and doesn't just lose its pins.
import ./design { Design, Mode, Target }
import ./ramp { Warmth }
import ./rgb { Rgb }

pub fn write(design: Design) -> Text {
  pins =
    design.pins.map((place, color) => "{place.0.name}.{design.slug(place.1)}={color.digits()}&")
  pins.join("") + "warmth={design.warmth}&target={design.target}&brand={design.brand.digits()}"
}

pub fn read(text: Str) -> Design? {
  parts = text.split('&').list()
  [.., warmth, target, brand] = parts else return none
  var design = Design {
    brand: try read_color(try brand.strip_prefix("brand=")),
    warmth: try Warmth.of(try read_number(warmth, "warmth=")),
    target: try Target.of(try read_number(target, "target=")),
  }

  for pin in parts[..parts.size - 3] {
    (mode, some(rest)) = pin.cut('.') else return none
    (role, some(digits)) = rest.cut('=') else return none
    design.set_pin(try Mode.from_name(mode), try design.role_for(role), try read_color(digits))
  }

  design
}

fn read_number(part: Str, prefix: Str) -> Int? { (try part.strip_prefix(prefix)).to_int() }

fn read_color(digits: Str) -> Rgb? {
  if digits.size == 6 { Rgb.parse("#{digits}") } else { none }
}
