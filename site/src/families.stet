// The five ramps that a design starts from.
import ./ramp { Ramp, Warmth }
import ./rgb { Rgb }

pub table Family | title: Str {
  brand          | "Brand"
  gray           | "Gray"
  green          | "Green"
  amber          | "Amber"
  red            | "Red"
}

const greens = Ramp.through(Rgb(0x22a05a))
const ambers = Ramp.through(Rgb(0xf0a020))
const reds = Ramp.through(Rgb(0xdc3b3b))

// Many roles take their shades from one ramp, so each is frozen and shared. Making one is most of
// the work in a theme, so those of the pins are kept too.
pub type Ramps { by_family: List<Frozen<Ramp>>, by_pin: Map<Rgb, Frozen<Ramp>> }
  where by_family.size == Family.all.size

pub fn Ramps.new(brand: Rgb, warmth: Warmth, pins: [Rgb] = []) -> Ramps {
  Ramps {
    by_family: Family.all.map(family => Frozen.of(build(family, brand, warmth))),
    by_pin: Map.of(pins, pin => (pin, Frozen.of(Ramp.through(pin)))),
  }
}

pub fn Ramps.through(self, pin: Rgb) -> Frozen<Ramp> {
  @by_pin.get(pin) else Frozen.of(Ramp.through(pin))
}

pub fn Ramps.get(self, family: Family) -> Frozen<Ramp> { @by_family[Int(family)] }

fn build(family: Family, brand: Rgb, warmth: Warmth) -> Ramp {
  match family {
    :brand => Ramp.through(brand)
    :gray => Ramp.gray(warmth)
    :green => greens
    :amber => ambers
    :red => reds
  }
}
