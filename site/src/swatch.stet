// A role's color in one theme, and how it came by it.
import ./contrast
import ./design { Mode }
import ./families { Family }
import ./ramp { Level, Ramp }
import ./rgb { Rgb, black, white }
import ./roles { Role }

// Which ramp a color is on. Each pin has a ramp of its own, for the roles that follow it.
pub type Source = family(Family) | pin(Role)

// Where a role starts. `tone` says whether a surface is a light one or a dark one, and for any
// other role it's the tone of its home.
pub data Wish { source: Source, ramp: Frozen<Ramp>, level: Level, tone: Mode }

// `level` is where on the wish's ramp the role ended up.
pub data Swatch { color: Rgb, level: Level, wish: Wish }

pub type Swatches = Map<Role, Swatch>

pub fn tone_of(surface: Rgb) -> Mode {
  if contrast.ratio(black, surface) >= contrast.ratio(white, surface) { :light } else { :dark }
}
