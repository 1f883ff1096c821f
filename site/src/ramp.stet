// Ramps of shades, each of one hue, in even steps of lightness from white to black.
import ./oklch { Oklch }
import ./rgb { Rgb, black, white }

pub const darkest = 200

// A place on a ramp. The steps are fine, so a role that has to move goes no further than it needs.
pub type Level = Int where 0 <= it <= darkest

// The levels that stand for a ramp when it's shown as swatches: 50, each hundred, and 950.
pub const stops: List<Level> = [10, 20, 40, 60, 80, 100, 120, 140, 160, 180, 190]

// From the coolest gray, through a neutral one at 0, to the warmest.
pub type Warmth = Int where -100 <= it <= 100

// Every ramp has both white and black, so any role can reach them if nothing else is readable.
pub type Ramp { pub readonly shades: List<Rgb> } where shades.size == darkest + 1
  claim @shades[0] == white and @shades[darkest] == black

// The ramp of a color's hue, which has exactly that color at `level_of(color)`.
pub fn Ramp.through(color: Rgb) -> Ramp {
  claim result.shades[level_of(color)] == color

  given = Oklch.from_rgb(color)

  var shades = tinted_shades(given.hue, given.chroma / fullness(given.lightness))
  shades[level_of(color)] = color
  Ramp { shades }
}

pub fn Ramp.gray(warmth: Warmth) -> Ramp {
  degrees = if warmth > 0 { 72.0 } else { 258.0 }
  Ramp { shades: tinted_shades(degrees.to_radians(), 0.042 * F64(warmth.abs()) / 100.0) }
}

// The level that's nearest to a color's lightness. The two ends are kept for white and black.
pub fn level_of(color: Rgb) -> Level {
  claim 0 < result < darkest

  darkness = 1.0 - Oklch.from_rgb(color).lightness
  (darkness * F64(darkest)).round().to_int_clamped(1, darkest - 1)
}

// The number that designers would give a level, from 0 for white to 1000 for black.
pub fn shade_number(level: Level) -> Int { level * 1000 / darkest }

fn tinted_shades(hue: F64, peak_chroma: F64) -> List<Rgb> {
  claim result.size == darkest + 1 and result[0] == white and result[darkest] == black

  var shades = List.filled_by(darkest + 1, level => {
    lightness = 1.0 - F64(level) / F64(darkest)
    Oklch { lightness, chroma: peak_chroma * fullness(lightness), hue }.to_rgb()
  })

  shades[0] = white
  shades[darkest] = black
  shades
}

// How much of its peak chroma a ramp has at a lightness. It's muted toward both ends, where
// the surfaces are.
fn fullness(lightness: F64) -> F64 {
  middleness = 4.0 * lightness * (1.0 - lightness)
  0.24 + 0.76 * middleness * middleness
}
