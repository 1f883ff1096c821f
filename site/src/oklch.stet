// Colors by lightness, chroma and hue. In Oklch, a color's lightness can change without its hue
// seeming to, which is what a ramp needs.
import colors
import ./rgb { Rgb }

// `lightness` goes from 0 to 1, and `hue` is in radians.
pub data Oklch { lightness: F64, chroma: F64, hue: F64 }

pub fn Oklch.from_rgb(color: Rgb) -> Oklch {
  (lightness, a, b) = color.css().to_oklab()
  Oklch { lightness: with_toe(lightness), chroma: a.hypot(b), hue: b.atan2(a) }
}

// A color that a screen can't show loses chroma until it can, and keeps its lightness and hue.
pub fn Oklch.to_rgb(self) -> Rgb {
  lightness = without_toe(@lightness)
  (a, b) = (@chroma * @hue.cos(), @chroma * @hue.sin())
  share = share_in_gamut(lightness, a, b)
  Rgb.from_css(colors.oklab(lightness, a * share, b * share))
}

// How much of a color's chroma fits in sRGB, from 0 to 1.
fn share_in_gamut(lightness: F64, a: F64, b: F64) -> F64 {
  if is_in_gamut(lightness, a, b) { return 1.0 }
  var inside = 0.0, outside = 1.0
  for _ in 0..10 {
    middle = (inside + outside) / 2.0
    if is_in_gamut(lightness, a * middle, b * middle) { inside = middle } else { outside = middle }
  }

  inside
}

// The numbers are Oklab's matrices, from CSS Color 4.
fn is_in_gamut(lightness: F64, a: F64, b: F64) -> Bool {
  long = cube(lightness + 0.3963377774 * a + 0.2158037573 * b)
  medium = cube(lightness - 0.1055613458 * a - 0.0638541728 * b)
  short = cube(lightness - 0.0894841775 * a - 1.2914855480 * b)
  is_channel(4.0767416621 * long - 3.3077115913 * medium + 0.2309699292 * short)
    and is_channel(-1.2684380046 * long + 2.6097574011 * medium - 0.3413193965 * short)
    and is_channel(-0.0041960863 * long - 0.7034186147 * medium + 1.7076147010 * short)
}

fn cube(x: F64) -> F64 { x * x * x }

// The slack keeps the shades of pure blue, which lie along the gamut's edge, from jumping.
fn is_channel(light: F64) -> Bool { -0.0005 <= light <= 1.0005 }

// Oklab spends a fifth of its scale on colors that all look black on a screen. Björn Ottosson's
// "toe" evens that out, so that a lightness of one half is a middle gray.
const toe_width = 0.206
const toe_bend = 0.03
const toe_scale = (1.0 + toe_width) / (1.0 + toe_bend)

fn with_toe(lightness: F64) -> F64 {
  shifted = toe_scale * lightness - toe_width
  (shifted + (shifted * shifted + 4.0 * toe_bend * toe_scale * lightness).sqrt()) / 2.0
}

fn without_toe(lightness: F64) -> F64 {
  lightness * (lightness + toe_width) / (toe_scale * (lightness + toe_bend))
}
