// A color as CSS's hsl() writes it. Rounding to whole numbers would change most colors, and with
// them a pin or a checked contrast. So this looks for the shortest numbers that change nothing.
import ./rgb { Rgb }

const full_turn = 3600

// These are in tenths of a degree, and tenths of a percent.
pub type Hue = Int where 0 <= it < full_turn
pub type Share = Int where 0 <= it <= 1000

pub data Hsl { hue: Hue, saturation: Share, lightness: Share }

// A channel's level is counted in parts this small, which leaves nothing to round.
const parts = 300_000_000

// A browser's arithmetic can be off by a little, so a level stays this far from any halfway point.
const margin = parts / 5000

pub fn Hsl.new(color: Rgb) -> Hsl {
  claim result.gives(color)
  claim if color.red == color.green == color.blue { result.hue == 0 and result.saturation == 0 }

  exact = nearest(color)
  var best = exact
  for other in neighbors(color, exact) {
    if other.gives(color) and other.rank(exact) < best.rank(exact) { best = other }
  }

  best
}

pub fn Hsl.text(self) -> Text {
  "hsl({tenths_text(@hue)} {tenths_text(@saturation)}% {tenths_text(@lightness)}%)"
}

fn tenths_text(tenths: Int) -> Text {
  if tenths % 10 == 0 { "{tenths / 10}" } else { "{tenths / 10}.{tenths % 10}" }
}

// Whether a browser is sure to read this as that color.
fn Hsl.gives(self, color: Rgb) -> Bool {
  @rounds_to(0, color.red) and @rounds_to(2400, color.green) and @rounds_to(1200, color.blue)
}

fn Hsl.rounds_to(self, phase: Hue, channel: u8) -> Bool {
  shortfall = Int(channel) * parts - @level(phase)
  shortfall.abs() <= parts / 2 - margin or (shortfall == parts / 2 and @has_exact_halves())
}

// CSS rounds a half up, but Chromium makes the 42.5 in hsl(10 100% 50%) 42. It only gets a half
// right for certain in a gray, or from numbers that floating point holds exactly.
fn Hsl.has_exact_halves(self) -> Bool {
  @saturation == 0 or (@hue % 300 == 0 and @saturation % 250 == 0 and @lightness % 250 == 0)
}

// This is CSS Color 4's formula for a channel, from 0 to 255 * parts.
fn Hsl.level(self, phase: Hue) -> Int {
  angle = (@hue + phase) % full_turn
  dip = min(angle - 900, 2700 - angle).clamp(-300, 300)
  255 * (300_000 * @lightness - @saturation * min(@lightness, 1000 - @lightness) * dip)
}

// Lower is better. The hue counts for most, since it's what a reader compares.
fn Hsl.rank(self, exact: Hsl) -> (Int, Bool, Int, Int) {
  decimals = [@hue, @saturation, @lightness].count(tenths => tenths % 10 != 0)
  turn = (@hue - exact.hue).abs()
  drift = (@saturation - exact.saturation).abs() + (@lightness - exact.lightness).abs()
  (decimals, @hue % 10 != 0, min(turn, full_turn - turn), drift)
}

// The color's HSL to the nearest tenths, which are always fine enough to give it.
fn nearest(color: Rgb) -> Hsl {
  (low, high) = extremes(color)
  lightness = rounded(1000 * (high + low), 510)
  if low == high { return Hsl { hue: 0, saturation: 0, lightness } }

  Hsl {
    hue: rounded(hue_times_chroma(color), high - low) % full_turn,
    saturation: rounded(1000 * (high - low), min(high + low, 510 - high - low)),
    lightness,
  }
}

// The numbers that might give the color too.
fn neighbors(color: Rgb, exact: Hsl) -> List<Hsl> {
  (low, high) = extremes(color)
  chroma = high - low
  var found = List<Hsl>()

  // Half of a channel's step is under two tenths of a percent.
  for lightness in max(1, exact.lightness - 2)..=min(999, exact.lightness + 2) {
    if chroma == 0 {
      found.push(Hsl { hue: 0, saturation: 0, lightness })
      continue
    }

    // At this lightness, only these saturations come within one step of the color's chroma.
    room = 510 * min(lightness, 1000 - lightness)
    (least, most) = ((chroma - 1) * 1_000_000 / room, (chroma + 1) * 1_000_000 / room)

    // The hues that suit them lie around the exact one, so the nearest on each side are enough.
    below = hue_times_chroma(color) / chroma
    for saturation in least..=min(most, 1000) {
      for hue in [below / 10 * 10, below / 10 * 10 + 10, below, below + 1] {
        found.push(Hsl { hue: hue % full_turn, saturation, lightness })
      }
    }
  }

  found
}

fn hue_times_chroma(color: Rgb) -> Int {
  (red, green, blue) = (Int(color.red), Int(color.green), Int(color.blue))
  (low, high) = extremes(color)
  (primary, lean) = if high == red {
    (if green < blue { full_turn } else { 0 }, green - blue)
  } else if high == green {
    (1200, blue - red)
  } else {
    (2400, red - green)
  }

  primary * (high - low) + 600 * lean
}

fn extremes(color: Rgb) -> (Int, Int) {
  (min(color.red, min(color.green, color.blue)), max(color.red, max(color.green, color.blue)))
}

fn rounded(numerator: Int, denominator: Int) -> Int {
  (2 * numerator + denominator) / (2 * denominator)
}
