// An opaque color with eight bits for each channel. The page measures, draws and exports only
// these, so nothing is left to round once a color has been checked.
import colors

pub data Rgb { red: u8, green: u8, blue: u8 }

pub const white = Rgb { red: 255, green: 255, blue: 255 }
pub const black = Rgb { red: 0, green: 0, blue: 0 }

// Takes a color as it's written in hex, as in `Rgb(0xff8800)`.
pub fn Rgb.new(code: u32) -> Rgb {
  Rgb { red: u8.wrap(code >> 16), green: u8.wrap(code >> 8), blue: u8.wrap(code) }
}

pub fn Rgb.from_css(color: colors.Color) -> Rgb {
  Rgb { red: color.red(), green: color.green(), blue: color.blue() }
}

// The same color, as a type that may go in a style.
pub fn Rgb.css(self) -> colors.Color { colors.rgb(@red, @green, @blue) }

pub fn Rgb.digits(self) -> Text { "{Int(@red).hex(2)}{Int(@green).hex(2)}{Int(@blue).hex(2)}" }

pub fn Rgb.hex(self) -> Text { "#{@digits()}" }

// Reads any CSS color, or hex digits without their "#". A translucent color is refused, since its
// contrast would depend on what's behind it.
pub fn Rgb.parse(text: Str) -> Rgb? {
  color = colors.parse(text.trim()) else try colors.parse("#{text.trim()}")
  if color.alpha() == 255 { Rgb.from_css(color) } else { none }
}
