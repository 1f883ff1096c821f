// WCAG 2's contrast ratio. It's worked out in whole numbers, so that claims about it are exact.
import colors
import ./rgb { Rgb, black, white }

// The ratio of black to white.
pub const greatest = 2100

// A contrast ratio in hundredths, so that 450 is 4.5 to 1.
pub type Ratio = Int where 100 <= it <= greatest

const full_light = 1_000_000_000

type Light = Int where 0 <= it <= full_light

// The light that each value of a channel gives off, in billionths.
const channel_light: List<Light> = List.filled_by(256, value => {
  light = colors.srgb_to_linear(F64(value) / 255.0) * F64(full_light)
  light.round().to_int_clamped(0, full_light)
})

// WCAG's relative luminance plus its 0.05 for glare, in units of 10^-13.
fn brightness(color: Rgb) -> Int {
  claim 500 * full_light <= result <= 10_500 * full_light

  2126 * channel_light[color.red]
    + 7152 * channel_light[color.green]
    + 722 * channel_light[color.blue]
    + 500 * full_light
}

// The ratio is rounded down, so a pairing at 4.499 never passes for 4.5.
pub fn ratio(a: Rgb, b: Rgb) -> Ratio {
  spec lighter = max(brightness(a), brightness(b))
  spec darker = min(brightness(a), brightness(b))
  claim result * darker <= 100 * lighter < (result + 1) * darker

  (first, second) = (brightness(a), brightness(b))
  100 * max(first, second) / min(first, second)
}

pub proof fn black_or_white_is_readable(background: Rgb) {
  claim ratio(black, background) >= 458 or ratio(white, background) >= 458
}

// Writes a measured ratio with both of its places, as in "4.50".
pub fn measured_text(ratio: Ratio) -> Text { "{ratio / 100}.{(ratio % 100).zero_pad(2)}" }

// Writes a ratio as a target is usually written, as in "4.5" or "7".
pub fn target_text(ratio: Ratio) -> Text {
  if ratio % 100 == 0 { return "{ratio / 100}" }
  if ratio % 10 == 0 { "{ratio / 100}.{ratio % 100 / 10}" } else { measured_text(ratio) }
}
