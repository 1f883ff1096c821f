// This follows WCAG's own words, and shares nothing with the code that it checks. Stet's
// `palette.contrast` is too coarse for the job: it gives white on #370707 17.5601, and not 17.5599.
import ./rgb { Rgb }

pub fn rounds_down_to(a: Rgb, b: Rgb, hundredths: Int) -> Bool {
  (first, second) = (luminance(a) + 0.05, luminance(b) + 0.05)
  exact = 100.0 * max(first, second) / min(first, second)
  F64(hundredths) - 0.0001 <= exact < F64(hundredths) + 1.0001
}

pub fn luminance(color: Rgb) -> F64 {
  linear = [color.red, color.green, color.blue].map(value => {
    part = F64(value) / 255.0
    if part <= 0.04045 { part / 12.92 } else { ((part + 0.055) / 1.055).pow(2.4) }
  })

  0.2126 * linear[0] + 0.7152 * linear[1] + 0.0722 * linear[2]
}
