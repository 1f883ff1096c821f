test "well-known pairs have their published ratios, rounded down" {
  expect ratio(black, white) == 2100 and ratio(white, white) == 100
  expect ratio(Rgb(0x767676), white) == 454
  expect ratio(Rgb(0x777777), white) == 447
  expect ratio(white, Rgb(0x0000ff)) == 859

  // This one is 3.998, which is often shown as 4.
  expect ratio(Rgb(0xff0000), white) == 399
}

// This follows WCAG's own words, and shares nothing with the code that it checks.
fn plain_luminance(color: Rgb) -> F64 {
  linear = [color.red, color.green, color.blue].map(value => {
    part = F64(value) / 255.0
    if part <= 0.04045 { part / 12.92 } else { ((part + 0.055) / 1.055).pow(2.4) }
  })

  0.2126 * linear[0] + 0.7152 * linear[1] + 0.0722 * linear[2]
}

test "the ratio agrees with WCAG's formula" (a: Rgb, b: Rgb) {
  (first, second) = (plain_luminance(a) + 0.05, plain_luminance(b) + 0.05)
  exact = 100.0 * max(first, second) / min(first, second)
  expect F64(ratio(a, b)) - 0.0001 <= exact < F64(ratio(a, b)) + 1.0001
}

expect measured_text(405) == "4.05" and measured_text(2100) == "21.00"
expect target_text(450) == "4.5" and target_text(700) == "7" and target_text(458) == "4.58"
