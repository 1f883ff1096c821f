import ./plain_contrast

test "well-known pairs have their published ratios, rounded down" {
  expect ratio(black, white) == 2100 and ratio(white, white) == 100
  expect ratio(Rgb(0x767676), white) == 454
  expect ratio(Rgb(0x777777), white) == 447
  expect ratio(white, Rgb(0x0000ff)) == 859

  // This one is 3.998, which is often shown as 4.
  expect ratio(Rgb(0xff0000), white) == 399
}

test "the ratio agrees with WCAG's formula" (a: Rgb, b: Rgb) {
  expect plain_contrast.rounds_down_to(a, b, ratio(a, b))
}

expect measured_text(405) == "4.05" and measured_text(2100) == "21.00"
expect target_text(450) == "4.5" and target_text(700) == "7" and target_text(458) == "4.58"

// A color's brightness is a sum of three of these, so random colors could miss a wrong one.
test "every value of every channel agrees with WCAG's formula" {
  for value in 0..=255 {
    for shift in [0, 8, 16] {
      color = Rgb(u32(value << shift))
      luminance = F64(brightness(color)) / 1.0e13 - 0.05
      expect luminance.is_near(plain_contrast.luminance(color), 5.0e-10)
    }
  }
}
