import ./design { Design }
import ./rgb { Rgb }

test "an explanation has the ramp, and any move with its reason" {
  var design = Design { brand: Rgb(0x808080), warmth: 0 }
  design.set_pin(:dark, :card, Rgb(0x555555))
  (light, dark) = (Theme(design, :light), Theme(design, :dark))
  expect explanation(light, :page) == "Gray 35. Choose any color to pin it instead."
  expect explanation(light, :button) == "Brand 505, darkened to make room for its text."
  expect explanation(dark, :card) == "Pinned, so it never moves."
  expect explanation(dark, :field) == "From pinned card. Choose any color to pin it instead."
  expect explanation(dark, :card_muted_text).ends_with(", lightened to stand out more.")
}
