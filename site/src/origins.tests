import ./design { Design }
import ./fixtures { having, tooltip }
import ./rgb { Rgb }

test "an explanation has the ramp, and any move with its reason" {
  var design = Design { brand: Rgb(0x808080), warmth: 0 }
  design.set_pin(:dark, :card, Rgb(0x555555))
  (light, dark) = (Theme(design, :light), Theme(design, :dark))
  expect explanation(light, :page) == "Gray 35. Choose any color to pin it instead."
  expect explanation(light, :button) == "Brand 505, darkened to make room for its text."
  expect explanation(dark, :card) == "Pinned, so it never moves."
  expect explanation(dark, :field) == "From pinned card. Choose any color to pin it instead."
  expect explanation(dark, :card_muted_text).ends_with(", lightened to stand out more.")
}

test "a solid surface says whether it moved for its text or to stand out" {
  expect explanation(Theme(Design { ..having([tooltip]), target: 1800 }, :light), :own_fill(2))
    .ends_with(", darkened to make room for its text.")
  expect explanation(Theme(having([tooltip], [(:card, 0x808080)]), :light), :own_fill(2))
    .ends_with(", darkened to stand out more.")
}
