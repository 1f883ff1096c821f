import ./contrast

test "a neutral ramp is pure gray, with a middle gray halfway" {
  shades = Ramp.gray(0).shades
  expect shades.all(shade => shade.red == shade.green and shade.green == shade.blue)
  expect shades[100] == Rgb(0x777777)
}

test "warm grays lean to red, and cool ones to blue" {
  level = each(10, 100, 180)
  (warm, mild, cool) =
    (Ramp.gray(100).shades[level], Ramp.gray(40).shades[level], Ramp.gray(-100).shades[level])
  expect Int(warm.red) - Int(warm.blue) > Int(mild.red) - Int(mild.blue) > 0
  expect cool.blue > cool.red
}

test "a ramp gets darker all the way" (color: Rgb) {
  ratios = Ramp.through(color).shades.map(shade => contrast.ratio(shade, white))
  expect every level in 4..=darkest { ratios[level] > ratios[level - 4] }
}

test "a vivid color keeps its hue where the screen runs out of chroma" {
  color = Rgb(each(0xff0000, 0x00ff00, 0x0000ff, 0xffd400, 0x6d4bc4))
  for shade in Ramp.through(color).shades[20..=170] {
    expect Oklch.from_rgb(shade).hue.is_near(Oklch.from_rgb(color).hue, 0.06)
  }
}

test "a color comes back from Oklch" (color: Rgb) { expect Oklch.from_rgb(color).to_rgb() == color }

expect shade_number(0) == 0 and shade_number(121) == 605 and shade_number(darkest) == 1000
