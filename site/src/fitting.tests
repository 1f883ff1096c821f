import ./rgb { black, white }

fn fitted_gray(wished: Level, others: [Rgb], least: Ratio) -> Text {
  grays = Ramp.gray(0)
  grays.shades[fit(grays, wished, others, least)].hex()
}

test "a readable shade stays where it is" {
  expect fit(Ramp.gray(0), 170, [white], 450) == 170
  expect fit(Ramp.gray(0), 3, [], 2100) == 3
}

test "a faint shade moves just far enough" {
  // The level before this one is #777777, which has 4.47 on white.
  expect fitted_gray(20, [white], 450) == "#767676"
}

test "a shade finds the narrow band between white and black" {
  expect fitted_gray(each(0, 200), [white, black], 450) is "#757575" | "#767676"
}

test "when nothing passes, the shade is the best that there is" {
  expect fitted_gray(20, [Rgb(0x808080)], 700) == "#000000"
  expect fitted_gray(20, [white, black], 700) is "#757575" | "#767676"
}
