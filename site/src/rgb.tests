expect Rgb(0x0a80ff).hex() == "#0a80ff"

test "a color can be written as designers write it" {
  for text in ["#ff6347", "FF6347", " tomato ", "rgb(255 99 71)"] {
    expect Rgb.parse(text) == Rgb(0xff6347)
  }

  expect Rgb.parse("08f") == Rgb(0x0088ff)
}

test "half a color or a translucent one is refused" {
  expect Rgb.parse(each("", "#", "#12345", "reddish", "#ff634780", "transparent")) is none
}

test "a color reads back from its hex" (color: Rgb) {
  expect Rgb.parse(color.hex()) == color and Rgb.parse(color.digits()) == color
}
