import random
import ./fixtures { any_color }

fn written(code: u32) -> Text { Hsl(Rgb(code)).text() }

test "whole numbers are used wherever they give the color" {
  expect written(0x003366) == "hsl(210 100% 20%)" and written(0xcc0033) == "hsl(345 100% 40%)"

  // Its exact saturation is 33.3%, which gives another color at a lightness of 1%.
  expect written(0x040302) == "hsl(30 38% 1%)"
}

test "a decimal is kept where whole numbers would give another color" {
  expect written(0x5b4bd6) == "hsl(247 63% 56.7%)"

  // At 47% this gray would fail 4.5 on white, and at 46% it would be #757575.
  expect written(0x767676) == "hsl(0 0% 46.3%)"
  expect written(0xfffffe) == "hsl(60 100% 99.8%)" and written(0x010000) == "hsl(0 100% 0.2%)"
}

test "a hue just short of a full turn is never written as 360" {
  expect written(0xff0001) == "hsl(359.8 100% 50%)"
  expect written(0x990102).starts_with("hsl(359.")
  expect Hsl(Rgb(0xff0000)).hue == 0
}

test "a halfway level is used only where a browser is sure to round it up" {
  expect written(0x808080) == "hsl(0 0% 50%)" and written(0x1a1a1a) == "hsl(0 0% 10%)"
  expect written(0xff8000) == "hsl(30 100% 50%)" and written(0x008000) == "hsl(120 100% 25%)"

  // Chromium and CSS's own rule read hsl(10 100% 50%) as one each of these.
  expect written(0xff2a00) != "hsl(10 100% 50%)" and written(0xff2b00) != "hsl(10 100% 50%)"
}

test "every gray has no hue and no saturation" {
  for level in 0..=255 {
    gray = Rgb(u32(level * 0x010101))
    expect Hsl(gray).text().starts_with("hsl(0 0% ") and Rgb.parse(Hsl(gray).text()) == gray
  }
}

test "a color reads back from its HSL, whose numbers are short" (drawn: Rgb, seed: u64) {
  var rng = random.new(seed)
  for color in [drawn] + List.filled_by(20, _ => any_color(edit rng)) {
    text = Hsl(color).text()
    expect Rgb.parse(text) == color
    for number in (try (try text.strip_prefix("hsl(")).strip_suffix("%)")).replace("%", "")
        .words() {
      (whole, fraction) = number.cut('.')
      expect "{try whole.parse_digits(10)}" == whole
      if fraction is some(digit) { expect digit.size == 1 and digit[0] is '1'..='9' }
    }
  }
}

// The textbook's conversion, which shares nothing with the code that it checks. It gives none if a
// channel is too near halfway to call.
fn plain_color(hsl: Hsl) -> Rgb? {
  lightness = F64(hsl.lightness) / 1000.0
  chroma = (1.0 - (2.0 * lightness - 1.0).abs()) * F64(hsl.saturation) / 1000.0
  middle = chroma * (1.0 - (F64(hsl.hue % 1200) / 600.0 - 1.0).abs())
  above_lowest = match hsl.hue / 600 {
    0 => [chroma, middle, 0.0]
    1 => [middle, chroma, 0.0]
    2 => [0.0, chroma, middle]
    3 => [0.0, middle, chroma]
    4 => [middle, 0.0, chroma]
    else => [chroma, 0.0, middle]
  }

  levels = above_lowest.map(part => 255.0 * (part + lightness - chroma / 2.0))
  if levels.any(level => (level - level.round()).abs() > 0.4997) { return none }
  channels = levels.map(level => u8(level.round().to_int_clamped(0, 255)))
  Rgb { red: channels[0], green: channels[1], blue: channels[2] }
}

test "no other way to write a color has fewer decimals" (seed: u64) {
  var rng = random.new(seed)
  for _ in 0..20 {
    steps = List.filled_by(3, _ => [1, 10][rng.below(2)])
    other = Hsl {
      hue: rng.below(3600) / steps[0] * steps[0],
      saturation: rng.below(1001) / steps[1] * steps[1],
      lightness: rng.below(1001) / steps[2] * steps[2],
    }

    color = plain_color(other) else continue
    expect Hsl(color).text().bytes.count(c => c == '.') <= steps.count(step => step == 1)
  }
}
