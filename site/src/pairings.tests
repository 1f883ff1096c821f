import ./design { Target }
import ./fixtures { pinned_theme }
import ./ramp { Warmth }

fn failing_titles(target: Target, role: Role, code: u32) -> List<Text> {
  theme = pinned_theme([(role, code)], target: target)
  failures(theme).map(pairing => pairing.title(theme.design))
}

test "with no pins, all 29 pairings pass" (brand: Rgb, warmth: Warmth, target: Target, mode: Mode) {
  expect all(Theme(Design { brand, warmth, target }, mode)).count(pairing => pairing.passes()) == 29
}

test "a pinned link that's too faint fails on the page alone" {
  // This gray has 4.88 on white, which is enough for the card but not for the two darker surfaces.
  expect failing_titles(450, :link, 0x717171) == ["Link on page"]
}

test "a middle gray can carry text at 4.5, but not at 7" {
  expect failing_titles(450, :button, 0x777777).is_empty()
  expect failing_titles(700, :button, 0x777777) == ["Button text on button"]
}

test "a dark card on a light page gets links of its own" {
  expect failing_titles(450, :card, 0x1e293b).is_empty()
}

test "an edge that can't suit both its surfaces makes its weakest pairing as strong as it can" {
  var design = Design {}
  for role in [Role.page, :field] { design.set_pin(:light, role, Rgb(0xaaaaaa)) }
  design.set_pin(:light, :card, Rgb(0x444444))
  theme = Theme(design, :light)
  for role in [Role.button_edge, :field_edge, :focus_ring] {
    best = theme.swatch(role).wish.ramp.shades
      .map(shade => min(contrast.ratio(shade, Rgb(0xaaaaaa)), contrast.ratio(shade, Rgb(0x444444))))
      .max()
    failing = failures(theme).filter(failure => failure.role == role)
    expect failing.map(failure => failure.ratio()).min() == best
  }
}

test "any page can be pinned at 4.5 without its text failing" (page: Rgb, mode: Mode) {
  var design = Design {}
  design.set_pin(mode, :page, page)
  expect failures(Theme(design, mode)).is_empty()
}
