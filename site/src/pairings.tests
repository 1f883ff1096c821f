import ./design { Design, Target }
import ./ramp { Warmth }

fn failing_titles(target: Target, role: Role, code: u32) -> List<Text> {
  var design = Design { target }
  design.set_pin(:light, role, Rgb(code))
  failures(Theme(design, :light)).map(pairing => pairing.title())
}

test "with no pins, all 29 pairings pass" (brand: Rgb, warmth: Warmth, target: Target, mode: Mode) {
  expect all(Theme(Design { brand, warmth, target }, mode)).count(pairing => pairing.passes()) == 29
}

test "a pinned link fails only on the surfaces where it's too faint" {
  // This gray has 4.88 on white, which is enough for the card but not for the two darker surfaces.
  expect failing_titles(450, :link, 0x717171) == ["Link on page", "Link on selected row"]
}

test "a middle gray can carry text at 4.5, but not at 7" {
  expect failing_titles(450, :button, 0x777777).is_empty()
  expect failing_titles(700, :button, 0x777777) == ["Button text on button"]
}

test "no link suits both a light page and a dark card, though the card's own text does" {
  expect failing_titles(450, :card, 0x1e293b)
    == ["Link on page", "Link on card", "Link on selected row"]
}

test "any page can be pinned at 4.5 without its text failing" (page: Rgb, mode: Mode) {
  var design = Design {}
  design.set_pin(mode, :page, page)
  expect failures(Theme(design, mode)).is_empty()
}
