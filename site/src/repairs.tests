import ./design { Design }

fn pinning(pins: [(Role, u32)]) -> Theme {
  var design = Design {}
  for (role, code) in pins { design.set_pin(:light, role, Rgb(code)) }
  Theme(design, :light)
}

test "faint text is offered the lightest gray that passes" {
  theme = pinning([(:field, 0xffffff), (:placeholder, 0xaaaaaa)])
  expect costliest_pin(theme) == :placeholder
  expect cost_of(theme, :placeholder) == 1 and cost_of(theme, :field) == 0
  expect better_pin(theme, :placeholder) == Rgb(0x767676)
}

test "a pinned surface is blamed for the free text that fails on it" {
  theme = pinning([(:card, 0x1e293b), (:sidebar, 0x000000)])
  expect costliest_pin(theme) == :card and cost_of(theme, :link) == 0
  expect failures_with(theme, :card, try better_pin(theme, :card)) == 0
}

test "no pin is blamed if nothing fails" {
  expect costliest_pin(pinning([(:sidebar, 0x000000)])) is none
}
