import random
import ./design { Design, Target }
import ./roles { standard_roles }

fn pinning(pins: [(Role, u32)], target: Target = 450) -> Theme {
  var design = Design { target }
  for (role, code) in pins { design.set_pin(:light, role, Rgb(code)) }
  Theme(design, :light)
}

test "faint text is offered the lightest gray that passes" {
  theme = pinning([(:field, 0xffffff), (:placeholder, 0xaaaaaa)])
  expect costliest_pin(theme, :field) == :placeholder
  expect cost_of(theme, :placeholder) == 1 and cost_of(theme, :field) == 0
  expect better_pin(theme, :placeholder) == Rgb(0x767676)
}

test "a pinned surface is blamed for the free text that fails on it" {
  theme = pinning([(:card, 0x777777), (:sidebar, 0x000000)], target: 700)
  expect costliest_pin(theme, :card_link) == :card and cost_of(theme, :card_link) == 0
  expect failures_with(theme, :card, try better_pin(theme, :card)) == 0
}

test "no pin is blamed if nothing fails" {
  expect costliest_pin(pinning([(:sidebar, 0x000000)]), :sidebar_text) is none
}

test "freeing the pin that's blamed for a role mends one of that role's pairings" (seed: u64) {
  var rng = random.new(seed)
  var design = Design { target: if rng.below(3) == 0 { 700 } else { 450 } }
  for _ in 0..=rng.below(6) {
    design.set_pin(
      :light,
      standard_roles[rng.below(standard_roles.size)],
      Rgb(u32(rng.below(0x1000000))),
    )
  }

  theme = Theme(design, :light)
  for role in failures(theme).flat_map(failure => [failure.role, failure.surface]) {
    pin = costliest_pin(theme, role) else {
      expect design.pins.size > 1
      continue
    }

    var freed = copy design
    freed.set_pin(:light, pin, none)
    after = Theme(freed, :light)
    expect failures(after).size < failures(theme).size
    expect failures(theme).any(failure => {
      failure.involves(role) and pairings.measure(after, failure.role, failure.surface).passes()
    })
  }
}
