import random
import ./design { Design }
import ./fixtures { any_color, pinned_theme, with_clustered_pins }
import ./roles { standard_roles }

fn advice_on(theme: Theme, role: Role) -> List<Advice> {
  advice_for(theme, role, () => search_pins(theme))
}

test "faint text is offered the lightest gray that passes" {
  theme = pinned_theme([(:field, 0xffffff), (:placeholder, 0xaaaaaa)])
  expect advice_on(theme, :field) == [Advice.other_pin(:placeholder)]
  expect advice_on(theme, :placeholder) == [Advice.costly_pin(1)]
  expect better_pin(theme, :placeholder) == Rgb(0x767676)
}

test "a pinned surface is blamed for the free text that fails on it" {
  theme = pinned_theme([(:card, 0x777777), (:sidebar, 0x000000)], target: 700)
  expect advice_on(theme, :card_link) == [Advice.other_pin(:card)]
  expect failures_with(theme, :card, try better_pin(theme, :card)) == 0
}

test "no pin is blamed if nothing fails" {
  expect advice_on(pinned_theme([(:sidebar, 0x000000)]), :sidebar_text).is_empty()
}

test "the search of every pin is spared for a costly pin, and for a role with no part in a failure" {
  theme = pinned_theme([(:field, 0xffffff), (:placeholder, 0xaaaaaa), (:sidebar, 0x000000)])
  for role in [Role.placeholder, :sidebar, :link] {
    expect advice_for(theme, role, () => panic("it searched")) == advice_on(theme, role)
  }
}

test "freeing the pin that's blamed for a role mends one of that role's pairings" (seed: u64) {
  var rng = random.new(seed)
  var design = Design { target: if rng.below(3) == 0 { 700 } else { 450 } }
  for _ in 0..=rng.below(6) {
    design.set_pin(:light, standard_roles[rng.below(standard_roles.size)], any_color(edit rng))
  }

  theme = Theme(design, :light)
  freeings = search_pins(theme)
  for role in failures(theme).flat_map(failure => [failure.role, failure.surface]) {
    pin = pin_helping_role_and_theme(role, failures(theme), freeings) else {
      expect design.pins.size > 1
      continue
    }

    var freed = copy design
    freed.set_pin(:light, pin, none)
    after = Theme(freed, :light)
    expect failures(after).size < failures(theme).size
    expect failures(theme).any(failure => {
      failure.involves(role) and pairings.measure(after, failure.role, failure.surface).passes()
    })
  }
}

// This works the theme out afresh, so that it shares none of the advice's short cuts.
fn failing_with(design: Design, role: Role, pin: Rgb?) -> List<(Role, Role)> {
  var changed = copy design
  changed.set_pin(:light, role, pin)
  failures(Theme(changed, :light)).map(failure => (failure.role, failure.surface))
}

test "a role leads to a pin just when freeing one would mend a failure of its own" {
  set_time_limit(120s)
  design = with_clustered_pins(u64(each(0..120)))
  theme = Theme(design, :light)
  failing = failures(theme).map(failure => (failure.role, failure.surface))
  pins = design.roles().filter(role => theme.is_pinned(role))
  left = Map.of(pins, pin => (pin, failing_with(design, pin, none)))

  freeings = search_pins(theme)
  var advised = Map<Role, List<Advice>>(), blamed = Set<Role>()
  for role in design.roles() {
    advice = advice_for(theme, role, () => freeings)
    cost = failing.size - (left.get(role)?.size else failing.size)
    if cost > 0 {
      expect advice == [Advice.costly_pin(cost)]
      continue
    }

    advised[role] = advice
    own = failing.filter(pair => pair.0 == role or pair.1 == role)
    menders = pins.filter(pin => own.any(pair => not left[pin].has(pair)))
    if menders.is_empty() {
      expect advice == [Advice.own_pin]
        or advice == if own.is_empty() { [] } else { [Advice.several_pins] }
      continue
    }

    expect not advice.has(:several_pins)
    pin = if (try advice.first()) is :other_pin(other) { other } else { role }
    expect menders.has(pin)
    blamed.add(pin)

    // A pin that helps both the role and the theme comes before one that would fail others.
    helpful = pins.filter(other => {
      left[other].size < failing.size
        and left[other].count(pair => pair.0 == role or pair.1 == role) < own.size
    })

    expect helpful.is_empty() or helpful.has(pin)
  }

  // Each pin that's led to has an offer to make, and no other gains one.
  for role, advice in advised { expect advice.has(:own_pin) == blamed.has(role) }
}

test "a pin is offered the nearest shade that beats the present and is no worse than Auto" {
  set_time_limit(120s)
  design = with_clustered_pins(u64(each(0..12)))
  theme = Theme(design, :light)
  for pin in design.roles().filter(role => theme.is_pinned(role)) {
    freed = failing_with(design, pin, none)
    if failures(theme).all(failure => freed.has((failure.role, failure.surface))) { continue }

    swatch = theme.swatch(pin)
    shades = swatch.wish.ramp.shades
    good = List.filled_by(shades.size, level => level).filter(level => {
      count = failures_with(theme, pin, shades[level])
      count < failures(theme).size and count <= freed.size
    })

    nearest = good.min_by(level => (level - swatch.level).abs())
    expect better_pin(theme, pin) == nearest.map(level => shades[level])
  }
}
