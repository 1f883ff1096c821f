import ./families { Family }
import ./fixtures { any_design, pinned_theme, with_scattered_pins }
import ./ramp { Ramp }
import ./roles { standard_roles }

test "the light theme is dark on light, and the dark theme is light on dark" {
  (light, dark) = (Theme(Design {}, :light), Theme(Design {}, :dark))
  expect light.color(:page).green > 235 and light.color(:text).green < 50
  expect dark.color(:page).green < 30 and dark.color(:text).green > 220
}

test "a button is exactly the brand's color if a label can be read on that" {
  brand = Rgb(each(0x6d4bc4, 0xffd400, 0x111111))
  expect Theme(Design { brand }, :light).color(:button) == brand
}

test "a button darkens just enough for its white label" {
  theme = Theme(Design { brand: Rgb(0x3b82f6) }, :light)
  expect theme.color(:button_text) == white
  expect 450 <= contrast.ratio(theme.color(:button), white) < 465
}

test "a pale button gets a darker edge, and a strong one needs none" {
  pale = Theme(Design { brand: Rgb(0xffd400) }, :light)
  expect contrast.ratio(pale.color(:button_edge), pale.color(:page)) >= 300
  strong = Theme(Design { brand: Rgb(0x6d4bc4) }, :light)
  expect strong.color(:button_edge) == strong.color(:button)
}

test "a button's three states can be told apart" (brand: Rgb, mode: Mode, is_strict: Bool) {
  theme = Theme(Design { brand, target: if is_strict { 700 } else { 450 } }, mode)
  expect contrast.ratio(theme.color(:button), theme.color(:hovered_button)) > 105
  expect contrast.ratio(theme.color(:hovered_button), theme.color(:pressed_button)) > 105
}

test "a dark sidebar in the light theme turns over what's on it, and nothing else" {
  (before, after) = (Theme(Design {}, :light), pinned_theme([(:sidebar, 0x14213d)]))
  moved = standard_roles.filter(role => before.color(role) != after.color(role))
  expect moved == [Role.sidebar, :sidebar_text, :current_item, :current_item_text]
  expect after.color(:sidebar_text).green > 160 and after.color(:current_item).green < 90
}

test "a card keeps the tint of a pinned page" {
  card = pinned_theme([(:page, 0x101840)], mode: :dark).color(:card)
  expect card.blue > 0x40 and card.red < 0x28
}

test "a pale pressed button gets a dark label, and the other states keep theirs" {
  theme = pinned_theme([(:pressed_button, 0xffee99)])
  expect theme.color(:pressed_button_text).green < 50 and theme.color(:button_text) == white
}

test "pinned text carries over to cards, and leaves the page alone" {
  theme = pinned_theme([(:text, 0x442200)])
  expect theme.color(:card_text) == Rgb(0x442200)
  expect theme.color(:page) == Theme(Design {}, :light).color(:page)
}

test "the current item still shows on a sidebar that's pinned to that item's own color" {
  mode = each(Mode.light, Mode.dark)
  var design = Design {}
  design.set_pin(mode, :sidebar, Theme(design, mode).color(:current_item))
  theme = Theme(design, mode)
  expect contrast.ratio(theme.color(:current_item), theme.color(:sidebar)) > 120
}

test "pinning a table header, a selected row or a pill changes only the text that's on it" (
  drawn: Design,
  seed: u64,
  mode: Mode,
  color: Rgb,
) {
  design = each(drawn, with_scattered_pins(seed))
  before = Theme(design, mode)
  for surface in [Role.table_header, :selected_row, :success, :warning, :danger] {
    var pinned = copy design
    pinned.set_pin(mode, surface, color)
    after = Theme(pinned, mode)
    for role in standard_roles.filter(role => after.color(role) != before.color(role)) {
      expect role == surface or (role.kind == :text and sits_on(role) == [surface])
    }
  }
}

// Each role that follows a pin, its surface, whose pins it follows, and its ramp if there are none.
const followers: List<(Role, Role, List<Role>, Family)> = [
  (:table_header_text, :table_header, [:card_muted_text, :muted_text], :gray),
  (:selected_row_text, :selected_row, [:card_text, :text], :gray),
  (:selected_row_muted_text, :selected_row, [:card_muted_text, :muted_text], :gray),
  (:card_link, :card, [:link], :brand),
  (:selected_row_link, :selected_row, [:card_link, :link], :brand),
  (:card_success_text, :card, [:success_text], :green),
  (:card_danger_text, :card, [:danger_text], :red),
]

test "a role has the pin that it follows if that's readable, or else a shade of the right ramp" (
  seed: u64,
  mode: Mode,
) {
  design = with_scattered_pins(seed)
  (theme, ramps) = (Theme(design, mode), Ramps(design.brand, design.warmth))
  for (role, surface, followed, family) in followers {
    if theme.is_pinned(role) { continue }
    var allowed = ramps.get(family).shades
    if followed.filter_map(other => design.pinned(mode, other)).first() is some(pin) {
      if contrast.ratio(pin, theme.color(surface)) >= design.target {
        allowed = [pin]
      } else if family is not :green | :red {
        allowed = Ramp.through(pin).shades
      }
    }

    expect allowed.has(theme.color(role))
  }
}

test "a pin is followed up to the very target that it meets, and then moves just enough" {
  // This blue has 4.39 on the selected row.
  blue = Rgb(0x0969da)
  var design = Design { target: 439 }
  design.set_pin(:light, each(Role.link, Role.card_link), blue)
  expect Theme(design, :light).color(:selected_row_link) == blue
  design.target = 440
  expect Theme(design, :light).color(:selected_row_link)
    == Ramp.through(blue).shades[level_of(blue) + 1]
}

test "trying a pin gives the theme that setting it would" (
  seed: u64,
  mode: Mode,
  at: u8,
  pin: Rgb?,
) {
  var design = any_design(seed)
  role = design.roles()[Int(at) % design.roles().size]
  tried = Theme(design, mode).with_pin(role, pin)
  design.set_pin(mode, role, pin)
  theme = Theme(design, mode)
  expect design.roles().all(other => tried.swatch(other) == theme.swatch(other))
}
