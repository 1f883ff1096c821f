fn pinning(mode: Mode, role: Role, code: u32) -> Theme {
  var design = Design {}
  design.set_pin(mode, role, Rgb(code))
  Theme(design, mode)
}

test "the light theme is dark on light, and the dark theme is light on dark" {
  (light, dark) = (Theme(Design {}, :light), Theme(Design {}, :dark))
  expect light.color(:page).green > 235 and light.color(:text).green < 50
  expect dark.color(:page).green < 30 and dark.color(:text).green > 220
}

test "a button is exactly the brand's color if a label can be read on that" {
  brand = Rgb(each(0x6d4bc4, 0xffd400, 0x111111))
  expect Theme(Design { brand }, :light).color(:button) == brand
}

test "a button darkens just enough for its white label" {
  theme = Theme(Design { brand: Rgb(0x3b82f6) }, :light)
  expect theme.color(:button_text) == white
  expect 450 <= contrast.ratio(theme.color(:button), white) < 465
}

test "a pale button gets a darker edge, and a strong one needs none" {
  pale = Theme(Design { brand: Rgb(0xffd400) }, :light)
  expect contrast.ratio(pale.color(:button_edge), pale.color(:page)) >= 300
  strong = Theme(Design { brand: Rgb(0x6d4bc4) }, :light)
  expect strong.color(:button_edge) == strong.color(:button)
}

test "a button's three states can be told apart" (brand: Rgb, mode: Mode, is_strict: Bool) {
  theme = Theme(Design { brand, target: if is_strict { 700 } else { 450 } }, mode)
  expect contrast.ratio(theme.color(:button), theme.color(:hovered_button)) > 105
  expect contrast.ratio(theme.color(:hovered_button), theme.color(:pressed_button)) > 105
}

test "a dark sidebar in the light theme turns over what's on it, and nothing else" {
  (before, after) = (Theme(Design {}, :light), pinning(:light, :sidebar, 0x14213d))
  moved = Role.all.filter(role => before.color(role) != after.color(role))
  expect moved == [Role.sidebar, :sidebar_text, :current_item, :current_item_text]
  expect after.color(:sidebar_text).green > 160 and after.color(:current_item).green < 90
}

test "a card keeps the tint of a pinned page" {
  card = pinning(:dark, :page, 0x101840).color(:card)
  expect card.blue > 0x40 and card.red < 0x28
}

test "a pale pressed button gets a dark label, and the other states keep theirs" {
  theme = pinning(:light, :pressed_button, 0xffee99)
  expect theme.color(:pressed_button_text).green < 50 and theme.color(:button_text) == white
}

test "pinned text carries over to cards, and leaves the page alone" {
  theme = pinning(:light, :text, 0x442200)
  expect theme.color(:card_text) == Rgb(0x442200)
  expect theme.color(:page) == Theme(Design {}, :light).color(:page)
}

test "the current item still shows on a sidebar that's pinned to that item's own color" {
  mode = each(Mode.light, Mode.dark)
  var design = Design {}
  design.set_pin(mode, :sidebar, Theme(design, mode).color(:current_item))
  theme = Theme(design, mode)
  expect contrast.ratio(theme.color(:current_item), theme.color(:sidebar)) > 120
}

test "pinning a table header, a selected row or a pill changes only the text that's on it" (
  design: Design,
  mode: Mode,
  color: Rgb,
) {
  before = Theme(design, mode)
  for surface in [Role.table_header, :selected_row, :success, :warning, :danger] {
    var pinned = copy design
    pinned.set_pin(mode, surface, color)
    after = Theme(pinned, mode)
    for role in Role.all.filter(role => after.color(role) != before.color(role)) {
      expect role == surface or (role.kind == :text and sits_on(role) == [surface])
    }
  }
}
