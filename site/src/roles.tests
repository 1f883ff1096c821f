expect Role.pressed_button_text.token() == "pressed-button-text"

test "no two roles share a name or a title" {
  expect Set.of(standard_roles.map(role => role.token())).size == standard_roles.size
  expect standard_roles.all(role => role.title.lower_ascii() == role.name.replace("_", " "))
}

test "every surface has some text that's checked on it" {
  for surface in standard_roles.filter(role => role.kind == :surface) {
    expect standard_roles.any(role => role.kind == :text and sits_on(role).has(surface))
  }
}
