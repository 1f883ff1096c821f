expect Role.pressed_button_text.token() == "pressed-button-text"

test "no two roles share a name or a title" {
  expect Set.of(Role.all.map(role => role.token())).size == Role.all.size
  expect Role.all.all(role => role.title.lower_ascii() == role.name.replace("_", " "))
}

test "every surface has some text that's checked on it" {
  for surface in Role.all.filter(role => role.kind == :surface) {
    expect Role.all.any(role => role.kind == :text and sits_on(role).has(surface))
  }
}
