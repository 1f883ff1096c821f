test "a pin belongs to one theme, and freeing it leaves no trace" {
  var design = Design {}
  design.set_pin(:dark, :card, Rgb(0x102030))
  expect design.pinned(:dark, :card) == Rgb(0x102030) and design.pinned(:light, :card) is none
  design.set_pin(:dark, :card, none)
  expect design == Design {}
}

test "the target is for text, and marks need 3 to 1" {
  design = Design { target: 700 }
  expect design.needed_by(:link) == 700 and design.needed_by(:field_edge) == 300
}

expect Design {}.token(:pressed_button_text) == "pressed-button-text"
expect Design {}.title(:pressed_button_text) == "Pressed button text"

test "no two roles share a name or a title" {
  design = Design {}
  expect Set.of(design.roles().map(role => design.token(role))).size == design.roles().size
  for role in design.roles() {
    expect design.title(role).lower_ascii() == role.name.replace("_", " ")
    expect design.role_for(role.name) == role
  }
}
