import test_tabs { open_tab }

with test_tabs

test "a role is pinned just when a color is typed and not taken back, however the field is left" {
  set_time_limit(120s)
  tab = open_tab("/")
  automatic = tab.value("Role color")
  typings: List<(Text, Text?)> = [
    ("navy", "#000080"),
    (automatic, automatic),
    ("#12", none),
    ("", none),
  ]
  for (text, color) in typings {
    for key in ["enter", "tab", "escape", ""] {
      if text.is_empty() { tab.focus("Role color") } else { tab.type("Role color", text) }
      if not key.is_empty() { tab.press(key) }
      tab.click("In light")

      is_pinned = tab.attribute("Pin", "aria-pressed") == "true"
      expect is_pinned == (color is not none and key != "escape")
      if is_pinned { expect tab.value("Pick role color") == color }
      tab.press_in("Role color", "escape")
      tab.click("Auto")
    }
  }
}

test "Ctrl+Z takes back a pin that has just been typed" {
  tab = open_tab("/")
  tab.type("Role color", "#112233")
  for key in ["enter", "ctrl+z", "tab"] { tab.press(key) }
  expect tab.is_visible("Clear pins (0)")
}
