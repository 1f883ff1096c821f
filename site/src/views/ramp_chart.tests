import test_tabs { css, open_tab, role, wait }
import ../rgb { Rgb }
import ./helpers { pin, styled }

with test_tabs

test "a role's marker is over its shade, and selects it" {
  tab = open_tab("/")

  // This blue is as light as the middle gray, so it's in the 21st of the 41 columns.
  tab.type("Pick brand color", "#3276cc")
  tab.click("Large text")
  middle = ":nth-child(21)"
  expect tab.attribute(
    css("[data-family=brand] .strip {middle}{styled(Rgb(0x3276cc))}"),
    "data-tip",
  ) == "Brand 500: #3276cc"
  marker = css("[data-family=brand] .above {middle} .square{styled(Rgb(0x3276cc))}")
  expect tab.name_of(marker) == "Button in light: Brand 500"
  tab.click(marker)
  expect tab.value("Role color") == "#3276cc"
}

test "every role has a marker in each theme, until it's pinned" {
  tab = open_tab("/")
  expect tab.count(css(".marker")) == 80
  pin(tab, :light, :chart, "orange")
  expect tab.count(css(".marker")) == 79 and tab.count(css(".above .marker")) == 39
}

test "the keyboard can find out a shade's hex" {
  tab = open_tab("/")
  tab.press_in("Card danger text in light: Red 540", "tab")
  tab.press("end")
  wait(1s)
  expect tab.texts(role(:tooltip)) == ["Red 1000: #000000"]
  for key in ["home", "right", "right", "left"] { tab.press(key) }
  expect tab.name_of(css(":focus")).starts_with("Red 25: #")
  tab.press("tab")
  expect tab.count(css(".marker:focus")) == 1
}
