import test_tabs { css, open_tab, role }
import ../design { Design }
import ../rgb { black, white }
import ./helpers { is_drawn, shows_design }

with test_tabs

test "the three choices dress both themes" {
  tab = open_tab("/")
  tab.type("Brand color", "darkgreen")
  tab.press("enter")
  tab.type("Warmth of gray", "-60")
  tab.click("AAA")
  expect tab.value("Brand color") == "#006400" and tab.value("Contrast target") == "700"
  expect tab.texts(css(".choices [aria-pressed=true]")) == ["AAA"]
  expect tab.texts(css("output")) == ["60% cool", "7:1"]
  expect is_drawn(tab, :light, :button, Rgb(0x006400))
  expect shows_design(tab, Design { brand: Rgb(0x006400), warmth: -60, target: 700 })
}

test "the picker and the starters set the brand too" {
  tab = open_tab("/")
  tab.type("Pick brand color", "#802020")
  expect tab.value("Brand color") == "#802020" and is_drawn(tab, :light, :button, Rgb(0x802020))
  tab.click("Sunflower")
  expect tab.value("Brand color") == "#ffc61a" and tab.value("Pick brand color") == "#ffc61a"
}

test "the highest target leaves black and white, and still passes" {
  tab = open_tab("/")
  tab.type("Contrast target", "2100")
  expect is_drawn(tab, :light, :link, black) and is_drawn(tab, :light, :selected_row, white)
  expect is_drawn(tab, :dark, :link, white) and is_drawn(tab, :dark, :selected_row, black)
  expect tab.texts(css(".verdict")) == ["All 29 pairings pass", "All 29 pairings pass"]
}

test "half a color changes nothing, and its message goes with the next color or Escape" {
  tab = open_tab("/")
  tab.type("Brand color", "#12345")
  tab.press("enter")
  expect tab.has_text(role(:alert), "That isn't a solid color.") and shows_design(tab, Design {})
  tab.press("escape")
  expect tab.value("Brand color") == "#5b4bd6" and tab.count(css(".color-field p")) == 0

  tab.type("Brand color", "bluish")
  tab.click("Pine")
  expect tab.value("Brand color") == "#0f766e" and tab.count(css(".color-field p")) == 0
}
