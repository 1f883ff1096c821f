import test_tabs { css, in_row, open_tab, role }
import ../rgb { Rgb }
import ./helpers { pin, styled }

with test_tabs

test "the colors are listed by name, and each leads to the inspector" {
  tab = open_tab("/")
  tab.resize(1280, 4000)
  tab.click(role(:tab, "Colors"))
  pin(tab, :dark, :button, "gold")
  expect tab.count(css("td [data-mode=light]")) == 40
  expect tab.texts(in_row("button", css("td")))
    == ["button", "Buttons", "#5b4bd6 Brand 565", "#ffd700 Pinned"]
  expect tab.count(in_row("button", css("[data-mode=dark] i{styled(Rgb(0xffd700))}"))) == 1
  tab.click(in_row("button-text", css("[data-mode=light]")))
  expect tab.value(css("#inspector select")) == "button_text"
    and tab.value("Role color") == "#ffffff"
}

test "every pairing is listed, with the failures first" {
  tab = open_tab("/")
  tab.resize(1280, 4000)
  tab.click(role(:tab, "Pairings"))
  pin(tab, :light, :page, "white")
  pin(tab, :light, :text, "blue")
  pin(tab, :dark, :warning, "red")
  pin(tab, :dark, :warning_text, "white")
  rows = tab.texts(css("tr:has(.badge)"))
  expect rows.size == 58 and rows.count(row => row.ends_with("Fails")) == 1
  expect rows[0] == "Aa Warning text on warning Dark 3.99 4.5 Fails"
  expect rows[1] == "Aa Text on page Light 8.59 4.5 Passes"
  specimen = tab.attribute(css("tr:has(.danger) .specimen"), "style")
  expect specimen == "background-color: rgb(255, 0, 0); color: rgb(255, 255, 255);"
}

test "a pairing's result is in view beside the inspector in a small window" {
  tab = open_tab("/")
  tab.resize(1024, 1600)
  tab.click(role(:tab, "Pairings"))
  badge = tab.bounding_boxes(css("td .badge"))[0]
  panel = tab.bounding_box(role(:tabpanel))
  expect badge.x + badge.width <= panel.x + panel.width
}

test "the pairings can be sorted from the weakest" {
  tab = open_tab("/")
  tab.click(role(:tab, "Pairings"))
  pin(tab, :dark, :muted_text, "#555")
  pin(tab, :dark, :chart, "#222")
  tab.click("Contrast")
  rows = tab.texts(css("tr:has(.badge)"))
  expect rows[0].starts_with("Chart on card") and rows[1].starts_with("Aa Muted text on page")
}

test "no color's name is cut off" {
  tab = open_tab("/")
  tab.resize(1024, 4000)
  tab.click(role(:tab, "Colors"))
  expect not tab.overflows_horizontally(css("td:has(.code):not(:has(button))"))
}
