import test_tabs { css, in_row, open_tab, role }
import ./helpers { pin }

with test_tabs

test "the colors are listed by name, and each leads to the inspector" {
  tab = open_tab("/")
  tab.resize(1280, 4000)
  tab.click(role(:tab, "Colors"))
  pin(tab, :dark, :button, "gold")
  expect tab.count(css("td [data-mode=light]")) == 33
  expect tab.texts(in_row("button", css("td")))
    == ["button", "Buttons", "#5b4bd6 Brand 565", "#ffd700 Pinned"]
  tab.click(in_row("button-text", css("[data-mode=light]")))
  expect tab.value(css("#inspector select")) == "button_text"
    and tab.value("Role color") == "#ffffff"
}

test "every pairing is listed, with the failures first" {
  tab = open_tab("/")
  tab.resize(1280, 4000)
  tab.click(role(:tab, "Pairings"))
  pin(tab, :light, :page, "white")
  pin(tab, :light, :text, "blue")
  pin(tab, :dark, :warning, "red")
  pin(tab, :dark, :warning_text, "white")
  rows = tab.texts(css("tr:has(.badge)"))
  expect rows.size == 58 and rows.count(row => row.ends_with("Fails")) == 1
  expect rows[0] == "Aa Warning text on warning Dark 3.99 4.5 Fails"
  expect rows[1] == "Aa Text on page Light 8.59 4.5 Passes"
}
