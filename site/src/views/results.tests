import random
import test_tabs { BrowserTab, css, in_row, open_tab, role, wait }
import ../fixtures { banner, having }
import ../rgb { Rgb }
import ./helpers { open_design, pin, styled }

with test_tabs

test "the colors are listed by name, and each leads to the inspector" {
  tab = open_tab("/")
  tab.resize(1280, 4000)
  tab.click(role(:tab, "Colors"))
  pin(tab, :dark, :button, "gold")
  expect tab.count(css("td [data-mode=light]")) == 40
  expect tab.texts(in_row("button", css("td")))
    == ["button", "Buttons", "#5b4bd6 Brand 565", "#ffd700 Pinned"]
  expect tab.count(in_row("button", css("[data-mode=dark] i{styled(Rgb(0xffd700))}"))) == 1
  tab.click(in_row("button-text", css("[data-mode=light]")))
  expect tab.value(css("#inspector select")) == "button_text"
    and tab.value("Role color") == "#ffffff"
}

test "every pairing is listed, with the failures first" {
  tab = open_tab("/")
  tab.resize(1280, 4000)
  tab.click(role(:tab, "Pairings"))
  pin(tab, :light, :page, "white")
  pin(tab, :light, :text, "blue")
  pin(tab, :dark, :warning, "red")
  pin(tab, :dark, :warning_text, "white")
  rows = tab.texts(css("tr:has(.badge)"))
  expect rows.size == 58 and rows.count(row => row.ends_with("Fails")) == 1
  expect rows[0] == "Aa Warning text on warning Dark 3.99 4.5 Fails"
  expect rows[1] == "Aa Text on page Light 8.59 4.5 Passes"
  specimen = tab.attribute(css("tr:has(.danger) .specimen"), "style")
  expect specimen == "background-color: rgb(255, 0, 0); color: rgb(255, 255, 255);"
}

test "a pairing's result is in view beside the inspector in a small window" {
  tab = open_tab("/")
  tab.resize(1024, 1600)
  tab.click(role(:tab, "Pairings"))
  badge = tab.bounding_boxes(css("td .badge"))[0]
  panel = tab.bounding_box(role(:tabpanel))
  expect badge.x + badge.width <= panel.x + panel.width
}

test "the pairings can be sorted from the weakest" {
  tab = open_tab("/")
  tab.click(role(:tab, "Pairings"))
  pin(tab, :dark, :muted_text, "#555")
  pin(tab, :dark, :chart, "#222")
  tab.click("Contrast")
  rows = tab.texts(css("tr:has(.badge)"))
  expect rows[0].starts_with("Chart on card") and rows[1].starts_with("Aa Muted text on page")
}

test "no color's name is cut off" {
  tab = open_tab("/")
  tab.resize(1024, 4000)
  tab.click(role(:tab, "Colors"))
  expect not tab.overflows_horizontally(css("td:has(.code):not(:has(button))"))
}

fn open_table(tab: BrowserTab, name: Str) {
  tab.resize(1280, 4000)
  tab.click(role(:tab, name))
}

fn rows_of(tab: BrowserTab) -> List<Text> { tab.texts(css("tr:has(td button.plain)")) }

fn rows_found(tab: BrowserTab, search: Str) -> List<Text> {
  tab.type("Search", search)
  wait(1s)
  rows_of(tab)
}

test "a color is found by its hex or its shade, for as long as the theme has it" {
  set_time_limit(120s)
  tab = open_tab("/")
  open_table(tab, "Colors")
  expect rows_found(tab, "Brand 565").any(row => row.starts_with("button "))
  for search in ["#9595ff", "5B4BD6", "#5b4bd6"] {
    expect rows_found(tab, search).map(row => "{row.cut(' ').0}") == ["button", "button-edge"]
  }

  tab.click("Pine")
  expect rows_of(tab).is_empty()
}

test "a pairing is found by its ratios as they're shown, and they still sort as numbers" {
  set_time_limit(120s)
  tab = open_tab("/")
  open_table(tab, "Pairings")
  expect rows_found(tab, "5.14") == ["Aa Muted text on page Light 5.14 4.5 Passes"]
  needing = rows_found(tab, "4.5")
  expect needing.size == 44 and needing.all(row => row.ends_with(" 4.5 Passes"))
  expect rows_found(tab, "514").is_empty() and rows_found(tab, "450").is_empty()

  expect rows_found(tab, "").size == 58
  tab.click("Contrast")
  ratios = tab.texts(css("td:nth-child(3)")).filter_map(text => text.to_float())
  expect ratios.size == 58 and ratios[0] == 3.01 and ratios[57] == 17.56
  expect every at in 1..58 { ratios[at - 1] <= ratios[at] }
}

test "a search finds just the rows that show it, in a table or in a phone's cards" {
  set_time_limit(120s)
  (name, width) = each(("Colors", 1280), ("Colors", 360), ("Pairings", 1280))
  tab = open_design(having([banner], [(:link, 0x0645ad), (:text, 0xcccccc)]))
  open_table(tab, name)
  tab.resize(width, 10_000)
  rows = rows_of(tab)
  expect rows.size == if name == "Colors" { 44 } else { 64 }

  // These are how a row's role, group and ratios are kept, and then each word of two rows.
  var searches = Set.of<Text>(["_", "buttons", "300", "4.50"])
  var rng = random.new(1)
  for row in [rows[0], rows[rng.below(rows.size)]] {
    for word in row.words() { searches.add(word.upper_ascii()) }
  }

  for search in searches {
    showing = rows.filter(row => row.lower_ascii().contains(search.lower_ascii()))
    expect (search, rows_found(tab, search)) == (search, showing)
  }
}

test "a search finds the rows that show all of its words, in any order" {
  set_time_limit(120s)
  tab = open_design(having([], [(:page, 0xffffff), (:text, 0xcccccc)]))
  open_table(tab, "Pairings")
  expect rows_found(tab, "fails") == ["Aa Text on page Light 1.60 4.5 Fails"]
  for search in ["dark placeholder", "placeholder dark"] {
    found = rows_found(tab, search)
    expect found.size == 1 and found[0].starts_with("Aa Placeholder on field Dark ")
  }

  open_table(tab, "Colors")
  expect rows_found(tab, "pinned text").map(row => "{row.cut(' ').0}")
    == ["text", "card-text", "selected-row-text", "sidebar-text", "field-text"]
}
