import test_tabs { css, open_tab, role }
import ./rgb { Rgb }
import ./views/helpers { is_drawn, pin }

with test_tabs

// This is the README's example.
test "a blue brand with a navy sidebar passes, and is exported and shared" {
  set_time_limit(120s)
  tab = open_tab("/")
  tab.type("Brand color", "#0052cc")
  tab.press("enter")
  pin(tab, :light, :sidebar, "#172b4d")
  expect tab.texts(css(".verdict")) == ["All 29 pairings pass", "All 29 pairings pass"]
  expect tab.texts(css(".neighbor")) == ["Aa Sidebar text 6.75 passes"]
  tab.click("Copy link")
  expect (try tab.copied()).ends_with("#light.sidebar=172b4d&warmth=20&target=450&brand=0052cc")

  for label in ["Export", "Download"] { tab.click(label) }
  blocks = (try tab.downloads().last()).text().split_text(":root").list()
  [_, light, dark, dark_device] = blocks else panic("there aren't three blocks")
  for line in [
    "--sidebar: #172b4d; /* pinned */",
    "--sidebar-text: #b6b3af;",
    "--button: #0052cc;",
  ] {
    expect light.contains(line)
  }

  for line in ["--sidebar: #0e0d0c;", "--button: #6ca2ff;"] {
    expect dark.contains(line) and dark_device.contains(line)
  }
}

test "on a phone, the inspector opens clear of the part that was tapped" {
  tab = open_tab("/")
  tab.resize(390, 800)
  part = css("[data-mode=light] .words", text: "Good morning")
  tab.click(part)
  expect not tab.bounding_box(part).overlaps(tab.bounding_box(css("#inspector")))
  tab.click("Close")
  expect not tab.is_visible(css("#inspector"))
}

test "in a narrow window, Tab doesn't take the focus under the inspector" {
  set_time_limit(120s)
  tab = open_tab("/")
  tab.resize(390, 800)
  tab.press_in("Page in light: Gray 35", "enter")
  tab.focus(role(:tab, "Ramps"))
  for _ in 0..40 {
    tab.press("tab")
    if tab.count(css(".marker:focus")) == 0 { continue }
    expect not tab.bounding_box(css(":focus")).overlaps(tab.bounding_box(css("#inspector")))
  }
}

test "nothing is cut off in a narrow window, even with flags all over the sample" {
  set_time_limit(120s)
  tab = open_tab("/")
  tab.click("AAA")
  pin(tab, :light, :card, "gray")
  pin(tab, :light, :page, "gray")
  for width in [360, 768, 1024] {
    tab.resize(width, 800)
    for name in ["Ramps", "Colors", "Pairings"] {
      tab.press_in(role(:tab, name), "enter")
      expect not tab.overflows_horizontally(css("html, .window, .orders, #inspector"))
    }
  }
}

test "the undo keys take back and repeat a change, from the control that made it" {
  set_time_limit(120s)
  tab = open_tab("/")
  for (control, text) in [
    ("Warmth of gray", "-50"),
    ("Contrast target", "900"),
    ("Pick brand color", "#112233"),
    ("Pick role color", "#112233"),
    ("Brand color", "#112233"),
    ("Role color", "#112233"),
    ("Role color", "navy"),
  ] {
    before = tab.value(control)
    tab.type(control, text)
    if control is "Brand color" | "Role color" { tab.press("enter") }
    after = tab.value(control)
    for key in ["ctrl+z", "ctrl+shift+z", "ctrl+z"] {
      tab.press_in(control, key)
      expect tab.value(control) == if key == "ctrl+z" { before } else { after }
      expect tab.is_disabled("Start over") == (key == "ctrl+z")
    }
  }
}

// A browser has one history for all of a page's text, so Undo in one field can go on into another.
test "undoing some typing leaves a pin where it is" {
  set_time_limit(120s)
  tab = open_tab("/")
  tab.click(role(:tab, "Colors"))
  pin(tab, :light, :link, "#112233")
  (field, presses) = each(("Search", 12), ("Role color", 1), ("Brand color", 1))
  tab.type(field, "red")
  for _ in 0..presses {
    if tab.is_focused(field) { tab.press("ctrl+z") }
  }

  tab.click("In light")
  expect tab.value("Role color") == "#112233" and tab.value("Pick role color") == "#112233"
  expect tab.value("Brand color") == "#5b4bd6"
}

// A flag is left out, since the table of pairings has all that its tooltip says.
test "whatever has a tooltip can take the focus" {
  set_time_limit(120s)
  tab = open_tab("/")
  pin(tab, :light, :link, "white")
  for name in ["Ramps", "Colors", "Pairings"] {
    tab.press_in(role(:tab, name), "enter")
    expect tab.count(css("[data-tip]:not(button, [tabindex], .flag)")) == 0
  }
}

test "the page survives being used at random" {
  set_time_limit(120s)
  open_tab("/").run_random_steps(60)
}

test "Ctrl+Z on a preview's count of failures frees just the last pin" {
  set_time_limit(120s)
  tab = open_tab("/")
  pin(tab, :light, :sidebar, "#172b4d")
  pin(tab, :light, :text, "#eeeeee")
  tab.press_in("1 of 29 pairings failing", "ctrl+z")
  expect tab.is_visible("Clear pins (1)") and is_drawn(tab, :light, :sidebar, Rgb(0x172b4d))
}
