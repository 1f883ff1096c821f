import test_tabs { css, open_tab }
import ../design { Design, Mode }
import ../fixtures { banner, having, tooltip, tower }
import ../report { NamedColor, Report }
import ../rgb { Rgb }
import ./helpers { add_surface, is_drawn, open_design, saved_design, set_saved_text, shows_design }

with test_tabs

fn exported_names(design: Design) -> List<Text> {
  Report(design).light.colors.map(color => color.name)
}

test "a surface is added with its four settings, as one step" {
  set_time_limit(120s)
  tab = open_tab("/")
  add_surface(tab, "banner", tint: "Brand")
  add_surface(tab, "tooltip", base: "Card", fill: "Solid")
  design = saved_design(tab)
  expect Report(design) == Report(having([banner, tooltip])) and shows_design(tab, design)
  expect tab.value("New surface") == "" and tab.is_visible("2 of 12")
  tab.press_in("New surface", "ctrl+z")
  expect shows_design(tab, having([banner]))
  tab.click("Undo")
  expect tab.is_disabled("Undo") and saved_design(tab) == Design {}
}

test "each setting is changed as one step, which keeps the pins and what sits on the surface" {
  set_time_limit(120s)
  above = OwnSurface { ..tooltip, base: :own_fill(1) }
  before = having([banner, above], [(:own_text(1), 0x333333)])
  tab = open_design(before)
  for (control, text, changed) in [
    ("What banner sits on", "Sidebar", OwnSurface { ..banner, base: :sidebar }),
    ("Tint of banner", "Green", OwnSurface { ..banner, tint: :green }),
    ("Fill of banner", "Solid", OwnSurface { ..banner, fill: :solid }),
    ("Name of banner", "promo", OwnSurface { ..banner, name: "promo" }),
  ] {
    shown = tab.value(control)
    tab.type(control, text)
    if control == "Name of banner" { tab.press("enter") }
    after = Design { ..before, surfaces: [changed, above] }
    expect saved_design(tab) == after and shows_design(tab, after)
    tab.press("ctrl+z")
    expect saved_design(tab) == before and tab.value(control) == shown
  }
}

test "a surface is renamed, removed and brought back with its pins, but a namesake has none" {
  set_time_limit(120s)
  note = OwnSurface { id: 1, name: "note", base: :card, tint: :amber, fill: :soft }
  quote = OwnSurface { id: 2, name: "quote", base: :own_fill(1), tint: :gray, fill: :soft }
  var start = having(
    [note, quote],
    [
      (:text, 0x333333), (:link, 0x0969da), (:own_fill(1), 0xfff8e0), (:own_text(1), 0x5c3d00),
      (:own_fill(2), 0x1f2937),
    ],
  )
  start.set_pin(:dark, :own_fill(1), Rgb(0x332b00))
  tab = open_design(start)

  tab.type("Name of note", "callout")
  tab.focus("New surface")
  renamed = saved_design(tab)
  for mode in [Mode.light, :dark] {
    colors = Report(start).theme(mode).colors
    expect Report(renamed).theme(mode).colors
      == colors.map(color => NamedColor { ..color, name: color.name.replace("note", "callout") })
  }

  expect tab.value("What quote sits on") == "callout"
  expect tab.texts(css("[aria-label='What callout sits on'] option")) == ["Page", "Card", "Sidebar"]

  tab.click("Remove callout")
  removed = saved_design(tab)
  expect tab.value("What quote sits on") == "card" and exported_names(removed).size == 44
  expect is_drawn(tab, :light, :own_fill(2), Rgb(0x1f2937), design: removed)
  expect tab.is_visible("Clear pins (3)")
  tab.click("Undo")
  expect saved_design(tab) == renamed and shows_design(tab, renamed)

  tab.click("Redo")
  add_surface(tab, "callout")
  expect saved_design(tab).pins == removed.pins
  expect saved_design(tab).surfaces.map(surface => surface.name) == ["quote", "callout"]
}

test "a bad name or one that's taken is refused with the reason, and nothing changes" {
  set_time_limit(120s)
  design = having([banner, tooltip])
  tab = open_design(design)
  field = each("New surface", "Name of tooltip")
  for name in ["", "Promo", "2col", "my banner", "promo-", "a--b", "café", "a".repeat(25)] {
    tab.type(field, name)
    tab.press("enter")
    expect tab.has_text(css(".reason"), "A name has 1 to 24 lowercase letters")
  }

  for (name, taken) in [
    ("card", "card"),
    ("banner", "banner"),
    ("banner-link", "banner-link"),
    ("banner-muted", "banner-muted-text"),
    ("muted", "muted-text"),
  ] {
    tab.type(field, name)
    tab.press("enter")
    expect tab.texts(css(".reason")) == ["That would give two roles the name “{taken}”."]
    expect tab.attribute(field, "aria-invalid") == "true" and tab.value(field) == name
  }

  tab.press("escape")
  expect saved_design(tab) == design and tab.count(css(".reason")) == 0
}

test "names that are only like another's are accepted" {
  set_time_limit(120s)
  tab = open_design(having([banner]))
  for name in ["banner-2", "x"] { add_surface(tab, name) }
  tab.type("Name of banner", "banner-muted")
  tab.press("enter")
  expect saved_design(tab).surfaces.map(surface => surface.name)
    == ["banner-muted", "banner-2", "x"]
}

test "a thirteenth surface is refused until there's room" {
  set_time_limit(120s)
  tab = open_design(tower())
  last = tower().surfaces[11].name
  add_surface(tab, "extra", base: last)
  expect tab.texts(css(".reason")) == ["You can have up to 12 surfaces. Remove one to make room."]
  expect saved_design(tab) == tower()
  tab.click("Remove {last}")
  expect tab.count(css(".reason")) == 0 and tab.value("Sits on") == "page"
  tab.click("Add surface")
  expect saved_design(tab).surfaces[11].name == "extra"
}

test "on a phone, the longest names fit their fields" {
  set_time_limit(120s)
  tab = open_design(tower())
  tab.resize(360, 800)
  expect not tab.overflows_horizontally(css("html, .own, .own input"))
  expect tab.bounding_boxes(css("td.base select")).all(select => select.width > 290.0)
}

test "a surface that goes while its name has the focus stays gone" {
  set_time_limit(120s)
  tab = open_tab("/")
  tab.resize(1280, 900)
  add_surface(tab, "banner")
  if each("undone", "removed elsewhere") == "undone" {
    tab.press_in("Name of banner", "ctrl+z")
  } else {
    tab.type("Name of banner", "promo")
    set_saved_text(tab, "\{}")
  }

  tab.focus("New surface")
  expect saved_design(tab) == Design {} and tab.is_visible("0 of 12")
}

test "a design with surfaces survives being used at random" {
  set_time_limit(120s)
  open_design(having([banner, tooltip], [(:own_text(1), 0xeeeeee)])).run_random_steps(60)
}

test "on a wide window, Remove lines up with the fields in its row, even beside a reason" {
  set_time_limit(120s)
  tab = open_design(having([banner, tooltip]))
  tab.type("Name of tooltip", "Not a name")
  tab.press("enter")
  expect tab.count(css("td .reason")) == 1
  for width in [1680, 1280, 769] {
    tab.resize(width, 900)
    for name in ["banner", "tooltip"] {
      button = tab.bounding_box("Remove {name}")
      for label in ["Name of {name}", "What {name} sits on", "Tint of {name}", "Fill of {name}"] {
        field = tab.bounding_box(label)
        expect (button.y, button.height) == (field.y, field.height)
      }
    }
  }
}
