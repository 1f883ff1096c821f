import test_tabs { css, open_blank_tab, open_tab }
import ./views/helpers { is_drawn, pin, shows_design }

with test_tabs

test "each change is one step to undo and redo" {
  set_time_limit(120s)
  tab = open_tab("/")
  tab.double_click("Pine")
  tab.click("AAA")
  tab.type("Pick role color", "#102030")
  tab.click("Auto")
  tab.type("Contrast target", "900")
  pin(tab, :dark, :link, "pink")
  for _ in 0..3 { tab.click("Undo") }
  expect is_drawn(tab, :light, :sidebar, Rgb(0x102030))
  for _ in 0..3 { tab.press("ctrl+z") }
  expect tab.is_disabled("Undo") and shows_design(tab, Design {})
  tab.press("ctrl+shift+z")
  expect shows_design(tab, Design { brand: Rgb(0x0f766e) })
  tab.click("Sky")
  expect tab.is_disabled("Redo")
}

test "a whole drag of a slider is one step" {
  tab = open_tab("/")
  tab.point_at("Warmth of gray", 20.0, 14.0)
  tab.pointer_down()
  for x in [40.0, 60.0, 80.0] { tab.point_at("Warmth of gray", x, 14.0) }
  expect tab.has_text(css("output"), "cool")
  tab.pointer_up()
  tab.click("Sky")
  tab.click("Undo")
  expect tab.has_text(css("output"), "cool")
  tab.click("Undo")
  expect tab.value("Warmth of gray") == "20" and tab.is_disabled("Undo")
}

test "clearing the pins keeps the choices, starting over doesn't, and both can be undone" {
  set_time_limit(120s)
  tab = open_tab("/")
  tab.click("AAA")
  pin(tab, :light, :page, "ivory")
  pin(tab, :dark, :page, "navy")
  tab.click("Clear pins (2)")
  expect shows_design(tab, Design { target: 700 })
  tab.click("Start over")
  expect shows_design(tab, Design {})
  tab.double_click("Undo")
  expect is_drawn(tab, :light, :page, Rgb(0xfffff0)) and is_drawn(tab, :dark, :page, Rgb(0x000080))
}

test "a design outlasts a reload" {
  tab = open_tab("/")
  tab.click("Pine")
  pin(tab, :dark, :card, "#203040")
  tab.reload()
  expect tab.value("Brand color") == "#0f766e" and is_drawn(tab, :dark, :card, Rgb(0x203040))
}

test "two tabs keep each other's pins" {
  (first, second) = (open_tab("/"), open_tab("/"))
  pin(first, :light, :page, "ivory")
  pin(second, :dark, :page, "navy")
  for tab in [first, second] { expect tab.is_visible("Clear pins (2)") }
  expect first.is_disabled("Undo")
}

test "the page still works if what's saved is damaged, or nothing can be saved" {
  tab = open_blank_tab()
  tab.store(:local, "design", `{"target": 5}`)
  tab.visit("/")
  expect shows_design(tab, Design {})
  tab.set_storage_full(true)
  tab.click("AAA")
  expect shows_design(tab, Design { target: 700 })
}
