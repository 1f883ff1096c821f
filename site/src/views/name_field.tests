import test_tabs { open_tab }
import ./helpers { add_surface, saved_design }

with test_tabs

test "Ctrl+Z in a name drops the typing first, and then the undo keys act on the design" {
  set_time_limit(120s)
  tab = open_tab("/")
  add_surface(tab, "banner")
  tab.click("Pine")
  tab.type("Name of banner", "promo")
  for (key, brand) in [("ctrl+z", "#0f766e"), ("ctrl+z", "#5b4bd6"), ("ctrl+shift+z", "#0f766e")] {
    tab.press(key)
    expect tab.value("Name of banner") == "banner" and tab.value("Brand color") == brand
    expect saved_design(tab).surfaces.map(surface => surface.name) == ["banner"]
  }
}
