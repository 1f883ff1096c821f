import json
import test_tabs { BrowserTab, css, open_tab }
import ../design { Design, Mode }
import ../links
import ../rgb { Rgb }
import ../roles { Role }
import ../theme { Theme }

// A selector for the elements whose style has this color.
pub fn styled(color: Rgb) -> Text { "[style*='rgb({color.red}, {color.green}, {color.blue})']" }

// Whether the sample application draws a role, and in this color everywhere.
pub fn is_drawn(
  tab: BrowserTab,
  mode: Mode,
  role: Role,
  color: Rgb,
  design: Design = Design {},
) -> Bool {
  name = design.slug(role)
  parts = ".preview[data-mode={mode.name}] :is([data-ink={name}], [data-surface={name}])"
  0 < tab.count(css(parts)) == tab.count(css("{parts}{styled(color)}"))
}

pub fn shows_design(tab: BrowserTab, design: Design) -> Bool {
  tab.count(css(".notice")) == 2 * design.surfaces.size and Mode.all.all(mode => {
    theme = Theme(design, mode)
    design.roles().all(role => is_drawn(tab, mode, role, theme.color(role), design: design))
  })
}

pub fn open_design(design: Design) -> BrowserTab { open_tab("/#{links.write(design)}") }

pub fn inspect(tab: BrowserTab, mode: Mode, role: Role, design: Design = Design {}) {
  tab.type(css("#inspector select"), design.title(role))
  tab.click("In {mode.name}")
}

pub fn pin(tab: BrowserTab, mode: Mode, role: Role, color: Str, design: Design = Design {}) {
  inspect(tab, mode, role, design: design)
  tab.type("Role color", color)
  tab.press("enter")
}

pub fn add_surface(
  tab: BrowserTab,
  name: Str,
  base: Str = "Page",
  tint: Str = "Gray",
  fill: Str = "Soft",
) {
  for (field, text) in [("New surface", name), ("Sits on", base), ("Tint", tint), ("Fill", fill)] {
    tab.type(field, text)
  }

  tab.click("Add surface")
}

// This is spelled apart from stored.stet, so that the tests notice if saved designs are left
// behind.
const design_key = "design"

pub fn saved_text(tab: BrowserTab) -> Text? { tab.stored(:unsent, design_key) }

// The test fails if nothing's saved, unless it gives a design for that.
pub fn saved_design(tab: BrowserTab, if_none: Design? = none) -> Design {
  text = saved_text(tab) else return if_none else panic("no design is saved")
  json.decode<Design>(text)
}

// Saves a design as another tab would. A tab that's frozen wouldn't hear of it.
pub fn save_elsewhere(tab: BrowserTab, design: Design, is_heard: Bool = true) {
  set_saved_text(tab, json.encode(design), is_heard: is_heard)
}

// With none, this wipes what's saved.
pub fn set_saved_text(tab: BrowserTab, text: Str?, is_heard: Bool = true) {
  tab.store(:unsent, design_key, text, is_heard: is_heard)
}
