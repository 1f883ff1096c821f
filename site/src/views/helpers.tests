import test_tabs { BrowserTab, css }
import ../design { Design, Mode }
import ../rgb { Rgb }
import ../roles { Role, standard_roles }
import ../theme { Theme }

// A selector for the elements whose style has this color.
pub fn styled(color: Rgb) -> Text { "[style*='rgb({color.red}, {color.green}, {color.blue})']" }

// Whether the sample application draws a role, and in this color everywhere.
pub fn is_drawn(tab: BrowserTab, mode: Mode, role: Role, color: Rgb) -> Bool {
  parts = ".preview[data-mode={mode.name}] :is([data-ink={role.name}], [data-surface={role.name}])"
  0 < tab.count(css(parts)) == tab.count(css("{parts}{styled(color)}"))
}

pub fn shows_design(tab: BrowserTab, design: Design) -> Bool {
  Mode.all.all(mode => {
    theme = Theme(design, mode)
    standard_roles.all(role => is_drawn(tab, mode, role, theme.color(role)))
  })
}

pub fn inspect(tab: BrowserTab, mode: Mode, role: Role) {
  tab.type(css("#inspector select"), Design {}.title(role))
  tab.click("In {mode.name}")
}

pub fn pin(tab: BrowserTab, mode: Mode, role: Role, color: Str) {
  inspect(tab, mode, role)
  tab.type("Role color", color)
  tab.press("enter")
}
