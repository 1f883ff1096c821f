// What every export says: each theme's named colors, and all of its checked pairings.
import json { Json }
import ./contrast
import ./design { Design, Mode }
import ./pairings { Pairing }
import ./roles { Role, sits_on }
import ./theme { Theme, pin_is_kept }

// A ratio that's written with two places, as in 4.50.
pub type Figure = Decimal(2)

pub data NamedColor { name: Text, hex: Text, pinned: Bool }

pub data CheckedPairing {
  color: Text,
  background: Text,
  ratio: Figure,
  needs: Figure,
  passes: Bool,
}

pub data ThemeReport { colors: List<NamedColor>, pairings: List<CheckedPairing> }
pub data Report { brand: Text, warmth: Int, target: Figure, light: ThemeReport, dark: ThemeReport }
pub Report is Json

pub fn Report.new(design: Design) -> Report {
  // Both themes have the same names, which are those of all the roles.
  claim result.light.colors.size == result.dark.colors.size == design.roles().size
  claim every at, role in design.roles() {
    result.light.colors[at].name == result.dark.colors[at].name == design.token(role)
  }

  // If two roles shared a name, one would overwrite the other in a stylesheet.
  claim every later, color in result.light.colors {
    every earlier in 0..later { result.light.colors[earlier].name != color.name }
  }

  // A pin is exported just as it was given.
  claim every at, role in design.roles() {
    (if design.pinned(:light, role) is some(pin) { result.light.colors[at].hex == pin.hex() })
      and (if design.pinned(:dark, role) is some(pin) { result.dark.colors[at].hex == pin.hex() })
  }

  // Each half describes the theme that its preview is given.
  claim describes(result.light, Theme(design, :light))
  claim describes(result.dark, Theme(design, :dark))
  claim result.brand == design.brand.hex() and result.warmth == design.warmth
  claim result.target.units == design.target

  (light, dark) = (Theme(design, :light), Theme(design, :dark))
  prove every role in design.roles() {
    (if design.pinned(:light, role) is some(pin) { light.color(role) == pin })
      and (if design.pinned(:dark, role) is some(pin) { dark.color(role) == pin })
  } by {
    pin_is_kept(light, role)
    pin_is_kept(dark, role)
  }

  Report {
    brand: design.brand.hex(),
    warmth: design.warmth,
    target: Figure.units(design.target),
    light: report_on(light),
    dark: report_on(dark),
  }
}

pub fn Report.theme(self, mode: Mode) -> read ThemeReport {
  claim identical(result, match mode {
    :light => @light
    :dark => @dark
  })

  if mode == :light { @light } else { @dark }
}

// The report has each role's color, a true row for every checked pairing, and no other row.
pub spec fn describes(report: ThemeReport, theme: Theme) -> Bool {
  has_colors_of(report.colors, theme)
    and has_every_pairing(report.pairings, theme)
    and has_only_pairings(report.pairings, theme)
}

spec fn has_colors_of(colors: [NamedColor], theme: Theme) -> Bool {
  colors.size == theme.design.roles().size and every at, role in theme.design.roles() {
    colors[at].name == theme.design.token(role)
      and colors[at].hex == theme.color(role).hex()
      and colors[at].pinned == theme.design.pins.has((theme.mode, role))
  }
}

spec fn has_every_pairing(rows: [CheckedPairing], theme: Theme) -> Bool {
  every role: Role {
    every surface in sits_on(role) {
      if theme.design.has(role) and role.kind is :text | :mark {
        any row in rows { is_row_for(row, theme, role, surface) }
      }
    }
  }
}

spec fn has_only_pairings(rows: [CheckedPairing], theme: Theme) -> Bool {
  every row in rows {
    any role: Role {
      any surface in sits_on(role) {
        theme.design.has(role)
          and role.kind is :text | :mark
          and is_row_for(row, theme, role, surface)
      }
    }
  }
}

// This goes by the theme's colors and the target, and uses nothing from pairings.stet.
spec fn is_row_for(row: CheckedPairing, theme: Theme, role: Role, surface: Role) -> Bool {
  opaque

  ratio = contrast.ratio(theme.color(role), theme.color(surface))
  needs = if role.kind == :text { theme.design.target } else { 300 }
  row.color == theme.design.token(role)
    and row.background == theme.design.token(surface)
    and row.ratio.units == ratio
    and row.needs.units == needs
    and row.passes == (ratio >= needs)
}

fn report_on(theme: Theme) -> ThemeReport {
  claim describes(result, theme)

  ThemeReport {
    colors: theme.design.roles().map(role => named_color(theme, role)),
    pairings: checked_pairings(theme),
  }
}

fn named_color(theme: Theme, role: Role) -> NamedColor {
  NamedColor {
    name: theme.design.token(role),
    hex: theme.color(role).hex(),
    pinned: theme.is_pinned(role),
  }
}

fn checked_pairings(theme: Theme) -> List<CheckedPairing> {
  claim has_every_pairing(result, theme)
  claim has_only_pairings(result, theme)

  measured = pairings.all(theme)
  rows = measured.map(pairing => checked_pairing(theme, pairing))
  prove every at, pairing in measured { is_row_for(rows[at], theme, pairing.role, pairing.surface) }
  rows
}

fn checked_pairing(theme: Theme, pairing: Pairing) -> CheckedPairing {
  CheckedPairing {
    color: theme.design.token(pairing.role),
    background: theme.design.token(pairing.surface),
    ratio: Figure.units(pairing.ratio()),
    needs: Figure.units(pairing.needed),
    passes: pairing.passes(),
  }
}
