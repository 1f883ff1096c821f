// What every export says: each theme's named colors, and all of its checked pairings.
import json { Json }
import ./design { Design, Mode }
import ./pairings { Pairing }
import ./roles { Role }
import ./theme { Theme }

// A ratio that's written with two places, as in 4.50.
pub type Figure = Decimal(2)

pub data NamedColor { name: Text, hex: Text, pinned: Bool }

pub data CheckedPairing {
  color: Text,
  background: Text,
  ratio: Figure,
  needs: Figure,
  passes: Bool,
}

pub data ThemeReport { colors: List<NamedColor>, pairings: List<CheckedPairing> }
pub data Report { brand: Text, warmth: Int, target: Figure, light: ThemeReport, dark: ThemeReport }
pub Report is Json

pub fn Report.new(design: Design) -> Report {
  // Both themes have the same names, which are those of all the roles.
  claim result.light.colors.size == result.dark.colors.size == Role.all.size
  claim every at, role in Role.all {
    result.light.colors[at].name == result.dark.colors[at].name == role.token()
  }

  // A pin is exported just as it was given.
  claim every at, role in Role.all {
    (if design.pinned(:light, role) is some(pin) { result.light.colors[at].hex == pin.hex() })
      and (if design.pinned(:dark, role) is some(pin) { result.dark.colors[at].hex == pin.hex() })
  }

  Report {
    brand: design.brand.hex(),
    warmth: design.warmth,
    target: Figure.units(design.target),
    light: report_on(Theme(design, :light)),
    dark: report_on(Theme(design, :dark)),
  }
}

pub fn Report.theme(self, mode: Mode) -> read ThemeReport {
  if mode == :light { @light } else { @dark }
}

fn report_on(theme: Theme) -> ThemeReport {
  ThemeReport {
    colors: Role.all.map(role => named_color(theme, role)),
    pairings: pairings.all(theme).map(checked_pairing),
  }
}

fn named_color(theme: Theme, role: Role) -> NamedColor {
  NamedColor { name: role.token(), hex: theme.color(role).hex(), pinned: theme.is_pinned(role) }
}

fn checked_pairing(pairing: Pairing) -> CheckedPairing {
  CheckedPairing {
    color: pairing.role.token(),
    background: pairing.surface.token(),
    ratio: Figure.units(pairing.ratio()),
    needs: Figure.units(pairing.needed),
    passes: pairing.passes(),
  }
}
