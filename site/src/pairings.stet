// Measures each text and mark against each surface that it sits on.
import ./contrast { Ratio }
import ./design { Design, Mode }
import ./rgb { Rgb, black, white }
import ./roles { Role, sits_on }
import ./theme { Theme, free_role_is_fitted, free_surface_has_room }

pub data Pairing {
  mode: Mode,
  role: Role,
  surface: Role,
  color: Rgb,
  background: Rgb,
  needed: Ratio,
}

pub fn Pairing.ratio(self) -> Ratio { contrast.ratio(@color, @background) }

// Every flag and verdict on the page goes by this.
pub fn Pairing.passes(self) -> Bool {
  claim result == (contrast.ratio(@color, @background) >= @needed)

  @ratio() >= @needed
}

pub fn Pairing.involves(self, role: Role) -> Bool { @role == role or @surface == role }

pub fn Pairing.title(self, design: Design) -> Text {
  "{design.title(@role)} on {design.title(@surface).lower_ascii()}"
}

pub fn measure(theme: Theme, role: Role, surface: Role) -> Pairing {
  claim result.role == role and result.surface == surface and result.mode == theme.mode
  claim result.color == theme.color(role) and result.background == theme.color(surface)
  claim result.needed == if role.kind == :mark { 300 } else { theme.design.target }

  Pairing {
    mode: theme.mode,
    role,
    surface,
    color: theme.color(role),
    background: theme.color(surface),
    needed: theme.design.needed_by(role),
  }
}

pub fn all(theme: Theme) -> List<Pairing> {
  claim every role: Role {
    every surface in sits_on(role) {
      not theme.design.has(role)
        or not role.is_checked()
        or result.has(measure(theme, role, surface))
    }
  }

  claim every pairing in result {
    theme.design.has(pairing.role)
      and pairing.role.is_checked()
      and sits_on(pairing.role).has(pairing.surface)
      and pairing == measure(theme, pairing.role, pairing.surface)
  }

  checked = theme.design.roles().filter(role => role.is_checked())
  prove every role: Role {
    checked.has(role) == (theme.design.has(role) and role.is_checked())
  }

  checked.flat_map(role => sits_on(role).map(surface => measure(theme, role, surface)))
}

pub fn failures(theme: Theme) -> List<Pairing> {
  // No unreadable text goes unreported.
  claim every role: Role {
    every surface in sits_on(role) {
      not theme.design.has(role)
        or role.kind != :text
        or contrast.ratio(theme.color(role), theme.color(surface)) >= theme.design.target
        or result.has(measure(theme, role, surface))
    }
  }

  // Nor does an edge or a shape that's below 3 to 1.
  claim every role: Role {
    every surface in sits_on(role) {
      not theme.design.has(role)
        or role.kind != :mark
        or contrast.ratio(theme.color(role), theme.color(surface)) >= 300
        or result.has(measure(theme, role, surface))
    }
  }

  // There are no false alarms.
  claim every failure in result {
    contrast.ratio(theme.color(failure.role), theme.color(failure.surface)) < failure.needed
  }

  claim every failure in result { all(theme).has(failure) }

  // Someone who pins nothing never sees a failure, whatever else they choose.
  claim if theme.design.has_no_pins(theme.mode) { result.is_empty() }

  all(theme).filter(pairing => not pairing.passes())
}

// Text that's free to move meets the target whenever white or black would, whatever else is pinned.
// The same goes for the chart at 3 to 1, since it's the one mark that has a single surface.
pub proof fn free_role_is_readable(theme: Theme, role: Role, surface: Role) {
  require role.kind == :text or role == :chart
  require theme.design.has(role) and not theme.is_pinned(role) and sits_on(role).has(surface)

  spec needed = if role == :chart { 300 } else { theme.design.target }
  spec background = theme.color(surface)
  spec is_readable = contrast.ratio(theme.color(role), background) >= needed
  claim measure(theme, role, surface).passes() == is_readable
  claim if contrast.ratio(white, background) >= needed { is_readable }
  claim if contrast.ratio(black, background) >= needed { is_readable }

  // So it never fails up to WCAG's AA, or at any target on a surface that isn't pinned.
  claim if needed <= 450 { is_readable }
  claim if not theme.is_pinned(surface) { is_readable }

  free_role_is_fitted(theme, role, surface)
  if not theme.is_pinned(surface) { free_surface_has_room(theme, role, surface) }

  // White or black has at least 4.58 on any color.
  contrast.black_or_white_is_readable(theme.color(surface))
}
