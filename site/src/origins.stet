// Says in words where a role's color came from.
import ./contrast
import ./ramp { shade_number }
import ./roles { Role }
import ./theme { Theme }

// A few words, such as "Gray 560" or "From pinned page".
pub fn origin(theme: Theme, role: Role) -> Text {
  swatch = theme.swatch(role)
  match swatch.wish.source {
    :family(family) => "{family.title} {shade_number(swatch.level)}"
    :pin(pinned) if pinned == role => "Pinned"
    :pin(pinned) => "From pinned {theme.design.title(pinned).lower_ascii()}"
  }
}

// The origin as a sentence, with the reason for any move.
pub fn explanation(theme: Theme, role: Role) -> Text {
  if theme.is_pinned(role) { return "Pinned, so it never moves." }
  swatch = theme.swatch(role)
  if swatch.level == swatch.wish.level {
    return "{origin(theme, role)}. Choose any color to pin it instead."
  }

  move = if swatch.level > swatch.wish.level { "darkened" } else { "lightened" }
  wished = swatch.wish.ramp.shades[swatch.wish.level]
  lacked_room = role.kind == :surface
    and contrast.ratio(wished, swatch.wish.tone.strongest_ink) < theme.design.target
  reason = if lacked_room { "to make room for its text" } else { "to stand out more" }
  "{origin(theme, role)}, {move} {reason}."
}
