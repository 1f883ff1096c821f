// The page's state: the design that's being worked on, and the themes that follow from it.
import ./design { Design, Mode, Target }
import ./families { Ramps }
import ./ramp { Warmth }
import ./rgb { Rgb }
import ./roles { Role }
import ./theme { Theme }

pub var current = Design {}

pub live ramps = Ramps(@current.brand, @current.warmth)
pub live light = Theme(@current, :light)
pub live dark = Theme(@current, :dark)

pub fn theme_for(mode: Mode) -> Theme {
  if mode == :light { @light } else { @dark }
}

pub fn set_brand(brand: Rgb) { @current.brand = brand }

pub fn set_warmth(warmth: Warmth) { @current.warmth = warmth }

pub fn set_target(target: Target) { @current.target = target }

pub fn set_pin(mode: Mode, role: Role, color: Rgb?) { @current.set_pin(mode, role, color) }
