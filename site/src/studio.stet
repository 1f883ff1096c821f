// The design that's being worked on, the themes that follow from it, and the ways to change it and
// to take a change back. saving.stet keeps it in the browser.
import extra/undo
import ./design { Design, Mode, Target }
import ./families { Ramps }
import ./ramp { Warmth }
import ./rgb { Rgb }
import ./roles { Role, SurfaceId }
import ./stored
import ./surfaces { OwnSurface }
import ./theme { Theme }

pub var current = stored.opening_design()

// A slider or a picker changes `current` many times, and all of that is one step to undo.
pub var before_step = @current
var history = undo.History<Design>.new()

pub live can_undo = @history.can_undo() or @current != @before_step
pub live can_redo = @history.can_redo() and @current == @before_step

pub live ramps = Ramps(@current.brand, @current.warmth)
pub live light = Theme(@current, :light)
pub live dark = Theme(@current, :dark)

pub fn theme_for(mode: Mode) -> Theme {
  claim identical(result, Theme(@current, mode))

  if mode == :light { @light } else { @dark }
}

// Each of the three choices leaves the pins, and the other two choices, as they were.
pub fn set_brand(brand: Rgb) {
  claim identical(@current, Design { ..old @current, brand })

  @current.brand = brand
}

pub fn set_warmth(warmth: Warmth) {
  claim identical(@current, Design { ..old @current, warmth })

  @current.warmth = warmth
}

pub fn set_target(target: Target) {
  claim identical(@current, Design { ..old @current, target })

  @current.target = target
}

pub fn set_pin(mode: Mode, role: Role, color: Rgb?) {
  claim every place: (Mode, Role) {
    @current.pins.get(place)
      == if place == (mode, role) { color } else { (old @current).pins.get(place) }
  }

  claim identical(@current, Design { ..old @current, pins: @current.pins })

  @current.set_pin(mode, role, color)
}

// Adds or changes a surface as one step. It fails with the reason if that's refused.
pub fn put_surface(surface: OwnSurface) {
  claim identical(@current, Design { ..old @current, surfaces: @current.surfaces })
  claim if fails { identical(@current, old @current) } else { @current.surfaces.has(surface) }

  end_step()
  @current.put_surface(surface)
  end_step()
}

pub fn remove_surface(id: SurfaceId) {
  claim every place: (Mode, Role) {
    @current.pins.get(place)
      == if place.1.owner() == id { none } else { (old @current).pins.get(place) }
  }

  end_step()
  @current.remove_surface(id)
  end_step()
}

// Makes the changes since the last call into one step, if they came to anything.
pub fn end_step() {
  claim identical(@current, old @current)

  if @current == @before_step { return }
  @history.record(@before_step)
  @before_step = @current
}

// Takes back the changes since the last `end_step`, and leaves Undo and Redo as they were.
pub fn cancel_step() {
  claim identical(@current, old @before_step) and identical(@history, old @history)

  @current = @before_step
}

pub fn replace_design(design: Design) {
  claim identical(@current, design)

  end_step()
  @current = design
  end_step()
}

pub fn undo_step() {
  end_step()
  @history.undo(edit @current)
  @before_step = @current
}

pub fn redo_step() {
  end_step()
  @history.redo(edit @current)
  @before_step = @current
}

// Takes `current` and `before_step` as they are with another tab's changes. So a step that's under
// way stays one step, which now starts from those changes.
pub fn take_in(current: Design, before_step: Design) {
  claim @current.surfaces == current.surfaces
  claim every place: (Mode, Role) { @current.pins.get(place) == current.pins.get(place) }

  if current == @current and before_step == @before_step { return }
  (@current, @before_step) = (current, before_step)

  // Otherwise Undo here would erase what was done there.
  @history.clear()
}
