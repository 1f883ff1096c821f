// The page's state: the design that's being worked on, and the themes that follow from it.
import json
import page
import storage
import extra/undo
import ./design { Design, Mode, Target }
import ./families { Ramps }
import ./ramp { Warmth }
import ./rgb { Rgb }
import ./roles { Role }
import ./theme { Theme }

const saved_key = "design"

// This is the one area that outlasts a crash of the browser.
const saved_area = page.StorageArea.unsent

// Storage that's empty or damaged reads as this, so that a wipe can't free an open tab's pins.
var last_saved = earlier_design() else Design {}

live saved =
  storage.slot(saved_key, @last_saved, area: saved_area, on.outside_change: follow_other_tab())

pub var current = @saved.value

// A slider or a picker changes `current` many times, and all of that is one step to undo.
var before_step = @current
var history = undo.History<Design>.new()

pub live can_undo = @history.can_undo() or @current != @before_step
pub live can_redo = @history.can_redo() and @current == @before_step

pub live ramps = Ramps(@current.brand, @current.warmth)
pub live light = Theme(@current, :light)
pub live dark = Theme(@current, :dark)

// Earlier releases saved the design in :local.
fn earlier_design() -> Design? { json.try_decode<Design>(try Storage.get(:local, saved_key)) }

// A tab that was frozen may not have heard of another's pins, so it saves only what it has changed.
task save {
  restart on @current

  (known, wanted) = (@saved.value, @current)
  if wanted != known {
    // After a failed save, `change` won't write over a wipe, though there's nothing to lose.
    if Storage.get(saved_area, saved_key) is none {
      @saved.set(wanted)
    } else {
      @saved.change(newest => newest.apply_changes(known, wanted))
    }
  }

  @last_saved = @saved.value
  follow_other_tab()
}

// The history goes too, or Undo here would erase what was done there.
fn follow_other_tab() {
  if @saved.value == @current { return }
  (@current, @before_step) = (@saved.value, @saved.value)
  @history.clear()
}

pub fn theme_for(mode: Mode) -> Theme {
  claim identical(result, Theme(@current, mode))

  if mode == :light { @light } else { @dark }
}

// Each of the three choices leaves the pins, and the other two choices, as they were.
pub fn set_brand(brand: Rgb) {
  claim identical(@current, Design { ..old @current, brand })

  @current.brand = brand
}

pub fn set_warmth(warmth: Warmth) {
  claim identical(@current, Design { ..old @current, warmth })

  @current.warmth = warmth
}

pub fn set_target(target: Target) {
  claim identical(@current, Design { ..old @current, target })

  @current.target = target
}

pub fn set_pin(mode: Mode, role: Role, color: Rgb?) {
  claim every place: (Mode, Role) {
    @current.pins.get(place)
      == if place == (mode, role) { color } else { (old @current).pins.get(place) }
  }

  claim identical(@current, Design { ..old @current, pins: @current.pins })

  @current.set_pin(mode, role, color)
}

// Makes the changes since the last call into one step, if they came to anything.
pub fn end_step() {
  claim identical(@current, old @current)

  if @current == @before_step { return }
  @history.record(@before_step)
  @before_step = @current
}

pub fn replace_design(design: Design) {
  claim identical(@current, design)

  end_step()
  @current = design
  end_step()
}

pub fn undo_step() {
  end_step()
  @history.undo(edit @current)
  @before_step = @current
}

pub fn redo_step() {
  end_step()
  @history.redo(edit @current)
  @before_step = @current
}
