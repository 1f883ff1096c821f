// The page's state: the design that's being worked on, and the themes that follow from it.
import json
import page
import storage
import extra/undo
import widgets/toasts
import ./design { Design, Mode, Target }
import ./families { Ramps }
import ./merging
import ./ramp { Warmth }
import ./rgb { Rgb }
import ./roles { Role, SurfaceId }
import ./surfaces { OwnSurface }
import ./theme { Theme }

const saved_key = "design"

// This is the one area that outlasts a crash of the browser.
const saved_area = page.StorageArea.unsent

// What was saved when this tab last looked. It stands in for storage that's empty or damaged, so
// that a wipe can't free an open tab's pins. Earlier releases saved the design in :local.
pub var last_saved = design_in(saved_area) else design_in(:local) else Design {}

// The same design, with any of this tab's changes that couldn't be saved.
var last_merged = @last_saved

// Each save first leaves a new stamp, both beside the design and in :local. What's put back after a
// crash brings its own stamp with it, but leaves the one in :local.
const stamp_key = "last-save"
var stamp = Storage.get(:local, stamp_key)
var save_count = 0

// True once the browser has put back a design that a crash had taken.
pub var has_recovered = false

live saved = storage.slot(saved_key, @last_saved, area: saved_area)
live other_tabs = storage.watch(saved_key, on.outside_change: follow_other_tab())

pub var current = @last_saved

// A slider or a picker changes `current` many times, and all of that is one step to undo.
var before_step = @current
var history = undo.History<Design>.new()

pub live can_undo = @history.can_undo() or @current != @before_step
pub live can_redo = @history.can_redo() and @current == @before_step

pub live ramps = Ramps(@current.brand, @current.warmth)
pub live light = Theme(@current, :light)
pub live dark = Theme(@current, :dark)

fn design_in(area: page.StorageArea) -> Design? {
  json.try_decode<Design>(try Storage.get(area, saved_key))
}

// The slot's `change` won't do, since after a failed save it never writes over another tab's.
task save {
  // Catching up and then opening a link can leave `current` as it was, and yet unsaved.
  restart on @current, @last_merged

  if @current == @last_merged { return }
  catch_up()
  leave_stamp()
  @saved.set(@current)
  if not @saved.has_failed { @last_saved = @current }
}

fn leave_stamp() {
  @save_count += 1
  new_stamp = page.uuid()
  if Storage.set(:local, stamp_key, new_stamp) and Storage.set(saved_area, stamp_key, new_stamp) {
    @stamp = new_stamp
  }
}

// Unsaved changes wait for this tab's next save. Otherwise one would be taken for saved as soon as
// the other tab's slider went past its value.
fn follow_other_tab() {
  if @saved.has_failed { return }
  if is_put_back() { @has_recovered = true }
  catch_up()
}

// Whether what's saved has just come back from before a crash, and isn't another tab's change.
fn is_put_back() -> Bool {
  newest = design_in(saved_area) else return false
  if newest == @last_saved or Storage.get(:local, stamp_key) != @stamp { return false }
  if Storage.get(saved_area, stamp_key) != @stamp { return true }

  // Earlier releases leave no stamp, so their saves could be either. One counts if this tab has
  // saved no more than a link, and if it has work in it, so that the link asks first.
  @save_count <= 1 and newest != Design {}
}

// Shows the newest saved design, with this tab's unsaved changes on top. It reads storage afresh,
// since a tab that was frozen may not have heard of another's save.
pub fn catch_up() {
  claim every place: (Mode, Role) {
    shown = (old @current).pins.get(place)
    is_saved = (old @last_saved).pins.get(place) == (old @last_merged).pins.get(place) == shown
    if @current.has(place.1) {
      @current.pins.get(place) == if is_saved { @last_saved.pins.get(place) } else { shown }
    }
  }

  newest = design_in(saved_area) else @last_saved
  merged = merging.merge(newest, @last_saved, @last_merged, @current)
  if merging.notice(newest, @last_saved, @current, merged) is some(notice) {
    toasts.show(notice, kind: :warning, duration: 0s)
  }

  // A step that's under way stays one step, which now starts from the other tab's changes.
  step_start = merging.merge(newest, @last_saved, @last_merged, @before_step)
  (@last_saved, @last_merged) = (newest, merged)
  if merged == @current and step_start == @before_step { return }

  // The history goes too, or Undo here would erase what was done there.
  (@current, @before_step) = (merged, step_start)
  @history.clear()
}

pub fn theme_for(mode: Mode) -> Theme {
  claim identical(result, Theme(@current, mode))

  if mode == :light { @light } else { @dark }
}

// Each of the three choices leaves the pins, and the other two choices, as they were.
pub fn set_brand(brand: Rgb) {
  claim identical(@current, Design { ..old @current, brand })

  @current.brand = brand
}

pub fn set_warmth(warmth: Warmth) {
  claim identical(@current, Design { ..old @current, warmth })

  @current.warmth = warmth
}

pub fn set_target(target: Target) {
  claim identical(@current, Design { ..old @current, target })

  @current.target = target
}

pub fn set_pin(mode: Mode, role: Role, color: Rgb?) {
  claim every place: (Mode, Role) {
    @current.pins.get(place)
      == if place == (mode, role) { color } else { (old @current).pins.get(place) }
  }

  claim identical(@current, Design { ..old @current, pins: @current.pins })

  @current.set_pin(mode, role, color)
}

// Adds or changes a surface as one step. It fails with the reason if that's refused.
pub fn put_surface(surface: OwnSurface) {
  claim identical(@current, Design { ..old @current, surfaces: @current.surfaces })
  claim if fails { identical(@current, old @current) } else { @current.surfaces.has(surface) }

  end_step()
  @current.put_surface(surface)
  end_step()
}

pub fn remove_surface(id: SurfaceId) {
  claim every place: (Mode, Role) {
    @current.pins.get(place)
      == if place.1.owner() == id { none } else { (old @current).pins.get(place) }
  }

  end_step()
  @current.remove_surface(id)
  end_step()
}

// Makes the changes since the last call into one step, if they came to anything.
pub fn end_step() {
  claim identical(@current, old @current)

  if @current == @before_step { return }
  @history.record(@before_step)
  @before_step = @current
}

// Takes back the changes since the last `end_step`, and leaves Undo and Redo as they were.
pub fn cancel_step() {
  claim identical(@current, old @before_step) and identical(@history, old @history)

  @current = @before_step
}

pub fn replace_design(design: Design) {
  claim identical(@current, design)

  end_step()
  @current = design
  end_step()
}

pub fn undo_step() {
  end_step()
  @history.undo(edit @current)
  @before_step = @current
}

pub fn redo_step() {
  end_step()
  @history.redo(edit @current)
  @before_step = @current
}
