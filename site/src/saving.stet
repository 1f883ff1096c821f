// Saves each change to the design, and takes in what other tabs save. As in merging.stet, changes
// that couldn't be saved lead from `saved` to `unsaved`, and the latest from there to `current`.
import storage
import widgets/toasts
import ./design { Design, Mode }
import ./merging
import ./recovery
import ./roles { Role }
import ./stored
import ./studio

// What was saved when this tab last looked. It stands in for storage that's empty or damaged, so
// that a wipe can't free an open tab's pins.
var saved = studio.current

// The same design, with any of this tab's changes that couldn't be saved.
var unsaved = @saved

live slot = storage.slot(stored.key, @saved, area: stored.area)
live other_tabs = storage.watch(stored.key, on.outside_change: follow_other_tab())

// Whether there's anything to lose, on the screen or in storage under a change that's unsaved.
pub fn has_work() -> Bool { studio.current != Design {} or @saved != Design {} }

// The slot's `change` won't do, since after a failed save it never writes over another tab's.
task save {
  // Catching up and then opening a link can leave `current` as it was, and yet unsaved.
  restart on studio.current, @unsaved

  if studio.current == @unsaved { return }
  catch_up()
  recovery.leave_stamp()
  @slot.set(studio.current)
  if not @slot.has_failed { @saved = studio.current }
}

// Unsaved changes wait for this tab's next save. Otherwise one would be taken for saved as soon as
// the other tab's slider went past its value.
fn follow_other_tab() {
  if @slot.has_failed { return }
  recovery.note_outside_change(@saved)
  catch_up()
}

// Shows the newest saved design, with this tab's unsaved changes on top. It reads storage afresh,
// since a tab that was frozen may not have heard of another's save.
pub fn catch_up() {
  claim every place: (Mode, Role) {
    mine = (old studio.current).pins.get(place)
    is_saved = (old @saved).pins.get(place) == (old @unsaved).pins.get(place) == mine
    if studio.current.has(place.1) {
      studio.current.pins.get(place) == if is_saved { @saved.pins.get(place) } else { mine }
    }
  }

  newest = stored.newest_design() else @saved
  merged = merging.merge(newest, @saved, @unsaved, studio.current)
  if merging.notice(newest, @saved, studio.current, merged) is some(notice) {
    toasts.show(notice, kind: :warning, duration: 0s)
  }

  studio.take_in(merged, merging.merge(newest, @saved, @unsaved, studio.before_step))
  (@saved, @unsaved) = (newest, merged)
}
