// Keeps a link from being lost after a crash. The browser puts back the work that a crash took a
// moment after the page opens, and by then a link may have opened. That work replaces the link's
// design, as another tab's change would. So the link goes back in the address, to be asked about.
//
// A stamp tells the two apart. Each save leaves a new one, both beside the design and in :local.
// What's put back brings its own stamp with it, but leaves the one in :local.
import page
import router
import ./design { Design }
import ./stored

const stamp_key = "last-save"

// The stamp of this tab's latest save, or else the one that was there when it opened.
var stamp = Storage.get(:local, stamp_key)
var save_count = 0

// What followed the # in the latest link, if that was opened.
var opened_link: Text? = none

// It never turns false again, so a link is reopened at most once.
var is_work_back = false

task reopen_link {
  run while @is_work_back

  if @opened_link is some(fragment) { router.replace("/#{fragment}") }
}

pub fn note_opened_link(fragment: Text?) { @opened_link = fragment }

// This comes just before each save.
pub fn leave_stamp() {
  @save_count += 1
  new_stamp = page.uuid()
  if Storage.set(:local, stamp_key, new_stamp) and Storage.set(stored.area, stamp_key, new_stamp) {
    @stamp = new_stamp
  }
}

// This comes when storage has changed from outside. `saved` is what this tab last saw there.
pub fn note_outside_change(saved: Design) {
  if stored.newest_design() is some(newest) and newest != saved and is_from_crash(newest) {
    @is_work_back = true
  }
}

fn is_from_crash(newest: Design) -> Bool {
  is_from_other_tab = Storage.get(:local, stamp_key) != @stamp
  if is_from_other_tab { return false }
  has_own_stamp = Storage.get(stored.area, stamp_key) != @stamp
  if has_own_stamp { return true }

  // Earlier releases leave no stamp, so their saves could be either. One counts if the link's
  // design is untouched, and if it has work in it, so that the link asks first. Opening a link is
  // one save.
  is_link_untouched = @save_count <= 1
  is_link_untouched and newest != Design {}
}
