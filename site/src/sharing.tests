import json
import test_tabs { BrowserTab, open_tab, wait }
import ./design { Mode }
import ./rgb { Rgb }
import ./roles { Role }
import ./views/helpers { is_drawn, pin, save_elsewhere, saved_design, set_saved_text, shows_design }

with test_tabs

test "a copied link opens the design in another browser, and later work there outlasts a reload" {
  set_time_limit(120s)
  mine = open_tab("/")
  mine.click("Berry")
  pin(mine, :dark, :card, "#203040")
  mine.click("Copy link")
  link = try mine.copied()

  theirs = open_tab("/#{try link.cut('#').1}", browser: "friend")
  expect theirs.value("Brand color") == "#c2256b"
  theirs.click("Pine")
  theirs.reload()
  expect theirs.address() == "/" and theirs.value("Brand color") == "#0f766e"
  expect is_drawn(theirs, :dark, :card, Rgb(0x203040))
}

test "a link asks before it replaces someone's work" {
  set_time_limit(120s)
  (answer, brand) = each(("Keep mine", "#0f766e"), ("Open it", "#aa0000"))
  open_tab("/").click("Pine")
  tab = open_tab("/#warmth=0&target=700&brand=aa0000")
  tab.click(answer)
  expect tab.value("Brand color") == brand and tab.address() == "/"
}

test "of a link's two pins for one role, the later is kept" {
  tab = open_tab("/#light.link=0645ad&light.link=AA0000&warmth=20&target=450&brand=5b4bd6")
  expect tab.is_visible("Clear pins (1)") and is_drawn(tab, :light, :link, Rgb(0xaa0000))
}

test "a damaged link says so" {
  cut_short = "warmth=0&target=700&brand=aa0"
  surface_after_pin =
    "light.link=0645ad&own.1=banner.page.brand.soft&warmth=20&target=450&brand=5b4bd6"
  tab = open_tab("/#{each(cut_short, surface_after_pin)}")
  expect tab.is_visible("That link is damaged, so nothing was changed.")
  expect shows_design(tab, Design {})
}

test "a link that's pasted into an open tab can be undone" {
  tab = open_tab("/")
  tab.click("Pine")
  tab.visit("/#warmth=0&target=700&brand=aa0000")
  tab.click("Open it")
  expect tab.value("Brand color") == "#aa0000"
  tab.click("Undo")
  expect tab.value("Brand color") == "#0f766e"
}

const shared_link = "light.link=0969da&light.text=333333&warmth=20&target=450&brand=5b4bd6"

const other_work = Design {
  pins: Map.of([Role.sidebar], role => ((Mode.light, role), Rgb(0x172b4d))),
}

test "a tab with the default design asks about a link if it missed another's save" {
  set_time_limit(120s)
  tab = open_tab("/")
  save_elsewhere(tab, other_work, is_heard: false)
  tab.visit("/#{shared_link}")
  tab.click("Keep mine")
  tab.reload()
  expect tab.is_visible("Clear pins (1)") and is_drawn(tab, :light, :sidebar, Rgb(0x172b4d))
}

test "a link asks just when saved work is at stake, and then replaces all of it or none" {
  set_time_limit(120s)
  linked = try links.read(shared_link)
  shown = each(Design {}, linked, Design { target: 700 })
  tab = open_tab("/")
  for (saved, answer) in [
    (other_work, "Keep mine"),
    (other_work, "Open it"),
    (Design {}, ""),
    (linked, ""),
  ] {
    save_elsewhere(tab, shown)
    expect tab.is_visible("Clear pins ({shown.pins.size})")
    save_elsewhere(tab, saved, is_heard: false)
    tab.visit("/#{shared_link}")
    expect tab.is_visible("Keep mine") == (saved == other_work)
    if not answer.is_empty() { tab.click(answer) }
    expected = if answer == "Keep mine" { saved } else { linked }
    expect saved_design(tab) == expected and tab.is_visible("Clear pins ({expected.pins.size})")
  }
}

test "a link gains no pins from a save that was missed while it asked" {
  set_time_limit(120s)
  tab = open_tab("/")
  tab.click("Pine")
  tab.visit("/#{shared_link}")
  save_elsewhere(tab, other_work, is_heard: false)
  tab.click("Open it")
  expect saved_design(tab) == try links.read(shared_link)
}

test "a link asks about saved work that an unsaved change hides" {
  set_time_limit(120s)
  tab = open_tab("/")
  tab.click("Pin")
  tab.set_storage_full(true)
  tab.click("Auto")
  tab.set_storage_full(false)
  save_elsewhere(tab, other_work)
  tab.visit("/#{shared_link}")
  tab.click("Keep mine")
  expect saved_design(tab) == other_work
}

// Puts back a save from before a crash, as Stet does some time after the page opens.
// test/crash_link.py has the real thing.
fn put_back(tab: BrowserTab, latest: Design) {
  tab.store(:unsent, "last-save", "before the crash")
  save_elsewhere(tab, latest)
}

test "whenever a crash's work comes back, a link opens or asks, and the answer holds" {
  set_time_limit(120s)
  linked = try links.read(shared_link)
  (earlier, latest, answer) = each<(Design?, Design, Text)>(
    (none, other_work, "Open it"),
    (Design {}, other_work, "Keep mine"),
    (linked, other_work, "Keep mine"),
    (Design { target: 700 }, other_work, "Open it"),
    (linked, Design {}, ""),
    (none, linked, ""),
  )

  crashed = open_tab("/")
  set_saved_text(crashed, earlier.map(design => json.encode(design)))
  crashed.close()
  tab = open_tab("/#{shared_link}")
  wait(1m)
  put_back(tab, latest)
  expect tab.is_visible("Open the shared design?") == not answer.is_empty()
  if not answer.is_empty() {
    expect saved_design(tab) == latest
    tab.click(answer)
  }

  expected = if answer == "Keep mine" { latest } else { linked }
  expect saved_design(tab) == expected and tab.address() == "/"
  expect tab.is_visible("Clear pins ({expected.pins.size})")
}

test "a link asks even if work comes back over a change to it, or from an earlier release" {
  set_time_limit(120s)
  tab = open_tab("/#{shared_link}")
  if each("changed", "earlier release") == "changed" {
    tab.click("Pine")
    put_back(tab, other_work)
  } else {
    save_elsewhere(tab, other_work)
  }

  tab.click("Open it")
  expect saved_design(tab) == try links.read(shared_link)
}

test "a link that has opened doesn't come back when another tab changes its design" {
  set_time_limit(120s)
  first = open_tab("/#{shared_link}")
  second = open_tab("/")
  for label in ["Pine", "Start over"] {
    second.click(label)
    expect not first.is_visible("Open the shared design?") and first.address() == "/"
    expect first.value("Brand color") == second.value("Brand color")
  }

  expect saved_design(first) == Design {}
  second.visit("/#warmth=0&target=700&brand=aa0000")
  expect not first.is_visible("Open the shared design?") and first.value("Brand color") == "#aa0000"
}
