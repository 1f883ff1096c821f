// Copying a link and opening one. links.tests has how a link is written, without a page.
import test_tabs { open_tab }
import ./fixtures { having, other_work, shared_link }
import ./rgb { Rgb }
import ./views/helpers { add_surface, is_drawn, pin, save_elsewhere, saved_design, shows_design }

with test_tabs

test "a copied link opens the design in another browser, and later work there outlasts a reload" {
  set_time_limit(120s)
  mine = open_tab("/")
  mine.click("Berry")
  pin(mine, :dark, :card, "#203040")
  mine.click("Copy link")
  link = try mine.copied()

  theirs = open_tab("/#{try link.cut('#').1}", browser: "friend")
  expect theirs.value("Brand color") == "#c2256b"
  theirs.click("Pine")
  theirs.reload()
  expect theirs.address() == "/" and theirs.value("Brand color") == "#0f766e"
  expect is_drawn(theirs, :dark, :card, Rgb(0x203040))
}

test "a link asks before it replaces someone's work" {
  set_time_limit(120s)
  (answer, brand) = each(("Keep mine", "#0f766e"), ("Open it", "#aa0000"))
  open_tab("/").click("Pine")
  tab = open_tab("/#warmth=0&target=700&brand=aa0000")
  tab.click(answer)
  expect tab.value("Brand color") == brand and tab.address() == "/"
}

test "a link asks before it replaces a design that has just a surface" {
  set_time_limit(120s)
  tab = open_tab("/")
  add_surface(tab, "banner")
  tab.visit("/#light.link=0969da&warmth=20&target=450&brand=5b4bd6")
  expect tab.is_visible("Keep mine")
    and saved_design(tab).surfaces.map(surface => surface.name) == ["banner"]
  tab.click("Open it")
  expect saved_design(tab) == having([], [(:link, 0x0969da)])
}

test "of a link's two pins for one role, the later is kept" {
  tab = open_tab("/#light.link=0645ad&light.link=AA0000&warmth=20&target=450&brand=5b4bd6")
  expect tab.is_visible("Clear pins (1)") and is_drawn(tab, :light, :link, Rgb(0xaa0000))
}

test "a damaged link says so" {
  cut_short = "warmth=0&target=700&brand=aa0"
  surface_after_pin =
    "light.link=0645ad&own.1=banner.page.brand.soft&warmth=20&target=450&brand=5b4bd6"
  tab = open_tab("/#{each(cut_short, surface_after_pin)}")
  expect tab.is_visible("That link is damaged, so nothing was changed.")
  expect shows_design(tab, Design {})
}

test "a link that's pasted into an open tab can be undone" {
  tab = open_tab("/")
  tab.click("Pine")
  tab.visit("/#warmth=0&target=700&brand=aa0000")
  tab.click("Open it")
  expect tab.value("Brand color") == "#aa0000"
  tab.click("Undo")
  expect tab.value("Brand color") == "#0f766e"
}

test "a tab with the default design asks about a link if it missed another's save" {
  set_time_limit(120s)
  tab = open_tab("/")
  save_elsewhere(tab, other_work, is_heard: false)
  tab.visit("/#{shared_link}")
  tab.click("Keep mine")
  tab.reload()
  expect tab.is_visible("Clear pins (1)") and is_drawn(tab, :light, :sidebar, Rgb(0x172b4d))
}

test "a link asks just when saved work is at stake, and then replaces all of it or none" {
  set_time_limit(120s)
  linked = try links.read(shared_link)
  shown = each(Design {}, linked, Design { target: 700 })
  tab = open_tab("/")
  for (saved, answer) in [
    (other_work, "Keep mine"),
    (other_work, "Open it"),
    (Design {}, ""),
    (linked, ""),
  ] {
    save_elsewhere(tab, shown)
    expect tab.is_visible("Clear pins ({shown.pins.size})")
    save_elsewhere(tab, saved, is_heard: false)
    tab.visit("/#{shared_link}")
    expect tab.is_visible("Keep mine") == (saved == other_work)
    if not answer.is_empty() { tab.click(answer) }
    expected = if answer == "Keep mine" { saved } else { linked }
    expect saved_design(tab) == expected and tab.is_visible("Clear pins ({expected.pins.size})")
  }
}

test "a link gains no pins from a save that was missed while it asked" {
  set_time_limit(120s)
  tab = open_tab("/")
  tab.click("Pine")
  tab.visit("/#{shared_link}")
  save_elsewhere(tab, other_work, is_heard: false)
  tab.click("Open it")
  expect saved_design(tab) == try links.read(shared_link)
}

test "a link asks about saved work that an unsaved change hides" {
  set_time_limit(120s)
  tab = open_tab("/")
  tab.click("Pin")
  tab.set_storage_full(true)
  tab.click("Auto")
  tab.set_storage_full(false)
  save_elsewhere(tab, other_work)
  tab.visit("/#{shared_link}")
  tab.click("Keep mine")
  expect saved_design(tab) == other_work
}
