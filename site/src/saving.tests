// One tab's design through reloads, and through storage that's full, wiped or damaged.
import json
import test_tabs { BrowserTab, open_blank_tab, open_tab }
import ./fixtures { banner, having, tooltip }
import ./rgb { Rgb }
import ./views/helpers { is_drawn, open_design, pin, saved_design, set_saved_text, shows_design }

with test_tabs

test "a design outlasts a reload" {
  tab = open_tab("/")
  tab.click("Pine")
  pin(tab, :dark, :card, "#203040")
  tab.reload()
  expect tab.value("Brand color") == "#0f766e" and is_drawn(tab, :dark, :card, Rgb(0x203040))
}

fn exports_of(tab: BrowserTab) -> List<Text> {
  tab.click("Export")
  for title in ["CSS", "JSON", "Markdown"] {
    tab.click(title)
    tab.click("Download")
  }

  tab.click("Close export")
  files = tab.downloads()
  files[files.size - 3..].map(file => "{file.text()}")
}

test "surfaces outlast a reload, a link and Clear pins, but not Start over" {
  set_time_limit(120s)
  tab = open_design(having([banner, tooltip], [(:own_fill(1), 0x0064e1)]))
  tab.click("AAA")
  exported = exports_of(tab)
  expect exported[0].contains("--banner: #0064e1; /* pinned */")
  tab.reload()
  expect exports_of(tab) == exported
  tab.click("Copy link")
  link = "/#{try (try tab.copied()).cut('#').1}"
  expect exports_of(open_tab(link, browser: "friend")) == exported

  tab.visit(link)
  expect not tab.is_visible("Keep mine")
  tab.click("Clear pins (1)")
  expect shows_design(tab, Design { ..having([banner, tooltip]), target: 700 })
  tab.click("Start over")
  expect saved_design(tab) == Design {} and shows_design(tab, Design {})
}

test "a design that's saved in :local is opened, and doesn't come back once it's cleared" {
  set_time_limit(120s)
  tab = open_blank_tab()
  earlier = `{"target":700,"pins":[[["dark","card"],{"red":32,"green":48,"blue":64}]]}`
  tab.store(:local, "design", earlier)
  tab.visit("/")
  tab.click("Pine")
  tab.reload()
  expect is_drawn(tab, :dark, :card, Rgb(0x203040))
  expect tab.value("Brand color") == "#0f766e" and tab.value("Contrast target") == "700"
  tab.click("Start over")
  tab.reload()
  expect tab.is_disabled("Start over")
}

test "the page still works if what's saved is damaged, or nothing can be saved" {
  tab = open_tab("/")
  set_saved_text(tab, `{"target": 5}`)
  tab.store(:local, "design", `{"target": 5}`)
  tab.reload()
  expect shows_design(tab, Design {})
  tab.set_storage_full(true)
  tab.click("AAA")
  expect shows_design(tab, Design { target: 700 })
}

test "a saved design whose surfaces break the rules is damaged" {
  good = json.encode(having([banner], [(:own_link(1), 0x0064e1)]))
  expect json.try_decode<Design>(good) is not none
  (from, to) = each(
    (`"banner"`, `"card"`),
    (`"banner"`, `"*/"`),
    (`"page"`, `{"own_fill":1}`),
    (`"id":1`, `"id":2`),
  )

  expect json.try_decode<Design>(good.replace(from, to)) is none
}

test "an open tab keeps its pins if what's saved is wiped without its hearing" {
  tab = open_tab("/")
  pin(tab, :dark, :card, "#203040")
  set_saved_text(tab, none, is_heard: false)
  tab.click("Pine")
  tab.reload()
  expect is_drawn(tab, :dark, :card, Rgb(0x203040))
}

test "an open tab keeps its pins when it hears that what's saved was wiped" {
  tab = open_tab("/")
  pin(tab, :dark, :card, "#203040")
  set_saved_text(tab, none)
  expect is_drawn(tab, :dark, :card, Rgb(0x203040)) and tab.is_enabled("Undo")
}

test "a pin that couldn't be saved outlasts other choices, and is saved once there's room" {
  tab = open_tab("/")
  tab.click("Sky")
  tab.set_storage_full(true)
  pin(tab, :dark, :card, "#203040")
  tab.click("AAA")
  expect is_drawn(tab, :dark, :card, Rgb(0x203040)) and tab.is_enabled("Undo")
  tab.set_storage_full(false)
  tab.click("Pine")
  tab.reload()
  expect is_drawn(tab, :dark, :card, Rgb(0x203040)) and tab.value("Contrast target") == "700"
}

test "saved and unsaved pins both outlast a wipe that makes room" {
  set_time_limit(120s)
  tab = open_tab("/")
  pin(tab, :light, :page, "ivory")
  tab.set_storage_full(true)
  pin(tab, :dark, :card, "#203040")
  tab.set_storage_full(false)
  set_saved_text(tab, none, is_heard: each(true, false))
  tab.click("Pine")
  tab.reload()
  expect tab.is_visible("Clear pins (2)")
}
