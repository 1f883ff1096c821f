// A designer's own surfaces through reloads, links, other tabs and failed saves.
import json
import test_tabs { BrowserTab, css, open_tab, wait }
import ./design { Design }
import ./fixtures { banner, having, tooltip }
import ./report { Report }
import ./views/helpers { add_surface, open_design, pin, save_elsewhere, saved_design, shows_design }

with test_tabs

fn exports_of(tab: BrowserTab) -> List<Text> {
  tab.click("Export")
  for title in ["CSS", "JSON", "Markdown"] {
    tab.click(title)
    tab.click("Download")
  }

  tab.click("Close export")
  files = tab.downloads()
  files[files.size - 3..].map(file => "{file.text()}")
}

fn names_in(design: Design) -> List<Text> { design.surfaces.map(surface => surface.name) }

test "surfaces outlast a reload, a link and Clear pins, but not Start over" {
  set_time_limit(120s)
  tab = open_design(having([banner, tooltip], [(:own_fill(1), 0x0064e1)]))
  tab.click("AAA")
  exported = exports_of(tab)
  expect exported[0].contains("--banner: #0064e1; /* pinned */")
  tab.reload()
  expect exports_of(tab) == exported
  tab.click("Copy link")
  link = "/#{try (try tab.copied()).cut('#').1}"
  expect exports_of(open_tab(link, browser: "friend")) == exported

  tab.visit(link)
  expect not tab.is_visible("Keep mine")
  tab.click("Clear pins (1)")
  expect shows_design(tab, Design { ..having([banner, tooltip]), target: 700 })
  tab.click("Start over")
  expect saved_design(tab) == Design {} and shows_design(tab, Design {})
}

test "a link asks before it replaces a design that has just a surface" {
  set_time_limit(120s)
  tab = open_tab("/")
  add_surface(tab, "banner")
  tab.visit("/#light.link=0969da&warmth=20&target=450&brand=5b4bd6")
  expect tab.is_visible("Keep mine") and names_in(saved_design(tab)) == ["banner"]
  tab.click("Open it")
  expect saved_design(tab) == having([], [(:link, 0x0969da)])
}

test "a saved design whose surfaces break the rules is damaged" {
  good = json.encode(having([banner], [(:own_link(1), 0x0064e1)]))
  expect json.try_decode<Design>(good) is not none
  (from, to) = each(
    (`"banner"`, `"card"`),
    (`"banner"`, `"*/"`),
    (`"page"`, `{"own_fill":1}`),
    (`"id":1`, `"id":2`),
  )

  expect json.try_decode<Design>(good.replace(from, to)) is none
}

test "a tab that missed another's surface keeps it, with its pin, when it adds its own" {
  set_time_limit(120s)
  first = open_design(having([banner]))
  second = open_tab("/")
  theirs = having([banner, tooltip], [(:own_fill(2), 0x1f2937)])
  save_elsewhere(first, theirs, is_heard: false)
  add_surface(first, "footer", fill: "Solid")
  pin(first, :light, :own_fill(1), "#0064e1", design: theirs)
  expect first.count(css(".toast")) == 0

  design = saved_design(first)
  expect names_in(design) == ["banner", "tooltip", "footer"]
    and Report(design).light.colors.size == 52
  expect design.pins
    == having([banner, tooltip], [(:own_fill(1), 0x0064e1), (:own_fill(2), 0x1f2937)]).pins
  for tab in [first, second] {
    tab.reload()
    expect shows_design(tab, design)
  }
}

test "two open tabs keep each other's surfaces, even one whose save failed" {
  set_time_limit(120s)
  (first, second) = (open_tab("/"), open_tab("/"))
  first.set_storage_full(true)
  add_surface(first, "footer")
  first.set_storage_full(false)
  add_surface(second, "banner")
  expect first.is_visible("Remove footer") and not first.is_visible("Remove banner")
  first.click("AAA")
  expect names_in(saved_design(first)) == ["banner", "footer"]
  for tab in [first, second] { expect shows_design(tab, saved_design(first)) }
}

test "a surface that's taken back while storage is full no longer counts as unsaved" {
  set_time_limit(120s)
  tab = open_design(having([banner]))
  tab.set_storage_full(true)
  add_surface(tab, "footer")
  tab.click("Remove banner")
  tab.double_click("Undo")
  tab.set_storage_full(false)
  save_elsewhere(tab, having([tooltip]))
  tab.click("AAA")
  expect names_in(saved_design(tab)) == ["tooltip"]
}

test "the page says what was dropped when two tabs clash, until that's dismissed" {
  set_time_limit(120s)
  tab = open_design(having([banner]))
  save_elsewhere(tab, having([tooltip]), is_heard: false)
  loss = each("the new surface “tooltip”", "a change to “banner”")
  if loss.contains("new") {
    add_surface(tab, "tooltip")
  } else {
    pin(tab, :light, :own_fill(1), "#0064e1", design: having([banner]))
  }

  wait(1m)
  expect tab.is_visible("Your changes clashed with another tab's, so this was dropped: {loss}.")
  expect saved_design(tab) == having([tooltip]) and shows_design(tab, having([tooltip]))
}
