// A design that two tabs change. merging.tests has the rules for merging, without a page.
import json
import random
import test_tabs { BrowserTab, css, open_tab, wait }
import ./design { Design, Mode }
import ./fixtures { banner, having, tooltip }
import ./report { Report }
import ./rgb { Rgb }
import ./roles { Role }
import ./theme { Theme }
import ./views/helpers {
  add_surface, is_drawn, open_design, pin, save_elsewhere, saved_design, set_saved_text,
  shows_design,
}

with test_tabs

test "two tabs keep each other's pins" {
  (first, second) = (open_tab("/"), open_tab("/"))
  pin(first, :light, :page, "ivory")
  pin(second, :dark, :page, "navy")
  for tab in [first, second] { expect tab.is_visible("Clear pins (2)") }
  expect first.is_disabled("Undo")
}

test "a tab that missed another's changes keeps them when it makes its own" {
  tab = open_tab("/")
  pin(tab, :light, :page, "ivory")

  // The other tab frees that pin, makes another and raises the target.
  var design = Design { target: 700 }
  design.set_pin(:dark, :card, Rgb(0x203040))
  save_elsewhere(tab, design, is_heard: false)

  tab.click("Pine")
  design.brand = Rgb(0x0f766e)
  expect shows_design(tab, design) and tab.is_disabled("Undo")
  expect saved_design(tab) == design
}

test "the last pin stays free when a tab that missed its freeing saves" {
  tab = open_tab("/")
  pin(tab, :dark, :card, "#203040")
  save_elsewhere(tab, Design {}, is_heard: false)
  tab.click("Pine")
  expect tab.is_visible("Clear pins (0)")
}

test "a tab follows any design that's saved elsewhere, and keeps its own if there's none" {
  set_time_limit(120s)
  mine = Design { pins: Map.of([Role.sidebar], role => ((Mode.light, role), Rgb(0x203040))) }
  (text, kept) = each<(Text?, Design)>(
    (json.encode(Design { target: 700 }), Design { target: 700 }),
    (json.encode(Design {}), Design {}),
    (`{"target": 5}`, mine),
    (none, mine),
  )

  tab = open_tab("/")
  tab.type("Pick role color", "#203040")
  set_saved_text(tab, text, is_heard: each(true, false))
  tab.click("Pine")
  expected = Design { ..kept, brand: Rgb(0x0f766e) }
  expect saved_design(tab) == expected
  expect is_drawn(tab, :light, :sidebar, Theme(expected, :light).color(:sidebar))
}

fn names_in(design: Design) -> List<Text> { design.surfaces.map(surface => surface.name) }

test "a tab that missed another's surface keeps it, with its pin, when it adds its own" {
  set_time_limit(120s)
  first = open_design(having([banner]))
  second = open_tab("/")
  theirs = having([banner, tooltip], [(:own_fill(2), 0x1f2937)])
  save_elsewhere(first, theirs, is_heard: false)
  add_surface(first, "footer", fill: "Solid")
  pin(first, :light, :own_fill(1), "#0064e1", design: theirs)
  expect first.count(css(".toast")) == 0

  design = saved_design(first)
  expect names_in(design) == ["banner", "tooltip", "footer"]
    and Report(design).light.colors.size == 52
  expect design.pins
    == having([banner, tooltip], [(:own_fill(1), 0x0064e1), (:own_fill(2), 0x1f2937)]).pins
  for tab in [first, second] {
    tab.reload()
    expect shows_design(tab, design)
  }
}

test "the page says what was dropped when two tabs clash, until that's dismissed" {
  set_time_limit(120s)
  tab = open_design(having([banner]))
  save_elsewhere(tab, having([tooltip]), is_heard: false)
  loss = each("the new surface “tooltip”", "a change to “banner”")
  if loss.contains("new") {
    add_surface(tab, "tooltip")
  } else {
    pin(tab, :light, :own_fill(1), "#0064e1", design: having([banner]))
  }

  wait(1m)
  expect tab.is_visible("Your changes clashed with another tab's, so this was dropped: {loss}.")
  expect saved_design(tab) == having([tooltip]) and shows_design(tab, having([tooltip]))
}

fn warns_of_unsaved_work(tab: BrowserTab) -> Bool {
  tab.screen().contains("Your changes couldn't be saved on this device.")
}

test "a tab whose save failed saves again after another tab has" {
  set_time_limit(120s)
  (first, second) = (open_tab("/"), open_tab("/"))
  pin(first, :light, :sidebar, "#172b4d")
  first.set_storage_full(true)
  pin(first, :light, :card, "#fff8e0")
  expect warns_of_unsaved_work(first)
  first.set_storage_full(false)
  pin(second, :light, :field, "#eef2ff")
  pin(first, :light, :page, "#fafafa")
  expect not warns_of_unsaved_work(first)
  for tab in [first, second] {
    tab.reload()
    expect is_drawn(tab, :light, :sidebar, Rgb(0x172b4d))
    expect is_drawn(tab, :light, :card, Rgb(0xfff8e0))
    expect is_drawn(tab, :light, :field, Rgb(0xeef2ff))
    expect is_drawn(tab, :light, :page, Rgb(0xfafafa))
  }
}

test "an unsaved choice wins at the next save, even if another tab had it for a moment" {
  set_time_limit(120s)
  tab = open_tab("/")
  tab.set_storage_full(true)
  tab.click("AAA")
  tab.set_storage_full(false)
  for target in [700, 900] { save_elsewhere(tab, Design { target }) }
  tab.click("Pine")
  expect saved_design(tab) == Design { brand: Rgb(0x0f766e), target: 700 }
}

test "two open tabs keep each other's surfaces, even one whose save failed" {
  set_time_limit(120s)
  (first, second) = (open_tab("/"), open_tab("/"))
  first.set_storage_full(true)
  add_surface(first, "footer")
  first.set_storage_full(false)
  add_surface(second, "banner")
  expect first.is_visible("Remove footer") and not first.is_visible("Remove banner")
  first.click("AAA")
  expect names_in(saved_design(first)) == ["banner", "footer"]
  for tab in [first, second] { expect shows_design(tab, saved_design(first)) }
}

test "a surface that's taken back while storage is full no longer counts as unsaved" {
  set_time_limit(120s)
  tab = open_design(having([banner]))
  tab.set_storage_full(true)
  add_surface(tab, "footer")
  tab.click("Remove banner")
  tab.double_click("Undo")
  tab.set_storage_full(false)
  save_elsewhere(tab, having([tooltip]))
  tab.click("AAA")
  expect names_in(saved_design(tab)) == ["tooltip"]
}

// The rest is a plain model of sessions in which one tab makes changes while storage fills and
// empties, and another tab saves.
type Setting = brand | warmth | target | pin

// Each setting has just three values, so that the two tabs' changes often meet.
type Choice = Int where 0 <= it < 3
type Settings = Map<Setting, Choice>

fn design_of(settings: Settings) -> Design {
  var design = Design {}
  for setting, choice in settings {
    match setting {
      :brand => design.brand = [Rgb(0x5b4bd6), Rgb(0x0f766e), Rgb(0xc2256b)][choice]
      :warmth => design.warmth = [20, -100, 100][choice]
      :target => design.target = [450, 300, 700][choice]
      :pin => design.set_pin(:light, :sidebar, [Rgb(0x172b4d), Rgb(0xfff8e0)].get(choice - 1))
    }
  }

  design
}

fn shown_by(tab: BrowserTab) -> Design? {
  var design = Design {
    brand: try Rgb.parse(tab.value("Pick brand color")),
    warmth: try tab.value("Warmth of gray").to_int(),
    target: try tab.value("Contrast target").to_int(),
  }

  if tab.attribute("Pin", "aria-pressed") == "true" {
    design.set_pin(:light, :sidebar, Rgb.parse(tab.value("Pick role color")))
  }

  design
}

fn choose(tab: BrowserTab, setting: Setting, wanted: Design) {
  match setting {
    :brand => tab.type("Pick brand color", wanted.brand.hex())
    :warmth => tab.type("Warmth of gray", "{wanted.warmth}")
    :target => tab.type("Contrast target", "{wanted.target}")
    :pin => if wanted.pinned(:light, :sidebar) is some(color) {
      tab.type("Pick role color", color.hex())
    } else {
      tab.click("Auto")
    }
  }
}

test "a change that has room saves all of its tab's unsaved changes, and keeps the other tab's" {
  set_time_limit(120s)
  var rng = random.new(each(1, 2, 3))
  tab = open_tab("/")
  var saved: Settings = Map.of(Setting.all, setting => (setting, 0))
  var shown = copy saved
  var unsaved: Settings = Map()
  var has_failed = false

  for _ in 0..30 {
    if rng.below(2) == 0 {
      saved[Setting.all[rng.below(4)]] = rng.below(3)
      is_heard = rng.below(2) == 0
      save_elsewhere(tab, design_of(saved), is_heard: is_heard)
      if is_heard and not has_failed { shown = copy saved }
    }

    setting = Setting.all[rng.below(4)]
    choice = (shown[setting] + 1 + rng.below(2)) % 3
    (shown[setting], unsaved[setting]) = (choice, choice)
    has_failed = rng.below(2) == 0
    tab.set_storage_full(has_failed)
    choose(tab, setting, design_of(shown))
    tab.set_storage_full(false)

    unsaved.retain((changed, value) => saved[changed] != value)
    shown = copy saved
    for changed, value in unsaved { shown[changed] = value }
    if not has_failed { (saved, unsaved) = (copy shown, Map()) }
    expect saved_design(tab, if_none: Design {}) == design_of(saved)
    expect shown_by(tab) == design_of(shown)
  }
}
