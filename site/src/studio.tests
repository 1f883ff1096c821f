import json
import random
import test_tabs { BrowserTab, css, open_blank_tab, open_tab }
import ./views/helpers {
  inspect, is_drawn, pin, save_elsewhere, saved_design, set_saved_text, shows_design,
}

with test_tabs

test "each change is one step to undo and redo" {
  set_time_limit(120s)
  tab = open_tab("/")
  tab.double_click("Pine")
  tab.click("AAA")
  tab.type("Pick role color", "#102030")
  tab.click("Auto")
  tab.type("Contrast target", "900")
  pin(tab, :dark, :link, "pink")
  for _ in 0..3 { tab.click("Undo") }
  expect is_drawn(tab, :light, :sidebar, Rgb(0x102030))
  for _ in 0..3 { tab.press("ctrl+z") }
  expect tab.is_disabled("Undo") and shows_design(tab, Design {})
  tab.press("ctrl+shift+z")
  expect shows_design(tab, Design { brand: Rgb(0x0f766e) })
  tab.click("Sky")
  expect tab.is_disabled("Redo")
}

test "a whole drag of a slider is one step" {
  tab = open_tab("/")
  tab.point_at("Warmth of gray", 20.0, 14.0)
  tab.pointer_down()
  for x in [40.0, 60.0, 80.0] { tab.point_at("Warmth of gray", x, 14.0) }
  expect tab.has_text(css("output"), "cool")
  tab.pointer_up()
  tab.click("Sky")
  tab.click("Undo")
  expect tab.has_text(css("output"), "cool")
  tab.click("Undo")
  expect tab.value("Warmth of gray") == "20" and tab.is_disabled("Undo")
}

test "clearing the pins keeps the choices, starting over doesn't, and both can be undone" {
  set_time_limit(120s)
  tab = open_tab("/")
  tab.click("AAA")
  pin(tab, :light, :page, "ivory")
  pin(tab, :dark, :page, "navy")
  tab.click("Clear pins (2)")
  expect shows_design(tab, Design { target: 700 })
  tab.click("Start over")
  expect shows_design(tab, Design {})
  tab.double_click("Undo")
  expect is_drawn(tab, :light, :page, Rgb(0xfffff0)) and is_drawn(tab, :dark, :page, Rgb(0x000080))
}

test "a design outlasts a reload" {
  tab = open_tab("/")
  tab.click("Pine")
  pin(tab, :dark, :card, "#203040")
  tab.reload()
  expect tab.value("Brand color") == "#0f766e" and is_drawn(tab, :dark, :card, Rgb(0x203040))
}

test "a design that an earlier release saved is opened, and doesn't come back once it's cleared" {
  set_time_limit(120s)
  tab = open_blank_tab()
  earlier = `{"target":700,"pins":[[["dark","card"],{"red":32,"green":48,"blue":64}]]}`
  tab.store(:local, "design", earlier)
  tab.visit("/")
  tab.click("Pine")
  tab.reload()
  expect is_drawn(tab, :dark, :card, Rgb(0x203040))
  expect tab.value("Brand color") == "#0f766e" and tab.value("Contrast target") == "700"
  tab.click("Start over")
  tab.reload()
  expect tab.is_disabled("Start over")
}

test "two tabs keep each other's pins" {
  (first, second) = (open_tab("/"), open_tab("/"))
  pin(first, :light, :page, "ivory")
  pin(second, :dark, :page, "navy")
  for tab in [first, second] { expect tab.is_visible("Clear pins (2)") }
  expect first.is_disabled("Undo")
}

test "a tab that missed another's changes keeps them when it makes its own" {
  tab = open_tab("/")
  pin(tab, :light, :page, "ivory")

  // The other tab frees that pin, makes another and raises the target.
  var design = Design { target: 700 }
  design.set_pin(:dark, :card, Rgb(0x203040))
  save_elsewhere(tab, design, is_heard: false)

  tab.click("Pine")
  design.brand = Rgb(0x0f766e)
  expect shows_design(tab, design) and tab.is_disabled("Undo")
  expect saved_design(tab) == design
}

test "an open tab keeps its pins if what's saved is wiped without its hearing" {
  tab = open_tab("/")
  pin(tab, :dark, :card, "#203040")
  set_saved_text(tab, none, is_heard: false)
  tab.click("Pine")
  tab.reload()
  expect is_drawn(tab, :dark, :card, Rgb(0x203040))
}

test "an open tab keeps its pins when it hears that what's saved was wiped" {
  tab = open_tab("/")
  pin(tab, :dark, :card, "#203040")
  set_saved_text(tab, none)
  expect is_drawn(tab, :dark, :card, Rgb(0x203040)) and tab.is_enabled("Undo")
}

test "the last pin stays free when a tab that missed its freeing saves" {
  tab = open_tab("/")
  pin(tab, :dark, :card, "#203040")
  save_elsewhere(tab, Design {}, is_heard: false)
  tab.click("Pine")
  expect tab.is_visible("Clear pins (0)")
}

test "a tab follows any design that's saved elsewhere, and keeps its own if there's none" {
  set_time_limit(120s)
  mine = Design { pins: Map.of([Role.sidebar], role => ((Mode.light, role), Rgb(0x203040))) }
  (text, kept) = each<(Text?, Design)>(
    (json.encode(Design { target: 700 }), Design { target: 700 }),
    (json.encode(Design {}), Design {}),
    (`{"target": 5}`, mine),
    (none, mine),
  )

  tab = open_tab("/")
  tab.type("Pick role color", "#203040")
  set_saved_text(tab, text, is_heard: each(true, false))
  tab.click("Pine")
  expected = Design { ..kept, brand: Rgb(0x0f766e) }
  expect saved_design(tab) == expected
  expect is_drawn(tab, :light, :sidebar, Theme(expected, :light).color(:sidebar))
}

test "a pin that couldn't be saved outlasts other choices, and is saved once there's room" {
  tab = open_tab("/")
  tab.click("Sky")
  tab.set_storage_full(true)
  pin(tab, :dark, :card, "#203040")
  tab.click("AAA")
  expect is_drawn(tab, :dark, :card, Rgb(0x203040)) and tab.is_enabled("Undo")
  tab.set_storage_full(false)
  tab.click("Pine")
  tab.reload()
  expect is_drawn(tab, :dark, :card, Rgb(0x203040)) and tab.value("Contrast target") == "700"
}

test "saved and unsaved pins both outlast a wipe that makes room" {
  set_time_limit(120s)
  tab = open_tab("/")
  pin(tab, :light, :page, "ivory")
  tab.set_storage_full(true)
  pin(tab, :dark, :card, "#203040")
  tab.set_storage_full(false)
  set_saved_text(tab, none, is_heard: each(true, false))
  tab.click("Pine")
  tab.reload()
  expect tab.is_visible("Clear pins (2)")
}

fn warns_of_unsaved_work(tab: BrowserTab) -> Bool {
  tab.screen().contains("Your changes couldn't be saved on this device.")
}

test "a tab whose save failed saves again after another tab has" {
  set_time_limit(120s)
  (first, second) = (open_tab("/"), open_tab("/"))
  pin(first, :light, :sidebar, "#172b4d")
  first.set_storage_full(true)
  pin(first, :light, :card, "#fff8e0")
  expect warns_of_unsaved_work(first)
  first.set_storage_full(false)
  pin(second, :light, :field, "#eef2ff")
  pin(first, :light, :page, "#fafafa")
  expect not warns_of_unsaved_work(first)
  for tab in [first, second] {
    tab.reload()
    expect is_drawn(tab, :light, :sidebar, Rgb(0x172b4d))
    expect is_drawn(tab, :light, :card, Rgb(0xfff8e0))
    expect is_drawn(tab, :light, :field, Rgb(0xeef2ff))
    expect is_drawn(tab, :light, :page, Rgb(0xfafafa))
  }
}

test "an unsaved choice wins at the next save, even if another tab had it for a moment" {
  set_time_limit(120s)
  tab = open_tab("/")
  tab.set_storage_full(true)
  tab.click("AAA")
  tab.set_storage_full(false)
  for target in [700, 900] { save_elsewhere(tab, Design { target }) }
  tab.click("Pine")
  expect saved_design(tab) == Design { brand: Rgb(0x0f766e), target: 700 }
}

test "the page still works if what's saved is damaged, or nothing can be saved" {
  tab = open_tab("/")
  set_saved_text(tab, `{"target": 5}`)
  tab.store(:local, "design", `{"target": 5}`)
  tab.reload()
  expect shows_design(tab, Design {})
  tab.set_storage_full(true)
  tab.click("AAA")
  expect shows_design(tab, Design { target: 700 })
}

type Step = brand | warmth | target | pin | free | clear_pins | undo | redo | reload

// The page as a plain list of versions, of which the one at `at` is on the screen.
data Versions { designs: List<Design> = [Design {}], at: Int = 0 }

fn Versions.shown(self) -> Design { @designs[@at] }

fn Versions.add(edit self, design: Design) {
  if design == @shown() { return }
  @at += 1
  @designs.truncate(@at)
  @designs.push(design)
}

// Takes one step on the page and in the model. `choice` is from 0 to 2, so that steps often meet.
fn take_step(tab: BrowserTab, edit model: Versions, step: Step, choice: Int, color: Rgb) {
  var design = model.shown()
  (mode, role) =
    [(Mode.light, Role.button), (Mode.dark, Role.button), (Mode.dark, Role.page)][choice]
  match step {
    :brand => {
      design.brand = if choice == 0 { Rgb(0x0f766e) } else { color }
      if choice == 0 { tab.click("Pine") } else { tab.type("Pick brand color", color.hex()) }
    }
    :warmth => {
      design.warmth = [-100, 0, 100][choice]
      tab.type("Warmth of gray", "{design.warmth}")
    }
    :target => {
      design.target = [700, 300, 2100][choice]
      if choice == 0 { tab.click("AAA") } else { tab.type("Contrast target", "{design.target}") }
    }
    :pin => {
      design.pins[(mode, role)] = color
      pin(tab, mode, role, color.hex())
    }
    :free => {
      _ = design.pins.swap_remove((mode, role))
      inspect(tab, mode, role)
      tab.click("Auto")
    }
    :clear_pins => if not design.pins.is_empty() {
      tab.click("Clear pins ({design.pins.size})")
      design.pins = Map()
    }
    :undo => {
      tab.press_in("Export", "ctrl+z")
      model.at = max(model.at - 1, 0)
      return
    }
    :redo => {
      tab.press_in("Export", "ctrl+shift+z")
      model.at = min(model.at + 1, model.designs.size - 1)
      return
    }
    :reload => {
      tab.reload()
      model = Versions { designs: [design] }
    }
  }

  model.add(design)
}

test "a session of mixed steps agrees with a plain list of versions" {
  set_time_limit(120s)
  var rng = random.new(each(1, 2, 3))
  var steps = Step.all[..] + Step.all + [Step.pin, :pin, :pin, :undo, :undo]
  rng.shuffle(edit steps)

  tab = open_tab("/")
  var model = Versions {}
  for step in steps {
    take_step(tab, edit model, step, rng.below(3), Rgb(u32(rng.below(0x1000000))))
    design = model.shown()
    expect saved_design(tab, if_none: Design {}) == design
    for place, color in design.pins { expect is_drawn(tab, place.0, place.1, color) }
    expect tab.is_enabled("Undo") == (model.at > 0)
    expect tab.is_enabled("Redo") == (model.at < model.designs.size - 1)
  }

  expect shows_design(tab, model.shown())
}
