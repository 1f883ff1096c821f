// Changes to the design, and Undo and Redo.
import random
import test_tabs { BrowserTab, css, open_tab }
import ./views/helpers { inspect, is_drawn, pin, saved_design, shows_design }

with test_tabs

test "each change is one step to undo and redo" {
  set_time_limit(120s)
  tab = open_tab("/")
  tab.double_click("Pine")
  tab.click("AAA")
  tab.type("Pick role color", "#102030")
  tab.click("Auto")
  tab.type("Contrast target", "900")
  pin(tab, :dark, :link, "pink")
  for _ in 0..3 { tab.click("Undo") }
  expect is_drawn(tab, :light, :sidebar, Rgb(0x102030))
  for _ in 0..3 { tab.press("ctrl+z") }
  expect tab.is_disabled("Undo") and shows_design(tab, Design {})
  tab.press("ctrl+shift+z")
  expect shows_design(tab, Design { brand: Rgb(0x0f766e) })
  tab.click("Sky")
  expect tab.is_disabled("Redo")
}

test "a whole drag of a slider is one step" {
  tab = open_tab("/")
  tab.point_at("Warmth of gray", 20.0, 14.0)
  tab.pointer_down()
  for x in [40.0, 60.0, 80.0] { tab.point_at("Warmth of gray", x, 14.0) }
  expect tab.has_text(css("output"), "cool")
  tab.pointer_up()
  tab.click("Sky")
  tab.click("Undo")
  expect tab.has_text(css("output"), "cool")
  tab.click("Undo")
  expect tab.value("Warmth of gray") == "20" and tab.is_disabled("Undo")
}

test "clearing the pins keeps the choices, starting over doesn't, and both can be undone" {
  set_time_limit(120s)
  tab = open_tab("/")
  tab.click("AAA")
  pin(tab, :light, :page, "ivory")
  pin(tab, :dark, :page, "navy")
  tab.click("Clear pins (2)")
  expect shows_design(tab, Design { target: 700 })
  tab.click("Start over")
  expect shows_design(tab, Design {})
  tab.double_click("Undo")
  expect is_drawn(tab, :light, :page, Rgb(0xfffff0)) and is_drawn(tab, :dark, :page, Rgb(0x000080))
}

type Step = brand | warmth | target | pin | free | clear_pins | undo | redo | reload

// The page as a plain list of versions, of which the one at `at` is on the screen.
data Versions { designs: List<Design> = [Design {}], at: Int = 0 }

fn Versions.shown(self) -> Design { @designs[@at] }

fn Versions.add(edit self, design: Design) {
  if design == @shown() { return }
  @at += 1
  @designs.truncate(@at)
  @designs.push(design)
}

// Takes one step on the page and in the model. `choice` is from 0 to 2, so that steps often meet.
fn take_step(tab: BrowserTab, edit model: Versions, step: Step, choice: Int, color: Rgb) {
  var design = model.shown()
  (mode, role) =
    [(Mode.light, Role.button), (Mode.dark, Role.button), (Mode.dark, Role.page)][choice]
  match step {
    :brand => {
      design.brand = if choice == 0 { Rgb(0x0f766e) } else { color }
      if choice == 0 { tab.click("Pine") } else { tab.type("Pick brand color", color.hex()) }
    }
    :warmth => {
      design.warmth = [-100, 0, 100][choice]
      tab.type("Warmth of gray", "{design.warmth}")
    }
    :target => {
      design.target = [700, 300, 2100][choice]
      if choice == 0 { tab.click("AAA") } else { tab.type("Contrast target", "{design.target}") }
    }
    :pin => {
      design.pins[(mode, role)] = color
      pin(tab, mode, role, color.hex())
    }
    :free => {
      _ = design.pins.swap_remove((mode, role))
      inspect(tab, mode, role)
      tab.click("Auto")
    }
    :clear_pins => if not design.pins.is_empty() {
      tab.click("Clear pins ({design.pins.size})")
      design.pins = Map()
    }
    :undo => {
      tab.press_in("Export", "ctrl+z")
      model.at = max(model.at - 1, 0)
      return
    }
    :redo => {
      tab.press_in("Export", "ctrl+shift+z")
      model.at = min(model.at + 1, model.designs.size - 1)
      return
    }
    :reload => {
      tab.reload()
      model = Versions { designs: [design] }
    }
  }

  model.add(design)
}

test "a session of mixed steps agrees with a plain list of versions" {
  set_time_limit(120s)
  var rng = random.new(each(1, 2, 3))
  var steps = Step.all[..] + Step.all + [Step.pin, :pin, :pin, :undo, :undo]
  rng.shuffle(edit steps)

  tab = open_tab("/")
  var model = Versions {}
  for step in steps {
    take_step(tab, edit model, step, rng.below(3), Rgb(u32(rng.below(0x1000000))))
    design = model.shown()
    expect saved_design(tab, if_none: Design {}) == design
    for place, color in design.pins { expect is_drawn(tab, place.0, place.1, color) }
    expect tab.is_enabled("Undo") == (model.at > 0)
    expect tab.is_enabled("Redo") == (model.at < model.designs.size - 1)
  }

  expect shows_design(tab, model.shown())
}
