// Sessions in which one tab makes changes while storage fills and empties, and another tab saves.
import random
import test_tabs { BrowserTab, open_tab }
import ./design { Design }
import ./rgb { Rgb }
import ./views/helpers { save_elsewhere, saved_design }

with test_tabs

type Setting = brand | warmth | target | pin

// Each setting has just three values, so that the two tabs' changes often meet.
type Choice = Int where 0 <= it < 3
type Settings = Map<Setting, Choice>

fn design_of(settings: Settings) -> Design {
  var design = Design {}
  for setting, choice in settings {
    match setting {
      :brand => design.brand = [Rgb(0x5b4bd6), Rgb(0x0f766e), Rgb(0xc2256b)][choice]
      :warmth => design.warmth = [20, -100, 100][choice]
      :target => design.target = [450, 300, 700][choice]
      :pin => design.set_pin(:light, :sidebar, [Rgb(0x172b4d), Rgb(0xfff8e0)].get(choice - 1))
    }
  }

  design
}

fn shown_by(tab: BrowserTab) -> Design? {
  var design = Design {
    brand: try Rgb.parse(tab.value("Pick brand color")),
    warmth: try tab.value("Warmth of gray").to_int(),
    target: try tab.value("Contrast target").to_int(),
  }

  if tab.attribute("Pin", "aria-pressed") == "true" {
    design.set_pin(:light, :sidebar, Rgb.parse(tab.value("Pick role color")))
  }

  design
}

fn choose(tab: BrowserTab, setting: Setting, wanted: Design) {
  match setting {
    :brand => tab.type("Pick brand color", wanted.brand.hex())
    :warmth => tab.type("Warmth of gray", "{wanted.warmth}")
    :target => tab.type("Contrast target", "{wanted.target}")
    :pin => if wanted.pinned(:light, :sidebar) is some(color) {
      tab.type("Pick role color", color.hex())
    } else {
      tab.click("Auto")
    }
  }
}

test "a change that has room saves all of its tab's unsaved changes, and keeps the other tab's" {
  set_time_limit(120s)
  var rng = random.new(each(1, 2, 3))
  tab = open_tab("/")
  var saved: Settings = Map.of(Setting.all, setting => (setting, 0))
  var shown = copy saved
  var unsaved: Settings = Map()
  var has_failed = false

  for _ in 0..30 {
    if rng.below(2) == 0 {
      saved[Setting.all[rng.below(4)]] = rng.below(3)
      is_heard = rng.below(2) == 0
      save_elsewhere(tab, design_of(saved), is_heard: is_heard)
      if is_heard and not has_failed { shown = copy saved }
    }

    setting = Setting.all[rng.below(4)]
    choice = (shown[setting] + 1 + rng.below(2)) % 3
    (shown[setting], unsaved[setting]) = (choice, choice)
    has_failed = rng.below(2) == 0
    tab.set_storage_full(has_failed)
    choose(tab, setting, design_of(shown))
    tab.set_storage_full(false)

    unsaved.retain((changed, value) => saved[changed] != value)
    shown = copy saved
    for changed, value in unsaved { shown[changed] = value }
    if not has_failed { (saved, unsaved) = (copy shown, Map()) }
    expect saved_design(tab, if_none: Design {}) == design_of(saved)
    expect shown_by(tab) == design_of(shown)
  }
}
