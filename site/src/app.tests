import test_tabs { css, open_tab, role }
import ./views/helpers { pin }

with test_tabs

test "on a phone, the inspector opens clear of the part that was tapped" {
  tab = open_tab("/")
  tab.resize(390, 800)
  part = css("[data-mode=light] .words", text: "Good morning")
  tab.click(part)
  expect not tab.bounding_box(part).overlaps(tab.bounding_box(css("#inspector")))
  tab.click("Close")
  expect not tab.is_visible(css("#inspector"))
}

test "nothing is cut off in a narrow window, even with flags all over the sample" {
  set_time_limit(120s)
  tab = open_tab("/")
  tab.click("AAA")
  pin(tab, :light, :card, "gray")
  pin(tab, :light, :page, "gray")
  for width in [360, 768, 1024] {
    tab.resize(width, 800)
    for name in ["Ramps", "Colors", "Pairings"] {
      tab.press_in(role(:tab, name), "enter")
      expect not tab.overflows_horizontally(css("html, .window, .orders, #inspector"))
    }
  }
}

test "the page survives being used at random" {
  set_time_limit(120s)
  open_tab("/").run_random_steps(60)
}
