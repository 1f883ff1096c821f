import test_tabs { css, open_tab, wait }
import ../design { Design }
import ../fixtures { having }
import ../roles { Role }
import ./helpers { inspect, is_drawn, open_design, pin, saved_design }

with test_tabs

test "a failing pin stays put until its offer is taken" {
  tab = open_tab("/")
  pin(tab, :light, :field, "white")
  pin(tab, :light, :placeholder, "#aaa")
  wait(1m)
  expect tab.is_visible("This pin makes 1 pairing fail. It stays unless you change it.")
  expect is_drawn(tab, :light, :placeholder, Rgb(0xaaaaaa))
  tab.click("Use #767676 instead")
  expect is_drawn(tab, :light, :placeholder, Rgb(0x767676))
  expect tab.count(css(".flag, .advice")) == 0
}

test "an offer is withdrawn when the target changes" {
  tab = open_tab("/")
  pin(tab, :light, :field, "white")
  pin(tab, :light, :placeholder, "#aaa")
  wait(1s)
  expect tab.is_visible("Use #767676 instead")
  tab.click("AAA")
  expect not tab.is_visible("Use #767676 instead")
  wait(1s)
  expect tab.is_visible("Use #595959 instead")
}

test "a theme's verdict leads to a failure, and that leads to its pin" {
  tab = open_tab("/")
  tab.click("AAA")
  pin(tab, :dark, :selected_row, "#777")
  tab.click("In light")
  tab.click("3 of 29 pairings failing")
  expect tab.value(css("#inspector select")) == "selected_row_text"
  tab.click("Go to that pin")
  expect tab.value(css("#inspector select")) == "selected_row"
  expect tab.value("Role color") == "#777777"
}

test "a failure leads to its own pin, even if another pin causes more" {
  tab = open_tab("/")
  tab.click("AAA")
  pin(tab, :light, :button, "#777")
  pin(tab, :light, :link, "#ccc")
  inspect(tab, :light, :button_text)
  tab.click("Go to that pin")
  expect tab.value(css("#inspector select")) == "button"
}

test "the advice reads well with a name that isn't a thing" {
  tab = open_tab("/")
  tab.click("AAA")
  pin(tab, :light, :success, "#777")
  inspect(tab, :light, :success_text)
  expect tab.is_visible("A pin is in the way. Changing the one on “Success” would help most.")
}

test "a failure leads to the one pin in its way, though freeing that would fail others" {
  set_time_limit(120s)
  (surface, text, faint_text, failing) = each<(Role, Role, Role, List<Role>)>(
    (:card, :card_text, :card_muted_text, [:button_edge]),
    (:field, :field_text, :placeholder, [:field_edge, :focus_ring]),
  )

  var design = having([], [(surface, 0x555555), (text, 0xffffff), (faint_text, 0xdddddd)])
  tab = open_design(design)
  for role in failing {
    inspect(tab, :light, role)
    expect tab.texts(css(".advice p"))
      == ["A pin is in the way. Changing the one on “{design.title(surface)}” would help most."]
    tab.click("Go to that pin")
    expect tab.value(css("#inspector select")) == design.slug(surface)
  }

  wait(1s)
  tab.click("Use #5a5a5a instead")
  design.set_pin(:light, surface, Rgb(0x5a5a5a))
  expect saved_design(tab) == design
  expect tab.texts(css(".verdict")) == ["All 29 pairings pass", "All 29 pairings pass"]
}

test "several pins are blamed if freeing any one would leave the pairing failing" {
  set_time_limit(120s)
  tab = open_design(Design {
    ..having([], [(:card, 0x777777), (:card_text, 0x888888)]),
    target: 700,
  })

  inspect(tab, :light, :card_text)
  expect tab.texts(css(".advice"))
    == ["Several pins are in the way, and freeing just one of them won't help."]
  inspect(tab, :light, :card)
  wait(1s)
  expect tab.is_visible("Use #959595 instead")
}

const dark_card: List<(Role, u32)> = [
  (:card, 0x555555), (:card_text, 0xffffff), (:card_muted_text, 0xffffff),
]

test "a pin that's in the way says so if no shade would help" {
  set_time_limit(120s)
  tab = open_design(Design { ..having([], dark_card + [(:page, 0xaaaaaa)]), target: 700 })
  inspect(tab, :light, :button_edge)
  tab.click("Go to that pin")
  wait(1s)
  expect tab.texts(css(".advice p")) == [
    "This pin is in the way, but Auto would fail other pairings. It stays unless you change it.",
    "No shade of this color leaves fewer pairings failing.",
  ]
}

test "a pin that's led to makes its offer, and still names a pin that's in its own way" {
  set_time_limit(120s)
  tab = open_design(having([], dark_card + [(:card_link, 0x333333)]))
  inspect(tab, :light, :button_edge)
  tab.click("Go to that pin")
  wait(1s)
  expect tab.texts(css(".advice button")) == ["Go to that pin", "Use #5a5a5a instead"]
  tab.click("Go to that pin")
  expect tab.value(css("#inspector select")) == "card_link"
}

test "two costly pins are each led to and mended, and Undo takes back just the last" {
  set_time_limit(120s)
  pins: List<(Role, u32)> = [(:page, 0xffffff), (:text, 0xffff00), (:button, 0xff0000)]
  tab = open_design(Design { ..having([], pins), target: 700 })
  tab.click("Export")
  expect tab.is_visible("2 pairings fail, and the file says so.")
  tab.click("Close export")

  for (role, failure, led_to) in [
    (Role.page, "Aa Text 1.07 fails", "text"),
    (Role.button_text, "Aa Button 5.25 fails", "button"),
  ] {
    inspect(tab, :light, role)
    expect tab.texts(css(".neighbor:has(.danger)")) == [failure]
    tab.click("Go to that pin")
    expect tab.value(css("#inspector select")) == led_to
    expect tab.texts(css(".advice p"))
      == ["This pin makes 1 pairing fail. It stays unless you change it."]
  }

  for (role, shade) in [(Role.button, "#ff614f"), (Role.text, "#5c5c00")] {
    inspect(tab, :light, role)
    wait(1s)
    tab.click("Use {shade} instead")
  }

  expect tab.texts(css(".verdict")) == ["All 29 pairings pass", "All 29 pairings pass"]
  tab.click("Undo")
  expect saved_design(tab).pins == having([], pins + [(:button, 0xff614f)]).pins
}
