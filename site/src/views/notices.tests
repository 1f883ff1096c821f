import test_tabs { css, role, wait }
import ../design { Design }
import ../fixtures { any_design, banner, having, tooltip, tower }
import ../rgb { Rgb, white }
import ../roles { own_roles }
import ./helpers { inspect, is_drawn, open_design, pin, save_elsewhere, shows_design }

with test_tabs

const pair = having([banner, tooltip])

test "each surface is drawn on what it sits on, with its three texts in their own colors" {
  set_time_limit(120s)
  design = any_design(each(1, 2))
  tab = open_design(design)
  expect shows_design(tab, design)
  for surface in design.surfaces {
    (base, name) =
      ("[data-surface={design.slug(surface.base)}]", design.slug(:own_fill(surface.id)))
    fill = "[data-surface={name}]"
    expect tab.count(css("{base} {fill}:not({base} [data-surface] *)")) == 2
    expect tab.count(css("{fill} [data-over={name}]:not({fill} [data-surface] *)")) == 6
  }
}

test "a click on a surface's name, muted text or link selects that role, in that theme" {
  set_time_limit(120s)
  tab = open_design(pair)
  for (words, selected) in [
    ("tooltip", "tooltip_text"),
    ("Orders close at noon.", "tooltip_muted_text"),
    ("Learn more", "tooltip_link"),
  ] {
    tab.click(css("[data-mode=dark] .words", text: words))
    expect tab.value(css("#inspector select")) == selected
    expect tab.attribute("In dark", "aria-pressed") == "true"
  }
}

test "a pinned banner's failing texts are flagged, and their advice leads to its pin" {
  set_time_limit(120s)
  tab = open_design(pair)
  pin(tab, :light, :own_fill(1), "#0064e1", design: pair)
  expect tab.texts(css(".verdict")) == ["All 35 pairings pass", "All 35 pairings pass"]
  tab.click("AAA")
  expect own_roles(1)[1..].all(ink => is_drawn(tab, :light, ink, white, design: pair))
  expect tab.texts(css(".words:has(.flag)"))
    == ["banner 5.37", "Rye is back this week. 5.37", "Take a look 5.37"]
  expect tab.texts(css(".verdict")) == ["3 of 35 pairings failing", "All 35 pairings pass"]

  inspect(tab, :light, :own_text(1), design: pair)
  expect tab.is_visible("A pin is in the way. Changing the one on “Banner” would help most.")
  tab.click("Go to that pin")
  expect tab.value(css("#inspector select")) == "banner" and tab.value("Role color") == "#0064e1"
  wait(1s)
  tab.click(css(".advice button"))
  expect tab.count(css(".flag")) == 0 and tab.is_visible("Clear pins (1)")
}

test "a surface's roles are in the ramp chart and both tables, until the surface goes" {
  set_time_limit(120s)
  (panel, items, with_pair, without) = each(
    ("Ramps", ".marker", 96, 80),
    ("Colors", "td [data-mode=light]", 48, 40),
    ("Pairings", "td .badge", 70, 58),
  )
  tab = open_design(pair)
  tab.resize(1280, 5000)
  tab.click(role(:tab, panel))
  inspect(tab, :dark, :own_link(2), design: pair)
  expect tab.count(css(items)) == with_pair
  save_elsewhere(tab, Design {})
  expect tab.count(css(items)) == without and shows_design(tab, Design {})
  expect tab.value(css("#inspector select")) == "sidebar"
}

test "with twelve long names, nothing is cut off and the page doesn't scroll sideways" {
  set_time_limit(120s)
  var design = Design { ..tower(each(Role.page, Role.card, Role.sidebar)), target: 700 }
  design.set_pin(:light, :own_fill(11), Rgb(0x777777))
  design.set_pin(:light, :own_muted_text(0), Rgb(0x777777))
  tab = open_design(design)
  tab.click(css("[data-mode=light] [data-ink={design.slug(:own_muted_text(11))}]"))
  for width in [360, 1024] {
    tab.resize(width, 800)
    expect not tab.overflows_horizontally(css("html, .window, .notice, .message, #inspector"))
  }
}

test "no long name is cut off in a table" {
  set_time_limit(120s)
  design = having(tower().surfaces[..2], [(:own_muted_text(0), 0x777777)])
  tab = open_design(design)
  for width in [360, 1024] {
    tab.resize(width, 9000)
    for (panel, sought) in [
      ("Colors", design.token(:own_muted_text(1))),
      ("Pairings", design.title(:own_muted_text(1))),
    ] {
      tab.press_in(role(:tab, panel), "enter")
      tab.type("Search", sought)
      expect tab.has_text(role(:tabpanel), sought)
      expect not tab.overflows_horizontally(css("html, [role=tabpanel] td:not(:has([data-mode]))"))
      if panel != "Colors" { continue }

      // A color's button has padding that's meant to reach past its cell, so its words are
      // measured.
      cells = tab.bounding_boxes(css("td:has([data-mode])"))
      for at, words in tab.bounding_boxes(css("td [data-mode] small")) {
        expect words.x + words.width <= cells[at].x + cells[at].width + 0.5
      }
    }
  }
}
