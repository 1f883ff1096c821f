import test_tabs { css, open_tab }
import ../design { Design }
import ../rgb { Rgb }
import ../roles { Role }
import ./helpers { inspect, is_drawn, pin, shows_design }

with test_tabs

test "a click in a preview selects the innermost part, in that theme" {
  tab = open_tab("/")
  tab.click(css("[data-mode=dark] .words", text: "Pressed"))
  expect tab.value(css("#inspector select")) == "pressed_button_text"
  expect tab.attribute("In dark", "aria-pressed") == "true"
  expect tab.texts(css(".sample .selected")) == ["Pressed"]
}

test "a pin stays through every other choice, and Auto lets it go" {
  tab = open_tab("/")
  pin(tab, :light, :sidebar, "#14213d")
  tab.click("Ember")
  tab.type("Warmth of gray", "100")
  tab.click("AAA")
  expect is_drawn(tab, :light, :sidebar, Rgb(0x14213d))
  expect not is_drawn(tab, :dark, :sidebar, Rgb(0x14213d))
  expect tab.texts(css(".verdict")) == ["All 29 pairings pass", "All 29 pairings pass"]
  tab.click("Auto")
  expect shows_design(tab, Design { brand: Rgb(0xe8590c), warmth: 100, target: 700 })
}

test "Pin holds the present color, and a shade is pinned as a color and not as a place on its ramp" {
  tab = open_tab("/")
  tab.type("Warmth of gray", "0")
  tab.click("Pin to gray 500")
  inspect(tab, :light, :button)
  tab.double_click("Pin")
  tab.click("Pine")
  tab.type("Warmth of gray", "100")
  expect is_drawn(tab, :light, :button, Rgb(0x5b4bd6))
  expect is_drawn(tab, :light, :sidebar, Rgb(0x777777))
}

test "a typed color goes to the role that it was typed for" {
  tab = open_tab("/")
  tab.type("Role color", "navy")
  tab.click(each("Pin", "In dark"))
  var design = Design {}
  design.set_pin(:light, :sidebar, Rgb(0x000080))
  expect shows_design(tab, design)
}

test "typing the color that a role already has pins it" {
  tab = open_tab("/")
  pin(tab, :light, :button, "#5b4bd6")
  tab.click("Pine")
  expect is_drawn(tab, :light, :button, Rgb(0x5b4bd6))
}

test "the inspector lists a role's pairings from either side" {
  tab = open_tab("/")
  pin(tab, :light, :field_text, "black")
  pin(tab, :light, :placeholder, "#777")
  pin(tab, :light, :field_edge, "red")
  pin(tab, :light, :focus_ring, "blue")
  pin(tab, :light, :field, "white")
  expect tab.texts(css(".neighbor")) == [
    "Field edge 3.99 passes",
    "Aa Field text 21.00 passes",
    "Aa Placeholder 4.47 fails",
    "Focus ring 8.59 passes",
  ]
  tab.click(css(".neighbor", showing: "Placeholder"))
  expect tab.texts(css(".neighbor")) == ["Aa Field 4.47 fails"]
}

test "a failing text is flagged just where it fails" {
  set_time_limit(120s)
  tab = open_tab("/")
  pin(tab, :light, :card, "white")
  for role in [Role.link, :card_link, :selected_row_link] { pin(tab, :light, role, "#767676") }
  expect tab.texts(css(".words:has(.flag)")).map(text => text.first_bytes(4)) == ["See ", "#413"]
  expect tab.texts(css(".verdict")) == ["2 of 29 pairings failing", "All 29 pairings pass"]
  tab.click("Large text")
  expect tab.count(css(".flag")) == 0
}

test "every part that can fail can be flagged" {
  set_time_limit(120s)
  tab = open_tab("/")
  tab.type("Contrast target", "2100")
  for role in [
    Role.field_edge,
    :focus_ring,
    :button_edge,
    :chart,
    :card_muted_text,
    :table_header_text,
    :selected_row_muted_text,
  ] {
    pin(tab, :light, role, "white")
    parts = "[data-mode=light] [data-ink={role.name}]"
    expect tab.count(css("{parts} > .flag", text: "1.00")) == tab.count(css(parts))
  }

  expect tab.name_of(css(".bars .flag")) == "Chart on card fails: it has 1.00 and needs 3"
}

test "an edge is flagged if it's lost against its own field alone" {
  tab = open_tab("/")
  pin(tab, :light, :field_edge, "black")
  pin(tab, :light, :field, "black")
  expect tab.name_of(css(".flag")) == "Field edge on field fails: it has 1.00 and needs 3"
}

test "the brand's shades follow the brand" {
  tab = open_tab("/")
  tab.type("Pick brand color", "#3276cc")
  tab.click("Pin to brand 500")
  expect is_drawn(tab, :light, :sidebar, Rgb(0x3276cc))
}

test "a border that's lost on its card isn't checked, and has no advice" {
  tab = open_tab("/")
  off_the_ramps = "Pins, and the roles that take their shades from them, aren't on these ramps."
  expect not tab.is_visible(off_the_ramps)
  for role in [Role.card, :border] { pin(tab, :light, role, "#ffffff") }
  expect tab.texts(css(".verdict")) == ["All 29 pairings pass", "All 29 pairings pass"]
  expect tab.count(css(".flag, .advice")) == 0
  expect tab.is_visible("This only separates things, so it isn't checked.")
  expect tab.is_visible(off_the_ramps)
}
