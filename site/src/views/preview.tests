import test_tabs { css, open_tab }
import ../design { Design }
import ../roles { Role, sits_on, standard_roles }
import ./helpers { shows_design }

with test_tabs

test "the sample shows exactly the pairings that are checked" {
  tab = open_tab("/")
  for role in standard_roles.filter(role => role.is_checked()) {
    var strays = ".sample [data-ink={role.name}]"
    for surface in sits_on(role) {
      sits_there = ":is([data-over={surface.name}], [data-inside={surface.name}])"
      expect tab.count(css(".sample [data-ink={role.name}]{sits_there}")) >= 2
      strays += ":not([data-over={surface.name}])"
    }

    expect tab.count(css(strays)) == 0
  }
}

test "each text and mark really is on the surface that it's measured against" {
  tab = open_tab("/")
  for surface in standard_roles.filter(role => role.kind == :surface) {
    outer = "[data-surface={surface.name}]"
    directly_on = "{outer} [data-ink]:not([data-ink=border], {outer} [data-surface] *)"
    expect tab.count(css(directly_on)) > 0
    expect tab.count(css("{directly_on}:not([data-over={surface.name}])")) == 0
  }
}

test "the sample has no text but what's measured" {
  tab = open_tab("/")
  measured = tab.texts(css(".sample .words")).join("").replace(" ", "")
  expect tab.texts(css(".sample")).join("").replace(" ", "") == measured
}

test "every role is drawn in its own theme's color" {
  tab = open_tab("/")
  expect shows_design(tab, Design {})
  expect tab.texts(css(".verdict")) == ["All 29 pairings pass", "All 29 pairings pass"]
}
