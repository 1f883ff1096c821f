import test_tabs { css, open_tab, wait }
import ./helpers { inspect, is_drawn, pin }

with test_tabs

test "a failing pin stays put until its offer is taken" {
  tab = open_tab("/")
  pin(tab, :light, :field, "white")
  pin(tab, :light, :placeholder, "#aaa")
  wait(1m)
  expect tab.is_visible("This pin makes 1 pairing fail. It stays unless you change it.")
  expect is_drawn(tab, :light, :placeholder, Rgb(0xaaaaaa))
  tab.click("Use #767676 instead")
  expect is_drawn(tab, :light, :placeholder, Rgb(0x767676))
  expect tab.count(css(".flag, .advice")) == 0
}

test "an offer is withdrawn when the target changes" {
  tab = open_tab("/")
  pin(tab, :light, :field, "white")
  pin(tab, :light, :placeholder, "#aaa")
  wait(1s)
  expect tab.is_visible("Use #767676 instead")
  tab.click("AAA")
  expect not tab.is_visible("Use #767676 instead")
  wait(1s)
  expect tab.is_visible("Use #595959 instead")
}

test "a theme's verdict leads to a failure, and that leads to its pin" {
  tab = open_tab("/")
  tab.click("AAA")
  pin(tab, :dark, :selected_row, "#777")
  tab.click("In light")
  tab.click("3 of 29 pairings failing")
  expect tab.value(css("#inspector select")) == "selected_row_text"
  tab.click("Go to that pin")
  expect tab.value(css("#inspector select")) == "selected_row"
  expect tab.value("Role color") == "#777777"
}

test "a failure leads to its own pin, even if another pin causes more" {
  tab = open_tab("/")
  tab.click("AAA")
  pin(tab, :light, :button, "#777")
  pin(tab, :light, :link, "#ccc")
  inspect(tab, :light, :button_text)
  tab.click("Go to that pin")
  expect tab.value(css("#inspector select")) == "button"
}

test "the advice reads well with a name that isn't a thing" {
  tab = open_tab("/")
  tab.click("AAA")
  pin(tab, :light, :success, "#777")
  inspect(tab, :light, :success_text)
  expect tab.is_visible("A pin is in the way. Changing the one on “Success” would help most.")
}
