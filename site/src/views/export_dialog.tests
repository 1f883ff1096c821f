import test_tabs { css, open_tab }
import ../design { Design }
import ../rgb { Rgb }
import ./helpers { pin }

with test_tabs

test "each download has the design that's on the screen" {
  tab = open_tab("/")
  tab.click("Berry")
  pin(tab, :dark, :text, "#222")
  var design = Design { brand: Rgb(0xc2256b) }
  design.set_pin(:dark, :text, Rgb(0x222222))

  tab.click("Export")
  expect tab.is_visible("1 pairing fails, and the file says so.")
  for choice in Format.all {
    tab.click(choice.title)
    tab.click("Download")
    expect tab.downloads().last()?.text() == exports.write(Report(design), choice)
  }

  expect tab.downloads().map(file => file.name) == ["theme.css", "theme.json", "theme.md"]
}

test "the whole stylesheet can be copied" {
  tab = open_tab("/")
  tab.click("Export")
  tab.click("Copy code")
  expect tab.copied() == exports.write(Report(Design {}), :css)
  expect tab.count(css("dialog .alert")) == 0
}
