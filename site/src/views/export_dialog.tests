import test_tabs { BrowserTab, css, open_tab }
import ../design { Design }
import ../fixtures { having }
import ../rgb { Rgb }
import ../roles { Role }
import ./helpers { add_surface, pin, saved_design, saved_text, shows_design }

with test_tabs

test "each download has the design that's on the screen" {
  tab = open_tab("/")
  tab.click("Berry")
  pin(tab, :dark, :text, "#222")
  var design = Design { brand: Rgb(0xc2256b) }
  design.set_pin(:dark, :text, Rgb(0x222222))

  tab.click("Export")
  expect tab.is_visible("1 pairing fails, and the file says so.")
  for choice in Format.all {
    tab.click(choice.title)
    tab.click("Download")
    expect tab.downloads().last()?.text() == exports.write(Report(design), choice)
  }

  expect tab.downloads().map(file => file.name) == ["theme.css", "theme.json", "theme.md"]
}

test "the whole stylesheet can be copied" {
  tab = open_tab("/")
  tab.click("Export")
  tab.click("Copy code")
  expect tab.copied() == exports.write(Report(Design {}), :css)
  expect tab.count(css("dialog .alert")) == 0
}

fn shown(tab: BrowserTab) -> Text { tab.texts(css("dialog pre")).join("") }

fn chosen(tab: BrowserTab) -> List<Text> { tab.texts(css("dialog .segmented [aria-pressed=true]")) }

fn with_two_pins() -> BrowserTab {
  tab = open_tab("/")
  pin(tab, :light, :sidebar, "#003366")
  pin(tab, :dark, :link, "#99ccff")
  tab
}

test "a surface of your own is shown, copied and downloaded in HSL" {
  set_time_limit(120s)
  tab = open_tab("/")
  add_surface(tab, "note", base: "Card", tint: "Amber")
  design = saved_design(tab)
  note = Role.own_fill(design.surfaces[0].id)
  pin(tab, :light, note, "#ffffcc", design: design)
  pin(tab, :dark, note, "#336699", design: design)
  for label in ["Export", "HSL", "Markdown", "Copy code", "Download"] { tab.click(label) }

  file = try tab.downloads().last()
  row = "| note | `hsl(60 100% 90%)` (pinned) | `hsl(210 50% 40%)` (pinned) |"
  expect file.name == "theme.md" and file.text().lines().has(row)
  expect tab.copied() == file.text()
  expect shown(tab).words().list() == file.text().words().list()
}

test "the JSON stays in hex and offers no choice, which is kept for the other formats" {
  set_time_limit(120s)
  tab = with_two_pins()
  tab.click("Export")
  expect chosen(tab) == ["CSS", "Hex"]
  tab.click("HSL")
  expect shown(tab).contains("--sidebar: hsl(210 100% 20%); /* pinned */")

  tab.click("JSON")
  expect not tab.is_visible("Hex") and not tab.is_visible("HSL")
  tab.click("Download")
  file = try tab.downloads().last()
  expect file.text() == exports.write(Report(saved_design(tab)), :json, notation: :hex)
  expect file.text().words().list().join(" ").contains(`"name": "sidebar", "hex": "#003366"`)

  tab.click("CSS")
  expect chosen(tab) == ["CSS", "HSL"] and tab.is_visible("Hex") and tab.is_visible("HSL")
  tab.click("Hex")
  expect shown(tab).contains("--sidebar: #003366; /* pinned */")
}

test "HSL isn't saved, shared or undone, and lasts until a reload" {
  set_time_limit(120s)
  tab = with_two_pins()
  tab.click("Copy link")
  (link, saved) = (try tab.copied(), saved_text(tab))
  tab.set_clipboard("")
  for label in ["Export", "HSL", "Close export", "Copy link"] { tab.click(label) }
  expect tab.copied() == link and saved_text(tab) == saved
  expect tab.value("Role color") == "#99ccff"

  tab.click("Undo")
  expect shows_design(tab, having([], [(:sidebar, 0x003366)]))
  for label in ["Start over", "Export"] { tab.click(label) }
  expect chosen(tab) == ["CSS", "HSL"]

  tab.reload()
  tab.click("Export")
  expect chosen(tab) == ["CSS", "Hex"]
}

test "on a phone, every control of the dialog is in sight and can be clicked" {
  set_time_limit(120s)
  tab = open_tab("/")
  tab.resize(360, 640)
  tab.click("Export")
  for label in ["JSON", "Markdown", "CSS", "Hex", "HSL", "Download"] {
    box = tab.bounding_box(label)
    expect 0.0 <= box.x
      and box.x + box.width <= 360.0
      and 0.0 <= box.y
      and box.y + box.height <= 640.0
    tab.click(label)
    expect not tab.overflows_horizontally(css("html, dialog"))
  }

  expect tab.downloads().map(file => file.name) == ["theme.css"]
}
