import test_tabs { BrowserTab, css, open_tab }
import ../design { Design }
import ../plain_contrast { luminance }
import ../ramp { Ramp, level_of }
import ../rgb { Rgb, white }
import ../roles { standard_roles }
import ./helpers { inspect, is_drawn, pin, set_saved_text }

with test_tabs

// The color of these words in the light preview.
fn ink_of(tab: BrowserTab, words: Str) -> Rgb? {
  style = try tab.attribute(css("[data-mode=light] .words", text: words), "style")
  Rgb.parse(try (try style.strip_prefix("color:")).strip_suffix(";"))
}

fn all_pass(tab: BrowserTab) -> Bool {
  tab.texts(css(".verdict")) == ["All 29 pairings pass", "All 29 pairings pass"]
}

test "in the default design, each kind of text has one color on all of its surfaces" {
  tab = open_tab("/")
  kinds: List<(List<Role>, u32, u32)> = [
    ([:card_text, :selected_row_text], 0x1a1917, 0xefeeec),
    ([:card_muted_text, :table_header_text, :selected_row_muted_text], 0x6b6763, 0x9c9894),
    ([:link, :card_link, :selected_row_link], 0x6253e2, 0xa1a3ff),
    ([:success_text, :card_success_text], 0x00713a, 0x80ca96),
    ([:danger_text, :card_danger_text], 0xc62229, 0xff857c),
  ]
  for (roles, light, dark) in kinds {
    for role in roles {
      expect is_drawn(tab, :light, role, Rgb(light)) and is_drawn(tab, :dark, role, Rgb(dark))
    }
  }
}

test "a solid selected row and a dark table header get light text, and nothing else moves" {
  set_time_limit(120s)
  tab = open_tab("/")
  pin(tab, :light, :selected_row, "#0064e1")
  pin(tab, :light, :table_header, "#1f2937")
  expect all_pass(tab)
  expect luminance(try ink_of(tab, "Due")) > luminance(Rgb(0x1f2937))
  on_row = [Role.selected_row_text, :selected_row_muted_text, :selected_row_link]
  for role in on_row {
    inspect(tab, :light, role)
    expect luminance(try Rgb.parse(tab.value("Role color"))) > luminance(Rgb(0x0064e1))
  }

  unpinned = Theme(Design {}, :light)
  expect standard_roles.filter(role => not is_drawn(tab, :light, role, unpinned.color(role)))
    == [Role.table_header, :selected_row, :table_header_text][..] + on_row

  tab.click(css("[data-mode=light] .orders .words", text: "Hill School"))
  expect tab.value(css("#inspector select")) == "selected_row_text"

  tab.click("AAA")
  expect on_row.all(role => is_drawn(tab, :light, role, white))
  expect tab.texts(css(".words:has(.flag)")) == ["#413 5.37", "Hill School 5.37", "9:00 5.37"]
  expect tab.texts(css(".verdict")) == ["3 of 29 pairings failing", "All 29 pairings pass"]
}

test "a link is light on a dark page, and dark on its white card" {
  tab = open_tab("/")
  pin(tab, :light, :page, "#0a2540")
  pin(tab, :light, :card, "#ffffff")
  expect all_pass(tab)
  expect ink_of(tab, "See all") == Rgb(0xa1a3ff) and ink_of(tab, "#412") == Rgb(0x6253e2)
}

test "solid pills leave the card's messages green and red" {
  tab = open_tab("/")
  pin(tab, :light, :danger, "#dc2626")
  pin(tab, :light, :success, "#15803d")
  pin(tab, :light, :danger_text, "#ffffff")
  expect all_pass(tab)
  expect ink_of(tab, "Late") == white and tab.texts(css(".neighbor")) == ["Aa Danger 4.82 passes"]
  expect ink_of(tab, "Enter a number.") == Rgb(0xc62229) and ink_of(tab, "12%") == Rgb(0x00713a)
}

test "a linked or saved design opens with just its own pins, and other roles follow them" {
  set_time_limit(120s)
  tab = open_tab("/")
  if each("linked", "saved") == "linked" {
    tab.visit("/#light.link=0969da&light.text=333333&warmth=20&target=450&brand=5b4bd6")
  } else {
    saved = `{"brand":{"red":91,"green":75,"blue":214},"warmth":20,"target":450,"pins":[`
      + `[["light","link"],{"red":9,"green":105,"blue":218}],`
      + `[["light","text"],{"red":51,"green":51,"blue":51}]]}`
    set_saved_text(tab, saved)
    tab.reload()
  }

  expect tab.is_visible("Clear pins (2)") and all_pass(tab)
  blue = Rgb(0x0969da)
  expect is_drawn(tab, :light, :link, blue) and is_drawn(tab, :light, :card_link, blue)
  expect ink_of(tab, "#413") == Ramp.through(blue).shades[level_of(blue) + 1]
  for role in [Role.text, :card_text, :selected_row_text] {
    expect is_drawn(tab, :light, role, Rgb(0x333333))
  }
}
