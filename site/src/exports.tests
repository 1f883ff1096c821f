import ./design { Design, Target }
import ./plain_contrast
import ./rgb { Rgb, white }
import ./roles { Role }

fn lines_of(format: Format) -> List<Text> {
  var design = Design { target: 700 }
  design.set_pin(:light, :page, white)
  design.set_pin(:light, :text, Rgb(0x0000ff))
  design.set_pin(:dark, :warning, Rgb(0xff0000))
  design.set_pin(:dark, :warning_text, white)
  write(Report(design), format).lines().map(line => line.words().list().join(" "))
}

test "the stylesheet has the light colors once, the dark ones twice, and the pairings" {
  lines = lines_of(:css)
  expect lines[3..6] == [":root \{", "color-scheme: light;", "--page: #ffffff; /* pinned */"]
  expect lines.count(line => line == "--warning: #ff0000; /* pinned */") == 2
  expect lines.count(line => line.ends_with("\{")) == 4 and lines.count(line => line == "}") == 4
  expect lines.has("text on page 8.59 needs 7.00 passes")
  expect lines.count(line => line.ends_with("passes")) == 57
  expect lines.filter(line => line.ends_with("FAILS"))
    == ["warning-text on warning 3.99 needs 7.00 FAILS"]
}

test "the document has a table of colors, and one of pairings for each theme" {
  lines = lines_of(:markdown)
  expect lines.any(line => line.starts_with("| text | `#0000ff` (pinned) |"))
  expect lines.any(
    line => line.starts_with("| warning |") and line.ends_with("| `#ff0000` (pinned) |")
  )
  dark_starts = try lines.find("## Pairings in the dark theme")
  expect lines[..dark_starts].has("| text | page | 8.59 | 7.00 | passes |")
  expect lines[dark_starts..].has("| warning-text | warning | 3.99 | 7.00 | FAILS |")
}

test "each of the stylesheet's three rules declares the same names" (design: Design) {
  css = write(Report(design), :css)
  declared =
    css.lines().filter_map(line => line.trim().strip_prefix("--")).map(rest => "{rest.cut(':').0}")
  names = Role.all.map(role => role.token())
  expect declared == names + names + names
}

test "WCAG's formula agrees with each verdict, going by the JSON alone" (
  design: Design,
  mode: Mode,
) {
  report = json.decode<Report>(write(Report(design), :json))
  hexes = Map.of(report.theme(mode).colors, color => (color.name, color.hex))
  for pairing in report.theme(mode).pairings {
    color = try Rgb.parse(try hexes.get(pairing.color))
    background = try Rgb.parse(try hexes.get(pairing.background))
    expect plain_contrast.rounds_down_to(color, background, pairing.ratio.units)
    expect pairing.passes == (pairing.ratio >= pairing.needs)
  }
}

test "an export says which choices made it" {
  expect lines_of(:markdown)[2]
    == "Made from the brand color #5b4bd6, a warmth of 20 and a contrast target of 7.00."
}
