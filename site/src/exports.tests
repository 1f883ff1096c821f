import codec
import sha256
import ./design { Design, Target }
import ./fixtures { any_design, banner, having, tooltip, tower }
import ./plain_contrast
import ./report { Figure }
import ./rgb { Rgb, white }
import ./roles { Role }

fn lines_of(format: Format) -> List<Text> {
  var design = Design { target: 700 }
  design.set_pin(:light, :page, white)
  design.set_pin(:light, :text, Rgb(0x0000ff))
  design.set_pin(:dark, :warning, Rgb(0xff0000))
  design.set_pin(:dark, :warning_text, white)
  write(Report(design), format).lines().map(line => line.words().list().join(" "))
}

test "the stylesheet has the light colors once, the dark ones twice, and the pairings" {
  lines = lines_of(:css)
  expect lines[3..6] == [":root \{", "color-scheme: light;", "--page: #ffffff; /* pinned */"]
  expect lines.count(line => line == "--warning: #ff0000; /* pinned */") == 2
  expect lines.count(line => line.ends_with("\{")) == 4 and lines.count(line => line == "}") == 4
  expect lines.has("text on page 8.59 needs 7.00 passes")
  expect lines.count(line => line.ends_with("passes")) == 57
  expect lines.filter(line => line.ends_with("FAILS"))
    == ["warning-text on warning 3.99 needs 7.00 FAILS"]
}

test "the document has a table of colors, and one of pairings for each theme" {
  lines = lines_of(:markdown)
  expect lines.any(line => line.starts_with("| text | `#0000ff` (pinned) |"))
  expect lines.any(
    line => line.starts_with("| warning |") and line.ends_with("| `#ff0000` (pinned) |")
  )
  dark_starts = try lines.find("## Pairings in the dark theme")
  expect lines[..dark_starts].has("| text | page | 8.59 | 7.00 | passes |")
  expect lines[dark_starts..].has("| warning-text | warning | 3.99 | 7.00 | FAILS |")
}

test "each of the stylesheet's three rules declares the same names" (drawn: Design, seed: u64) {
  design = each(drawn, any_design(seed))
  css = write(Report(design), :css)
  declared =
    css.lines().filter_map(line => line.trim().strip_prefix("--")).map(rest => "{rest.cut(':').0}")
  names = design.roles().map(role => design.token(role))
  expect declared == names + names + names and Set.of(names).size == names.size
}

test "the default design has 40 names and 29 passing pairings in each theme" {
  report = Report(Design {})
  for mode in Mode.all {
    expect report.theme(mode).colors.size == 40
    expect report.theme(mode).pairings.map(pairing => pairing.passes) == List.filled(29, true)
  }
}

test "WCAG's formula agrees with each verdict, going by the JSON alone" (
  drawn: Design,
  seed: u64,
  mode: Mode,
) {
  design = each(drawn, any_design(seed))
  report = json.decode<Report>(write(Report(design), :json))
  hexes = Map.of(report.theme(mode).colors, color => (color.name, color.hex))
  for pairing in report.theme(mode).pairings {
    color = try Rgb.parse(try hexes.get(pairing.color))
    background = try Rgb.parse(try hexes.get(pairing.background))
    expect plain_contrast.rounds_down_to(color, background, pairing.ratio.units)
    expect pairing.passes == (pairing.ratio >= pairing.needs)
  }
}

test "an export says which choices made it" {
  expect lines_of(:markdown)[2]
    == "Made from the brand color #5b4bd6, a warmth of 20 and a contrast target of 7.00."
}

// The words of each line between the one that ends with `start` and the next that's `end`.
fn rows_between(text: Str, start: Str, end: Str) -> List<List<Text>> {
  lines = text.lines().map(line => "{line.trim()}")
  first = (lines.find_where(line => line.ends_with(start)) else panic("no such section")) + 1
  rows = lines[first..]
  rows[..rows.find(end) else rows.size].map(row => row.words().list().map(word => "{word}"))
}

fn read_pairing(words: [Text]) -> CheckedPairing? {
  [color, background, ratio, needs, outcome] = words else return none
  if outcome is not "passes" | "FAILS" { return none }
  CheckedPairing {
    color,
    background,
    ratio: try Figure.read(ratio),
    needs: try Figure.read(needs),
    passes: outcome == "passes",
  }
}

fn read_declaration(words: [Text]) -> NamedColor? {
  [name, hex, ..] = words else return none
  NamedColor {
    name: try (try name.strip_prefix("--")).strip_suffix(":"),
    hex: try hex.strip_suffix(";"),
    pinned: words.has("pinned"),
  }
}

test "the stylesheet's colors and pairings read back as the report's" (drawn: Design, seed: u64) {
  design = each(drawn, any_design(seed))
  report = Report(design)
  css = write(report, :css)
  for (selector, colors) in [
    (":root \{", report.light.colors),
    (`:root[data-theme="dark"] {`, report.dark.colors),
    (`:root:not([data-theme="light"]) {`, report.dark.colors),
  ] {
    expect rows_between(css, selector, "}").filter_map(read_declaration) == colors
  }

  for mode in Mode.all {
    rows = rows_between(css, "Pairings in the {mode.name} theme", "*/")
    expect rows.map(row => read_pairing(row.filter(word => word is not "on" | "needs")))
      == report.theme(mode).pairings.map(pairing => some(pairing))
  }
}

// The rows of the Markdown table that comes under a heading, without the table's own header.
fn table_under(markdown: Str, heading: Str) -> List<List<Text>> {
  section = markdown.cut_text("## {heading}\n").1 else panic("no such heading")
  rows_between(section, "|-|", "").map(row => row.filter(word => word != "|"))
}

test "the document's colors and pairings read back as the report's" (drawn: Design, seed: u64) {
  design = each(drawn, any_design(seed))
  report = Report(design)
  markdown = write(report, :markdown)
  rows = table_under(markdown.replace("` (pinned)", "*").replace("`", ""), "Colors")
  for (column, mode) in [(1, Mode.light), (2, Mode.dark)] {
    colors = rows.map(row => {
      (hex, star) = row[column].cut('*')
      NamedColor { name: row[0], hex, pinned: star is not none }
    })

    expect colors == report.theme(mode).colors
    expect table_under(markdown, "Pairings in the {mode.name} theme").map(read_pairing)
      == report.theme(mode).pairings.map(pairing => some(pairing))
  }
}

test "each export of the default design has its recorded digest" {
  (format, digest) = each(
    (Format.css, "3c5ac9572d1ef2359cdc62ba36cdefc0482e15373c66ec059987ccbb78f60e0e"),
    (Format.json, "826e42972c4edf08c561e94e3a0ff2d3beeadc9d7b9bb77480076a2cbc1e4495"),
    (Format.markdown, "d296dc4662fd7ac68779c3dc074652b0e18a24df4bdce41c53438f80bf4f446d"),
  )

  expect codec.hex(sha256.sha256(write(Report(Design {}), format))) == digest
}

test "in hex, each export of a design with pins and surfaces has its recorded digest" {
  var design = having([banner, tooltip], [(:sidebar, 0x003366), (:own_text(1), 0xeeeeee)])
  design.set_pin(:dark, :link, Rgb(0x99ccff))
  (format, digest) = each(
    (Format.css, "761ad46e129eecf8f94ea5902d198e3260c96bae5e038c63225b3680a7c01b5b"),
    (Format.json, "4fd94e59073807166272bd1e72128fbea391137e2374f50e1b681f47a100b8ca"),
    (Format.markdown, "46fd78b8ad7922f5dd9a50ae8c2e27523785ecb9ee91ac20cc0af35c6a5f22b0"),
  )

  expect codec.hex(sha256.sha256(write(Report(design), format, notation: :hex))) == digest
}

test "a surface's four names come after the first 40, in the order that the surfaces were added" {
  mode = each(Mode.light, Mode.dark)
  (before, after) = (Report(Design {}), Report(having([banner, tooltip])))
  expect after.theme(mode).colors[..40] == before.theme(mode).colors
  expect after.theme(mode).colors[40..].map(color => color.name) == [
    "banner", "banner-text", "banner-muted-text", "banner-link",
    "tooltip", "tooltip-text", "tooltip-muted-text", "tooltip-link",
  ]
  expect after.theme(mode).pairings.map(pairing => pairing.passes) == List.filled(35, true)
}

test "twelve surfaces make 88 names and 65 pairings, whose figures line up in the stylesheet" {
  report = Report(tower())
  expect report.light.colors.size == 88 and report.dark.colors.size == 88
  rows = write(report, :css).lines().filter(line => line.ends_with("passes"))
  expect rows.size == 130 and rows.all(row => row.size == rows[0].size)
}

fn hsl_lines(design: Design, format: Format) -> List<Text> {
  write(Report(design), format, notation: :hsl).lines().map(line => "{line.trim()}")
}

test "in HSL, each of the stylesheet's blocks has its theme's pins, and the brand stays in hex" {
  var design = having([], [(:sidebar, 0x003366)])
  design.set_pin(:dark, :link, Rgb(0x99ccff))
  lines = hsl_lines(design, :css)
  (sidebar, link) =
    ("--sidebar: hsl(210 100% 20%); /* pinned */", "--link: hsl(210 100% 80%); /* pinned */")
  expect lines.filter(line => line.starts_with(":root") or line.ends_with("/* pinned */")) == [
    ":root \{", sidebar,
    `:root[data-theme="dark"] {`, link,
    `:root:not([data-theme="light"]) {`, link,
  ]
  expect lines[0].contains("#5b4bd6") and lines.count(line => line.has('#')) == 1
}

test "grays and round colors are written in whole numbers" {
  pins: List<(Role, u32, Text)> = [
    (:page, 0xffffff, "--page: hsl(0 0% 100%)"),
    (:text, 0x000000, "--text: hsl(0 0% 0%)"),
    (:muted_text, 0x333333, "--muted-text: hsl(0 0% 20%)"),
    (:border, 0xcccccc, "--border: hsl(0 0% 80%)"),
    (:chart, 0xff0000, "--chart: hsl(0 100% 50%)"),
    (:danger_text, 0xcc0033, "--danger-text: hsl(345 100% 40%)"),
    (:warning, 0xffcc00, "--warning: hsl(48 100% 50%)"),
    (:success_text, 0x006633, "--success-text: hsl(150 100% 20%)"),
    (:button, 0x663399, "--button: hsl(270 50% 40%)"),
  ]

  lines = hsl_lines(having([], pins.map(((role, code, _)) => (role, code))), :css)
  for (_, _, declaration) in pins { expect lines.has("{declaration}; /* pinned */") }
}

// The text with each hsl() in it turned back into hex.
fn back_to_hex(text: Str) -> Text {
  pieces = text.split_text("hsl(").list()
  var restored = "{pieces[0]}"
  for piece in pieces[1..] {
    (numbers, rest) = piece.cut(')')
    restored += (Rgb.parse("hsl({numbers})") else panic("not a color")).hex() + (rest else "")
  }

  restored
}

test "HSL changes how each role's color is written, and nothing else" (drawn: Design, seed: u64) {
  design = each(drawn, any_design(seed))
  report = Report(design)
  for (format, times) in [(Format.css, 3), (Format.markdown, 2), (Format.json, 0)] {
    text = write(report, format, notation: :hsl)
    expect text.split_text("hsl(").list().size - 1 == times * design.roles().size
    expect back_to_hex(text) == write(report, format, notation: :hex)
  }
}
