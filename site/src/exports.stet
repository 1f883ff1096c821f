// Writes a report as a file.
import json
import ./design { Mode }
import ./hsl { Hsl }
import ./report { CheckedPairing, NamedColor, Report }
import ./rgb { Rgb }

pub table Format | title: Str | file_name: Str {
  css            | "CSS"      | "theme.css"
  json           | "JSON"     | "theme.json"
  markdown       | "Markdown" | "theme.md"
}

// How the CSS and the Markdown write a role's color. The JSON is always in hex.
pub table Notation | title: Str {
  hex              | "Hex"
  hsl              | "HSL"
}

pub fn write(report: Report, format: Format, notation: Notation = :hex) -> Text {
  claim if format == :json { json.means(result, report) }

  match format {
    :css => stylesheet(report, notation)
    :json => json.pretty(json.encode(report)) + "\n"
    :markdown => document(report, notation)
  }
}

fn stylesheet(report: Report, notation: Notation) -> Text {
  var text = "/* {summary(report)}\n"
  text += `   The theme follows the device, unless <html> has data-theme="light" or "dark". */`
    + "\n\n"
  text += rule(":root", report, :light, notation) + "\n"
  text += rule(`:root[data-theme="dark"]`, report, :dark, notation) + "\n"
  text += "@media (prefers-color-scheme: dark) \{\n"
  text += rule(`:root:not([data-theme="light"])`, report, :dark, notation, indent: "  ") + "}\n"
  for mode in Mode.all { text += pairings_comment(report, mode) }
  text
}

fn rule(selector: Str, report: Report, mode: Mode, notation: Notation, indent: Str = "") -> Text {
  var text = "{indent}{selector} \{\n{indent}  color-scheme: {mode.name};\n"
  for color in report.theme(mode).colors {
    note = if color.pinned { " /* pinned */" } else { "" }
    text += "{indent}  --{color.name}: {color_text(color, notation)};{note}\n"
  }

  text + "{indent}}\n"
}

fn pairings_comment(report: Report, mode: Mode) -> Text {
  var text = "\n/* Pairings in the {mode.name} theme\n"
  titles = report.theme(mode).pairings.map(pairing => "{pairing.color} on {pairing.background}")
  width = max(40, titles.map(title => title.size).max() else 0)
  for at, pairing in report.theme(mode).pairings {
    title = titles[at].pad_end(width)
    ratio = "{pairing.ratio}".pad_start(5)
    text += "   {title} {ratio}  needs {pairing.needs}  {verdict(pairing)}\n"
  }

  text + "*/\n"
}

fn document(report: Report, notation: Notation) -> Text {
  var text = "# Theme\n\n{summary(report)}\n\n## Colors\n\n| Name | Light | Dark |\n|-|-|-|\n"
  for at, light in report.light.colors {
    dark = report.dark.colors[at]
    text += "| {light.name} | {color_cell(light, notation)} | {color_cell(dark, notation)} |\n"
  }

  for mode in Mode.all { text += pairings_table(report, mode) }
  text
}

fn pairings_table(report: Report, mode: Mode) -> Text {
  var text = "\n## Pairings in the {mode.name} theme\n\n"
  text += "| Color | On | Contrast | Needs | Result |\n|-|-|-:|-:|-|\n"
  for row in report.theme(mode).pairings {
    text += "| {row.color} | {row.background} | {row.ratio} | {row.needs} | {verdict(row)} |\n"
  }

  text
}

fn color_cell(color: NamedColor, notation: Notation) -> Text {
  code = "`{color_text(color, notation)}`"
  if color.pinned { "{code} (pinned)" } else { code }
}

fn color_text(color: NamedColor, notation: Notation) -> Text {
  match notation {
    :hex => color.hex
    :hsl => Hsl(Rgb.parse(color.hex) else panic("a report's colors are in hex")).text()
  }
}

fn summary(report: Report) -> Text {
  "Made from the brand color {report.brand}, a warmth of {report.warmth} and a contrast target of {report.target}."
}

fn verdict(pairing: CheckedPairing) -> Str {
  if pairing.passes { "passes" } else { "FAILS" }
}
