// Every checked pairing in both themes. The failures come first.
import fields
import extra/data_table
import ../contrast
import ../design { Design }
import ../pairings { Pairing }
import ../selection
import ../studio
import ./specimen { Specimen, sample_text }

data PairingRow {
  pairing: Pairing,
  title: Text,
  ratio: Int,
  ratio_text: Text,
  needed_text: Text,
  sample: Text,
  verdict: Text,
}

pub PairingRow is fields.Fields

fn row_for(design: Design, pairing: Pairing) -> PairingRow {
  PairingRow {
    pairing,
    title: pairing.title(design),
    ratio: pairing.ratio(),
    ratio_text: contrast.measured_text(pairing.ratio()),
    needed_text: contrast.target_text(pairing.needed),
    sample: sample_text(pairing) else "",
    verdict: if pairing.passes() { "Passes" } else { "Fails" },
  }
}

// It sorts by a ratio's hundredths, such as 514. Nobody sees those, so the search goes by the text
// that's shown for them.
fn ratio_column(
  field: Str,
  label: Str,
  text_field: Str,
  width: data_table.Width,
) -> data_table.Column {
  data_table.column(field, label, width: width, searchable: false, also_shows: [text_field])
}

pub view PairingTable() {
  live rows = (pairings.all(studio.light) + pairings.all(studio.dark)).map(
    pairing => row_for(studio.current, pairing)
  )
  live columns = [
    data_table.column("title", "Pairing", also_shows: ["sample"]),
    data_table.column("pairing.mode", "Theme", filter: true, width: 90),
    ratio_column("ratio", "Contrast", "ratio_text", 110),
    ratio_column("pairing.needed", "Needs", "needed_text", 90),
    data_table.column("verdict", "Result", filter: true, width: 130, cell_class: "card-top"),
  ]
  live table = data_table.table(
    @rows,
    row => "{row.pairing.mode.name} {row.title}",
    @columns,
    default_sort: "verdict",
    is_paged: false,
  )

  <data_table.Toolbar table={@table}/>
  <data_table.Table table={@table} label="Pairings" cell={PairingCell}/>
  <p class="muted">
    "These are WCAG 2 ratios of the exported hex colors, rounded down. Edges and shapes need 3."
  </p>
}

view PairingCell(row: PairingRow, field: Text) {
  pairing = row.pairing

  match field {
    "title" => <button class="plain" on.click={selection.open(pairing.mode, pairing.role)}>
      <Specimen pairing={pairing}/>" {row.title}"
    </button>
    "pairing.mode" => "{pairing.mode.title}"
    "ratio" => "{row.ratio_text}"
    "pairing.needed" => "{row.needed_text}"
    else => <span
      class="badge"
      class.success={pairing.passes()}
      class.danger={not pairing.passes()}
    >
      {row.verdict}
    </span>
  }
}
