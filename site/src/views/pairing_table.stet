// Every checked pairing in both themes. The failures come first.
import fields
import extra/data_table
import ../contrast
import ../design { Design, Mode }
import ../pairings { Pairing }
import ../roles { Role }
import ../selection
import ../studio
import ./specimen { Specimen, sample_text }

// The table sorts by `ratio` and `needed`, and searches the texts that are shown for them.
data PairingRow {
  mode: Mode,
  role: Role,
  surface: Role,
  title: Text,
  ratio: Int,
  needed: Int,
  ratio_text: Text,
  needed_text: Text,
  sample: Text,
  verdict: Text,
}

pub PairingRow is fields.Fields

fn row_for(design: Design, pairing: Pairing) -> PairingRow {
  PairingRow {
    mode: pairing.mode,
    role: pairing.role,
    surface: pairing.surface,
    title: pairing.title(design),
    ratio: pairing.ratio(),
    needed: pairing.needed,
    ratio_text: contrast.measured_text(pairing.ratio()),
    needed_text: contrast.target_text(pairing.needed),
    sample: sample_text(pairing) else "",
    verdict: if pairing.passes() { "Passes" } else { "Fails" },
  }
}

pub view PairingTable() {
  live rows = (pairings.all(studio.light) + pairings.all(studio.dark)).map(
    pairing => row_for(studio.current, pairing)
  )
  live columns = [
    data_table.column("title", "Pairing", also_shows: ["sample", "ratio_text", "needed_text"]),
    data_table.column("mode", "Theme", filter: true, width: 90),
    data_table.column("ratio", "Contrast", width: 110, searchable: false),
    data_table.column("needed", "Needs", width: 90, searchable: false),
    data_table.column("verdict", "Result", filter: true, width: 130, cell_class: "card-top"),
  ]
  live table = data_table.table(
    @rows,
    row => "{row.mode.name} {row.title}",
    @columns,
    default_sort: "verdict",
    is_paged: false,
  )

  <data_table.Toolbar table={@table}/>
  <data_table.Table table={@table} label="Pairings" cell={PairingCell}/>
  <p class="muted">
    "These are WCAG 2 ratios of the exported hex colors, rounded down. Edges and shapes need 3."
  </p>
}

view PairingCell(row: PairingRow, field: Text) {
  pairing = pairings.measure(studio.theme_for(row.mode), row.role, row.surface)

  match field {
    "title" => <button class="plain" on.click={selection.open(row.mode, row.role)}>
      <Specimen pairing={pairing}/>" {row.title}"
    </button>
    "mode" => "{row.mode.title}"
    "ratio" => "{row.ratio_text}"
    "needed" => "{row.needed_text}"
    else => <span
      class="badge"
      class.success={pairing.passes()}
      class.danger={not pairing.passes()}
    >
      {row.verdict}
    </span>
  }
}
