// Every role by its exported name, with its color in each theme.
import fields
import icons { Icon }
import extra/data_table
import ../origins
import ../roles { Role }
import ../selection
import ../studio
import ../theme { Theme }

// A cell draws its words from the row, so the search goes by just what's shown.
data ColorWords { hex: Text, origin: Text }
data ColorRow { role: Role, name: Text, group: Text, light: ColorWords, dark: ColorWords }
pub ColorRow is fields.Fields

pub view ColorTable() {
  live rows = studio.current.roles().map(role => {
    ColorRow {
      role,
      name: studio.current.token(role),
      group: role.group.title,
      light: words_for(studio.light, role),
      dark: words_for(studio.dark, role),
    }
  })

  live columns = [
    data_table.column("name", "Name", width: 225, cell_class: "wrap"),
    data_table.column("group", "Group", filter: true, width: 110, cell_class: "card-top"),
    data_table.column("light.hex", "Light", sortable: false, also_shows: ["light.origin"]),
    data_table.column("dark.hex", "Dark", sortable: false, also_shows: ["dark.origin"]),
  ]
  live table = data_table.table(@rows, row => row.name, @columns, is_paged: false)

  <data_table.Toolbar table={@table}/>
  <data_table.Table table={@table} label="Colors">
    view cell(row, field) {
      match field {
        "name" => <span class="code">{row.name}</span>
        "light.hex" => <ColorCell theme={studio.light} role={row.role} words={row.light}/>
        "dark.hex" => <ColorCell theme={studio.dark} role={row.role} words={row.dark}/>
        else => <span class="muted">{row.group}</span>
      }
    }
  </data_table.Table>
}

fn words_for(theme: Theme, role: Role) -> ColorWords {
  ColorWords { hex: theme.color(role).hex(), origin: origins.origin(theme, role) }
}

view ColorCell(theme: Theme, role: Role, words: ColorWords) {
  <button
    class="plain"
    data-mode={theme.mode.name}
    aria-pressed={selection.is_selected(theme.mode, role)}
    on.click={selection.open(theme.mode, role)}
  >
    <i class="chip-of-color" style.background-color="{theme.color(role).css()}"></i>
    <span class="code">"{words.hex} "</span>
    <small class.muted={not theme.is_pinned(role)}>
      if theme.is_pinned(role) { <Icon name={icons.pin}/> }
      {words.origin}
    </small>
  </button>
}
