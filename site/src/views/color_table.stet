// Every role by its exported name, with its color in each theme.
import fields
import icons { Icon }
import extra/data_table
import ../origins
import ../roles { Role }
import ../selection
import ../studio
import ../theme { Theme }

// `light` and `dark` are what those cells show, for the search.
data ColorRow { role: Role, name: Text, group: Text, light: Text, dark: Text }
pub ColorRow is fields.Fields

pub view ColorTable() {
  live rows = studio.current.roles().map(role => {
    ColorRow {
      role,
      name: studio.current.token(role),
      group: role.group.title,
      light: cell_text(studio.light, role),
      dark: cell_text(studio.dark, role),
    }
  })

  live columns = [
    data_table.column("name", "Name", width: 225, cell_class: "wrap"),
    data_table.column("group", "Group", filter: true, width: 110, cell_class: "card-top"),
    data_table.column("light", "Light", sortable: false),
    data_table.column("dark", "Dark", sortable: false),
  ]
  live table = data_table.table(@rows, row => row.name, @columns, is_paged: false)

  <data_table.Toolbar table={@table}/>
  <data_table.Table table={@table} label="Colors">
    view cell(row, field) {
      match field {
        "name" => <span class="code">{row.name}</span>
        "light" => <ColorCell theme={studio.light} role={row.role}/>
        "dark" => <ColorCell theme={studio.dark} role={row.role}/>
        else => <span class="muted">{row.group}</span>
      }
    }
  </data_table.Table>
}

fn cell_text(theme: Theme, role: Role) -> Text {
  "{theme.color(role).hex()} {origins.origin(theme, role)}"
}

view ColorCell(theme: Theme, role: Role) {
  <button
    class="plain"
    data-mode={theme.mode.name}
    aria-pressed={selection.is_selected(theme.mode, role)}
    on.click={selection.open(theme.mode, role)}
  >
    <i class="chip-of-color" style.background-color="{theme.color(role).css()}"></i>
    <span class="code">"{theme.color(role).hex()} "</span>
    <small class.muted={not theme.is_pinned(role)}>
      if theme.is_pinned(role) { <Icon name={icons.pin}/> }
      {origins.origin(theme, role)}
    </small>
  </button>
}
