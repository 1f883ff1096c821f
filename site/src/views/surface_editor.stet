// Adds, changes and removes the designer's own surfaces.
import fields
import icons { Icon }
import extra/data_table
import ../families { Family }
import ../roles { Role, SurfaceId }
import ../studio
import ../surfaces { Fill, OwnSurface, Refusal, bases_for, find, grounds, most_surfaces }
import ./name_field { NameField }

data SurfaceRow { id: SurfaceId, name: Text }
pub SurfaceRow is fields.Fields

const tints: List<Family> = [:gray, :brand, :green, :amber, :red]

pub view SurfaceEditor() {
  live rows =
    studio.current.surfaces.map(surface => SurfaceRow { id: surface.id, name: surface.name })
  live columns = [
    data_table.column("name", "Name", sortable: false, cell_class: "wrap"),
    data_table.column("base", "Sits on", width: 165, cell_class: "base", has_data: false),
    data_table.column("tint", "Tint", width: 100, has_data: false),
    data_table.column("fill", "Fill", width: 90, has_data: false),
    data_table.actions_column("Remove", width: 48),
  ]
  live table = data_table.table(@rows, row => "{row.id}", @columns)

  <section class="own" tabindex="-1" aria-label="Your surfaces">
    <header>
      <h2>"Your surfaces"</h2>
      <span class="muted">"{@rows.size} of {most_surfaces}"</span>
    </header>
    if @rows.is_empty() {
      <p class="muted">
        "Add a banner, a tooltip or an alert. It appears in both previews, and its text is checked."
      </p>
    } else {
      <data_table.Table table={@table} label="Surfaces" cell={SurfaceCell}/>
    }
    <NewSurface/>
  </section>
}

view SurfaceCell(row: SurfaceRow, field: Text) {
  surface = find(studio.current.surfaces, row.id) else return

  match field {
    "name" => <Renamer key={row.id} surface={surface}/>
    "base" => <BaseSelect
      aria-label="What {row.name} sits on"
      bases={bases_for(studio.current.surfaces, row.id)}
      base={surface.base}
      on.choose={studio.put_surface(OwnSurface { ..surface, base: value })}
    />
    "tint" => <select
      aria-label="Tint of {row.name}"
      value={surface.tint}
      on.change={studio.put_surface(OwnSurface { ..surface, tint: value })}
    >
      <TintOptions/>
    </select>
    "fill" => <select
      aria-label="Fill of {row.name}"
      value={surface.fill}
      on.change={studio.put_surface(OwnSurface { ..surface, fill: value })}
    >
      <FillOptions/>
    </select>
    else => <button
      class="ghost icon"
      aria-label="Remove {row.name}"
      data-tip="Remove"
      on.click={studio.remove_surface(row.id)}
    >
      <Icon name={icons.trash_2}/>
    </button>
  }
}

// A name that's refused changes nothing, and stays to be corrected.
view Renamer(surface: OwnSurface) {
  var typed = surface.name
  var refusal: Refusal? = none

  task follow_name {
    restart on surface.name

    @typed = surface.name
  }

  task drop_refusal {
    restart on @typed

    @refusal = none
  }

  fn rename() {
    @refusal = none
    studio.put_surface(OwnSurface { ..surface, name: @typed }) catch refused { @refusal = refused }
  }

  <NameField
    aria-label="Name of {surface.name}"
    aria-invalid={if @refusal is not none { "true" }}
    name={surface.name}
    typed={edit @typed}
    on.blur={rename()}
    on.keydown.enter={rename()}
  />
  <Reason refusal={@refusal}/>
}

view NewSurface() {
  var typed = ""
  var chosen_base = Role.page
  var tint = Family.gray
  var fill = Fill.soft
  var refusal: Refusal? = none
  live base = if studio.current.has(@chosen_base) { @chosen_base } else { Role.page }
  live bases = grounds + studio.current.surfaces.map(surface => Role.own_fill(surface.id))

  task drop_refusal {
    restart on @typed, studio.current.surfaces

    @refusal = none
  }

  fn add() {
    surface = OwnSurface { id: new_id(), name: @typed, base: @base, tint: @tint, fill: @fill }
    studio.put_surface(surface) catch refused {
      @refusal = refused
      return
    }

    @typed = ""
  }

  <form aria-label="New surface" on.submit={add()}>
    <label class="name">
      "New surface"
      <NameField
        placeholder="Its name, such as banner"
        aria-invalid={if @refusal is not none { "true" }}
        name=""
        typed={edit @typed}
      />
    </label>
    <label class="base">
      "Sits on" <BaseSelect bases={@bases} base={@base} on.choose={@chosen_base = value}/>
    </label>
    <label>"Tint" <select value={edit @tint}><TintOptions/></select></label>
    <label>"Fill" <select value={edit @fill}><FillOptions/></select></label>
    <button><Icon name={icons.plus}/>"Add surface"</button>
    <Reason refusal={@refusal}/>
  </form>
}

// It's random, so that it's not one that another tab has given, or that a removed surface had.
fn new_id() -> SurfaceId {
  loop {
    id = u32(Random.below(1 << 32))
    if find(studio.current.surfaces, id) is none { return id }
  }
}

view BaseSelect(bases: [Role], base: Role, on.choose: Role, ...select) {
  <select
    value={studio.current.slug(base)}
    on.change={if studio.current.role_for(value) is some(role) { on.choose(role) }}
    ...
  >
    for role in bases key role {
      <option value={studio.current.slug(role)}>
        if grounds.has(role) { {studio.current.title(role)} } else { {studio.current.token(role)} }
      </option>
    }
  </select>
}

view TintOptions() {
  for tint in tints { <option value={tint.name}>{tint.title}</option> }
}

view FillOptions() {
  for fill in Fill.all { <option value={fill.name}>{fill.title}</option> }
}

view Reason(refusal: Refusal?) {
  if refusal is some(refused) {
    <p class="reason danger" role="alert">{refused.reason()}</p>
  }
}
