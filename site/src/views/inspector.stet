// The selected role: its color, its pin, and each pairing that it's part of.
import icons { Icon }
import ../design { Mode }
import ../families { Family }
import ../origins
import ../pairings
import ../ramp { shade_number, stops }
import ../roles { Group }
import ../selection
import ../studio
import ./advice { Advice }
import ./color_field { ColorField }
import ./preview { ModeIcon }
import ./specimen { Score, Specimen }

pub view Inspector() {
  <aside id="inspector" tabindex="-1" aria-label="Inspector" class.open={selection.is_active}>
    <header>
      <RoleSelect/>
      <button class="ghost icon close" aria-label="Close" on.click={selection.close()}>
        <Icon name={icons.x}/>
      </button>
    </header>
    <div class="segmented" role="group" aria-label="Theme">
      for mode in Mode.all {
        <button
          class="small"
          aria-pressed={mode == selection.mode}
          on.click={selection.select(mode, selection.role)}
        >
          <ModeIcon mode={mode}/>
          "In {mode.name}"
        </button>
      }
    </div>
    <PinEditor key={(selection.mode, selection.role)}/>
    <Advice/>
    <Neighbors/>
  </aside>
}

view RoleSelect() {
  live roles = studio.current.roles()

  <select
    aria-label="Role"
    value={studio.current.slug(selection.role)}
    on.change={
      if studio.current.role_for(value) is some(role) { selection.select(selection.mode, role) }
    }
  >
    for group in Group.all if @roles.any(role => role.group == group) {
      <optgroup label={group.title}>
        for role in @roles if role.group == group key role {
          <option value={studio.current.slug(role)}>{studio.current.title(role)}</option>
        }
      </optgroup>
    }
  </select>
}

view PinEditor() {
  live color = selection.theme.color(selection.role)
  live is_pinned = selection.theme.is_pinned(selection.role)

  <div class="editor">
    <ColorField
      label="Role color"
      color={@color}
      on.pick={studio.set_pin(selection.mode, selection.role, value)}
      on.finish={studio.end_step()}
      on.cancel={studio.cancel_step()}
    />
    // These aren't one toggle, since leaving the field pins the role just before the click lands.
    <div class="segmented" role="group" aria-label="Pinning">
      <button class="small" aria-pressed={not @is_pinned} on.click={selection.pin(none)}>
        "Auto"
      </button>
      <button class="small" aria-pressed={@is_pinned} on.click={selection.pin(@color)}>
        <Icon name={icons.pin}/>"Pin"
      </button>
    </div>
  </div>
  <div class="shades"><Shades family={:brand}/><Shades family={:gray}/></div>
  <p class="origin muted">{origins.explanation(selection.theme, selection.role)}</p>
}

view Shades(family: Family) {
  for level in stops {
    label = "Pin to {family.name} {shade_number(level)}"
    color = studio.ramps.get(family).shades[level]
    <button
      class="plain"
      aria-label={label}
      data-tip={label}
      style.background-color="{color.css()}"
      on.click={selection.pin(color)}
    ></button>
  }
}

view Neighbors() {
  live is_surface = selection.role.kind == :surface

  if selection.role.kind == :divider {
    <p class="muted">"This only separates things, so it isn't checked."</p>
    return
  }

  <section>
    <h3>
      if @is_surface { "What sits on it" } else { "What it sits on" }
    </h3>
    for pairing in pairings.all(selection.theme)
        if pairing.involves(selection.role)
        key (pairing.role, pairing.surface) {
      other = if @is_surface { pairing.role } else { pairing.surface }
      <button class="plain neighbor" on.click={selection.select(selection.mode, other)}>
        <Specimen pairing={pairing}/>
        <span class="name">" {studio.current.title(other)} "</span>
        <Score pairing={pairing}/>
      </button>
    }
  </section>
}
