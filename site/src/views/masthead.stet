// The page's name, and the commands that act on the whole design.
import icons { Icon }
import ../design { Design }
import ../sharing
import ../studio
import ./export_dialog { ExportDialog }

pub view Masthead() {
  var is_exporting = false
  live pin_count = studio.current.pins.size

  <header>
    <Logo/>
    <hgroup>
      <h1>"Light and Dark"</h1>
      <p class="muted">
        "Three choices make two readable themes. Click any part of one to pin its color."
      </p>
    </hgroup>
    <div class="commands">
      <button
        class="ghost"
        disabled={@pin_count == 0}
        on.click={studio.replace_design(Design { ..studio.current, pins: Map() })}
      >
        <Icon name={icons.pin_off}/>
        <span class="label">"Clear pins ({@pin_count})"</span>
      </button>
      <IconButton
        label="Start over"
        icon={icons.eraser}
        disabled={studio.current == Design {}}
        on.click={studio.replace_design(Design {})}
      />
      <IconButton
        label="Undo"
        icon={icons.undo_2}
        disabled={not studio.can_undo}
        on.click={studio.undo_step()}
      />
      <IconButton
        label="Redo"
        icon={icons.redo_2}
        disabled={not studio.can_redo}
        on.click={studio.redo_step()}
      />
      <button on.click={sharing.copy_link()}><Icon name={icons.link}/>"Copy link"</button>
      <button class="primary" on.click={@is_exporting = true}>
        <Icon name={icons.download}/>"Export"
      </button>
    </div>
  </header>
  if @is_exporting { <ExportDialog on.close={@is_exporting = false}/> }
}

view IconButton(label: Str, icon: icons.Drawing, ...button) {
  <button class="ghost icon" aria-label={label} data-tip={label} ...><Icon name={icon}/></button>
}

// Its halves are the two themes' link colors.
view Logo() {
  <div class="logo">
    <i style.background-color="{studio.dark.color(:link).css()}"></i>
    <i style.background-color="{studio.light.color(:link).css()}"></i>
  </div>
}
