// The page's name, and the commands that act on the whole design.
import icons { Icon }
import ../studio
import ./export_dialog { ExportDialog }

pub view Masthead() {
  var is_exporting = false

  <header>
    <Logo/>
    <hgroup>
      <h1>"Light and Dark"</h1>
      <p class="muted">
        "Three choices make two readable themes. Click any part of one to pin its color."
      </p>
    </hgroup>
    <div class="commands">
      <button class="primary" on.click={@is_exporting = true}>
        <Icon name={icons.download}/>"Export"
      </button>
    </div>
  </header>
  if @is_exporting { <ExportDialog on.close={@is_exporting = false}/> }
}

// Its halves are the two themes' link colors.
view Logo() {
  <div class="logo">
    <i style.background-color="{studio.dark.color(:link).css()}"></i>
    <i style.background-color="{studio.light.color(:link).css()}"></i>
  </div>
}
