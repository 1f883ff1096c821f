// The only views that put a theme's colors on the sample application. Each one that draws a text or
// a mark also measures it, and flags it if it fails. A click on a part is only a shortcut, since
// the keyboard reaches every role through the inspector and the table of colors.
import icons { Icon }
import ../contrast
import ../pairings { Pairing, measure }
import ../roles { Role }
import ../selection
import ../theme { Theme }

pub view Surface(theme: Theme, fill: Role, children: view(), ...div) {
  <div
    class="part"
    role="presentation"
    data-surface={theme.design.slug(fill)}
    style.background-color="{theme.color(fill).css()}"
    class.selected={selection.is_selected(theme.mode, fill)}
    on.click={selection.select_clicked(event, theme.mode, fill)}
    ...
  >
    children()
  </div>
}

// `over` has to be the nearest `Surface` round it, which preview.tests checks.
pub view Words(theme: Theme, ink: Role, over: Role, children: view(), ...span) {
  live pairing = measure(theme, ink, over)

  <span
    class="part words"
    role="presentation"
    class.failing={not @pairing.passes()}
    data-ink={theme.design.slug(ink)}
    data-over={theme.design.slug(over)}
    style.color="{@pairing.color.css()}"
    class.selected={selection.is_selected(theme.mode, ink)}
    on.click={selection.select_clicked(event, theme.mode, ink)}
    ...
  >
    children()
    <Flag theme={theme} pairing={@pairing}/>
  </span>
}

// A line round a control or a card. With `inside`, it has to show against that surface too.
pub view Edge(theme: Theme, ink: Role, over: Role, inside: Role? = none, children: view(), ...div) {
  live weakest = {
    (outer, inner) = (measure(theme, ink, over), measure(theme, ink, inside else over))
    if inner.ratio() < outer.ratio() { inner } else { outer }
  }

  <div
    class="part edge"
    role="presentation"
    data-ink={theme.design.slug(ink)}
    data-over={theme.design.slug(over)}
    data-inside={inside.map(surface => theme.design.slug(surface))}
    style.color="{@weakest.color.css()}"
    class.selected={selection.is_selected(theme.mode, ink)}
    on.click={selection.select_clicked(event, theme.mode, ink)}
    ...
  >
    children()
    if ink.is_checked() { <Flag theme={theme} pairing={@weakest}/> }
  </div>
}

pub view Bars(theme: Theme, over: Role, percents: [Int]) {
  live pairing = measure(theme, :chart, over)

  <div
    class="part bars"
    role="presentation"
    data-ink="chart"
    data-over={theme.design.slug(over)}
    style.color="{@pairing.color.css()}"
    class.selected={selection.is_selected(theme.mode, :chart)}
    on.click={selection.select_clicked(event, theme.mode, :chart)}
  >
    for day, percent in percents key day { <i style.height="{percent}%"></i> }
    <Flag theme={theme} pairing={@pairing}/>
  </div>
}

view Flag(theme: Theme, pairing: Pairing) {
  if pairing.passes() { return }

  ratio = contrast.measured_text(pairing.ratio())
  needed = contrast.target_text(pairing.needed)
  label = "{pairing.title(theme.design)} fails: it has {ratio} and needs {needed}"

  <span class="flag" role="img" aria-label={label} data-tip={label}>
    <Icon name={icons.x}/>{ratio}
  </span>
}
