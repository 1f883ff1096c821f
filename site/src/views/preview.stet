// The sample application in one theme, with a count of the pairings that pass.
import icons { Icon }
import ../design { Mode }
import ../pairings
import ../theme { Theme }
import ./sample { Sample }

pub view Preview(theme: Theme) {
  live total = pairings.all(theme).size
  live failing = pairings.failures(theme).size

  <section class="preview" data-mode={theme.mode.name} aria-label="{theme.mode.title} theme">
    <header>
      <h2><ModeIcon mode={theme.mode}/>{theme.mode.title}</h2>
      if @failing == 0 {
        <p class="verdict success"><Icon name={icons.check}/>"All {@total} pairings pass"</p>
      } else {
        <p class="verdict danger">
          <Icon name={icons.x}/>"{@failing} of {@total} pairings failing"
        </p>
      }
    </header>
    <div class="window"><Sample theme={theme}/></div>
  </section>
}

pub view ModeIcon(mode: Mode) {
  <Icon name={if mode == :light { icons.sun } else { icons.moon }}/>
}
