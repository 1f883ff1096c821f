// The sample application in one theme, with a count of the pairings that pass.
import icons { Icon }
import ../design { Mode }
import ../pairings
import ../selection
import ../theme { Theme }
import ./sample { Sample }

pub view Preview(theme: Theme) {
  live total = pairings.all(theme).size
  live failures = pairings.failures(theme)

  <section class="preview" data-mode={theme.mode.name} aria-label="{theme.mode.title} theme">
    <header>
      <h2><ModeIcon mode={theme.mode}/>{theme.mode.title}</h2>
      if @failures.first() is some(first) {
        <button class="plain verdict failing" on.click={selection.open(theme.mode, first.role)}>
          <Icon name={icons.x}/>"{@failures.size} of {@total} pairings failing"
        </button>
      } else {
        <p class="verdict success"><Icon name={icons.check}/>"All {@total} pairings pass"</p>
      }
    </header>
    <div class="window"><Sample theme={theme}/></div>
  </section>
}

pub view ModeIcon(mode: Mode) {
  <Icon name={if mode == :light { icons.sun } else { icons.moon }}/>
}
