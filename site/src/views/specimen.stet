// The small pictures and figures that stand for a pairing in a list.
import icons { Icon }
import ../contrast
import ../pairings { Pairing }

pub fn sample_text(pairing: Pairing) -> Text? {
  if pairing.role.kind == :text { "Aa" } else { none }
}

pub view Specimen(pairing: Pairing) {
  <span
    class="specimen"
    aria-hidden="true"
    style.color="{pairing.color.css()}"
    style.background-color="{pairing.background.css()}"
  >
    if sample_text(pairing) is some(text) { "{text}" } else { <Icon name={icons.square}/> }
  </span>
}

pub view Score(pairing: Pairing) {
  <span class="score" class.success={pairing.passes()} class.danger={not pairing.passes()}>
    "{contrast.measured_text(pairing.ratio())} "
    <Icon name={if pairing.passes() { icons.check } else { icons.x }}/>
    <span class="sr-only">
      if pairing.passes() { "passes" } else { "fails" }
    </span>
  </span>
}
