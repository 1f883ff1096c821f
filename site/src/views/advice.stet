// Says why the selected role is part of a failure, and offers a way out.
import ../pairings
import ../repairs
import ../rgb { Rgb }
import ../selection
import ../studio

pub view Advice() {
  live cost = repairs.cost_of(selection.theme, selection.role)
  live is_failing =
    pairings.failures(selection.theme).any(failure => failure.involves(selection.role))

  if @cost > 0 {
    <div class="advice">
      <p>
        "This pin makes {@cost.with_noun("pairing", "pairings")} fail. It stays unless you change it."
      </p>
      <Offer/>
    </div>
  } else if @is_failing {
    <div class="advice"><Blame/></div>
  }
}

type Search = under_way | found(Rgb) | failed

view Offer() {
  var search = Search.under_way

  // The search tries many themes, so it waits until a picker or a slider has come to rest.
  task look {
    restart on studio.current, selection.mode, selection.role

    @search = :under_way
    await sleep(200ms)
    better = repairs.better_pin(selection.theme, selection.role)
    @search = if better is some(color) { :found(color) } else { :failed }
  }

  match @search {
    :under_way => <button class="small" disabled={true}>"Looking for a shade…"</button>
    :found(color) => <button class="small" on.click={selection.pin(color)}>
      <i class="chip-of-color" style.background-color="{color.css()}"></i>
      "Use {color.hex()} instead"
    </button>
    :failed => <p>"No shade of this color does as well as Auto."</p>
  }
}

view Blame() {
  if repairs.costliest_pin(selection.theme, selection.role) is some(role) {
    <p>
      "A pin is in the way. Changing the one on “{studio.current.title(role)}” would help most."
    </p>
    <button class="small" on.click={selection.select(selection.mode, role)}>
      "Go to that pin"
    </button>
  } else {
    <p>"Several pins are in the way, and freeing just one of them won't help."</p>
  }
}
