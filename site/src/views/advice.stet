// Says why the selected role is part of a failure, and offers a way out.
import ../pairings
import ../repairs { Suspects }
import ../rgb { Rgb }
import ../roles { Role }
import ../selection
import ../studio
import ../theme { Theme }

pub view Advice() {
  live cost = repairs.cost_of(selection.theme, selection.role)
  live is_involved = is_failing(selection.theme, selection.role)
    or repairs.is_in_the_way(selection.theme, selection.role)

  if @cost > 0 {
    <div class="advice">
      <p>
        "This pin makes {@cost.with_noun("pairing", "pairings")} fail. It stays unless you change it."
      </p>
      <Offer if_none="No shade of this color does as well as Auto."/>
    </div>
  } else if @is_involved {
    <Blame/>
  }
}

type Search = under_way | found(Rgb) | failed

view Offer(if_none: Str) {
  var search = Search.under_way

  // The search tries many themes, so it waits until a picker or a slider has come to rest.
  task look {
    restart on studio.current, selection.mode, selection.role

    @search = :under_way
    await sleep(200ms)
    better = repairs.better_pin(selection.theme, selection.role)
    @search = if better is some(color) { :found(color) } else { :failed }
  }

  match @search {
    :under_way => <button class="small" disabled={true}>"Looking for a shade…"</button>
    :found(color) => <button class="small" on.click={selection.pin(color)}>
      <i class="chip-of-color" style.background-color="{color.css()}"></i>
      "Use {color.hex()} instead"
    </button>
    :failed => <p>{if_none}</p>
  }
}

view Blame() {
  live suspects = Suspects(selection.theme)
  live lead = @suspects.lead_for(selection.role)
  live is_blamed = @suspects.is_blamed(selection.role)

  if @lead is some(role) and role != selection.role {
    <div class="advice">
      <p>
        "A pin is in the way. Changing the one on “{studio.current.title(role)}” would help most."
      </p>
      <button class="small" on.click={selection.select(selection.mode, role)}>
        "Go to that pin"
      </button>
    </div>
  }

  if @is_blamed {
    <div class="advice">
      <p>
        "This pin is in the way, but Auto would fail other pairings. It stays unless you change it."
      </p>
      <Offer if_none="No shade of this color leaves fewer pairings failing."/>
    </div>
  } else if @lead is none and is_failing(selection.theme, selection.role) {
    <div class="advice">
      <p>"Several pins are in the way, and freeing just one of them won't help."</p>
    </div>
  }
}

fn is_failing(theme: Theme, role: Role) -> Bool {
  pairings.failures(theme).any(failure => failure.involves(role))
}
