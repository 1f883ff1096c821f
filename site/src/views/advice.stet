// Says why the selected role is part of a failure, and offers a way out. repairs.stet decides what
// there is to say.
import ../repairs
import ../rgb { Rgb }
import ../selection
import ../studio

pub view Advice() {
  // A live value is worked out only if it's read, and is then kept while other roles are selected.
  live freeings = repairs.search_pins(selection.theme)
  live pieces = repairs.advice_for(selection.theme, selection.role, () => @freeings)

  for advice in @pieces key advice.name {
    <div class="advice"><Message advice={advice}/></div>
  }
}

view Message(advice: repairs.Advice) {
  match advice {
    :costly_pin(cost) => {
      <p>
        "This pin makes {cost.with_noun("pairing", "pairings")} fail. It stays unless you change it."
      </p>
      <Offer if_none="No shade of this color does as well as Auto."/>
    }
    :own_pin => {
      <p>
        "This pin is in the way, but Auto would fail other pairings. It stays unless you change it."
      </p>
      <Offer if_none="No shade of this color leaves fewer pairings failing."/>
    }
    :other_pin(role) => {
      <p>
        "A pin is in the way. Changing the one on “{studio.current.title(role)}” would help most."
      </p>
      <button class="small" on.click={selection.select(selection.mode, role)}>
        "Go to that pin"
      </button>
    }
    :several_pins => <p>"Several pins are in the way, and freeing just one of them won't help."</p>
  }
}

type Search = under_way | found(Rgb) | failed

view Offer(if_none: Str) {
  var search = Search.under_way

  // The search tries many themes, so it waits until a picker or a slider has come to rest.
  task look {
    restart on studio.current, selection.mode, selection.role

    @search = :under_way
    await sleep(200ms)
    better = repairs.better_pin(selection.theme, selection.role)
    @search = if better is some(color) { :found(color) } else { :failed }
  }

  match @search {
    :under_way => <button class="small" disabled={true}>"Looking for a shade…"</button>
    :found(color) => <button class="small" on.click={selection.pin(color)}>
      <i class="chip-of-color" style.background-color="{color.css()}"></i>
      "Use {color.hex()} instead"
    </button>
    :failed => <p>{if_none}</p>
  }
}
