// Works out a theme from a design, one role at a time, from the page upward.
import ./contrast
import ./design { Design, Mode }
import ./families { Ramps }
import ./fitting { fit }
import ./ramp { Ramp, level_of }
import ./recipes
import ./rgb { Rgb, black, white }
import ./roles { Role, sits_on }
import ./swatch { Swatch, Wish }

pub type Theme { pub readonly design: Design, pub readonly mode: Mode, swatches: List<Swatch> }
  where swatches.size == Role.all.size
  claim every role: Role {
    keeps_rules(@design, @mode, role, @swatches[Int(role)], @swatches)
  }

// A pinned role has exactly its pin's color. Any other text or mark is readable wherever it sits,
// unless no shade of its ramp would be.
spec fn keeps_rules(
  design: Design,
  mode: Mode,
  role: Role,
  swatch: Swatch,
  settled: [Swatch],
) -> Bool {
  if design.pinned(mode, role) is some(pin) { return swatch.color == pin }
  not role.is_checked()
    or is_readable(design, role, swatch.color, settled)
    or every shade in swatch.wish.ramp.shades { not is_readable(design, role, shade, settled) }
}

spec fn is_readable(design: Design, role: Role, color: Rgb, settled: [Swatch]) -> Bool {
  every below in sits_on(role) {
    Int(below) < settled.size
      and contrast.ratio(color, settled[Int(below)].color) >= design.needed_by(role)
  }
}

pub fn Theme.new(design: Design, mode: Mode) -> Theme {
  claim identical(result.design, design) and result.mode == mode

  ramps = Ramps(design.brand, design.warmth)
  var swatches = List<Swatch>()
  for at, role in Role.all {
    invariant swatches.size == at
    invariant every done: Role {
      if Int(done) < at {
        keeps_rules(design, mode, done, swatches[Int(done)], swatches)
      }
    }

    swatches.push(settle(design, mode, role, ramps, swatches))
  }

  Theme { design, mode, swatches }
}

pub fn Theme.swatch(self, role: Role) -> read Swatch { @swatches[Int(role)] }

pub fn Theme.color(self, role: Role) -> Rgb { @swatches[Int(role)].color }

pub fn Theme.is_pinned(self, role: Role) -> Bool { @design.pinned(@mode, role) is not none }

fn settle(design: Design, mode: Mode, role: Role, ramps: Ramps, settled: [Swatch]) -> Swatch {
  require settled.size == Int(role)
  claim keeps_rules(design, mode, role, result, settled)

  ground = if sits_on(role).first() is some(home) { settled[Int(home)].wish.tone } else { mode }
  if design.pinned(mode, role) is some(pin) { return pinned_swatch(role, pin, ground) }

  wish = recipes.wish_for(role, ground, design.brand, ramps, settled)
  level = fit(wish.ramp, wish.level, neighbors(role, wish.tone, settled), design.needed_by(role))
  Swatch { color: wish.ramp.shades[level], level, wish }
}

fn pinned_swatch(role: Role, color: Rgb, ground: Mode) -> Swatch {
  claim result.color == color

  level = level_of(color)
  tone = if role.kind == :surface { tone_of(color) } else { ground }
  Swatch {
    color,
    level,
    wish: Wish { source: :pin(role), ramp: Frozen.of(Ramp.through(color)), level, tone },
  }
}

// The colors that a role has to stand out from. A surface is settled before its text, so it only
// has to leave room for the strongest text that could go on it.
fn neighbors(role: Role, tone: Mode, settled: [Swatch]) -> List<Rgb> {
  match role.kind {
    :surface => [strongest_ink(tone)]
    :text | :mark => sits_on(role).map(below => settled[Int(below)].color)
    :divider => []
  }
}

fn strongest_ink(tone: Mode) -> Rgb {
  if tone == :light { black } else { white }
}

fn tone_of(surface: Rgb) -> Mode {
  if contrast.ratio(black, surface) >= contrast.ratio(white, surface) { :light } else { :dark }
}
