// Designs and themes that several files of tests use.
import random
import ./design { Design, Mode, Target }
import ./families { Family }
import ./rgb { Rgb }
import ./roles { Role, SurfaceId, sits_on, standard_roles }
import ./surfaces { Fill, OwnSurface, grounds }
import ./theme { Theme }

pub const banner = OwnSurface { id: 1, name: "banner", base: :page, tint: :brand, fill: :soft }
pub const tooltip = OwnSurface { id: 2, name: "tooltip", base: :card, tint: :gray, fill: :solid }

// The end of a link, and some work that it could replace.
pub const shared_link = "light.link=0969da&light.text=333333&warmth=20&target=450&brand=5b4bd6"
pub const other_work = having([], [(:sidebar, 0x172b4d)])

pub fn having(surfaces: [OwnSurface], pins: [(Role, u32)] = [], mode: Mode = :light) -> Design {
  var design = Design { surfaces }
  for (role, code) in pins { design.set_pin(mode, role, Rgb(code)) }
  design
}

pub fn pinned_theme(pins: [(Role, u32)], mode: Mode = :light, target: Target = 450) -> Theme {
  Theme(Design { ..having([], pins, mode: mode), target }, mode)
}

// Twelve solid red surfaces with the longest names, each on the one before.
pub fn tower(ground: Role = :page) -> Design {
  having(List.filled_by(12, at => OwnSurface {
    id: u32(at),
    name: "{"w".repeat(23)}{Char(u8(97 + at))}",
    base: if at == 0 { ground } else { :own_fill(u32(at - 1)) },
    tint: :red,
    fill: :solid,
  }))
}

pub fn any_color(edit rng: random.Rng) -> Rgb { Rgb(u32(rng.below(0x1000000))) }

pub fn any_surface(edit rng: random.Rng, id: SurfaceId, others: [OwnSurface]) -> OwnSurface {
  bases = grounds + others.map(other => Role.own_fill(other.id))
  OwnSurface {
    id,
    name: "own-{id}",
    base: bases[rng.below(bases.size)],
    tint: Family.all[rng.below(5)],
    fill: Fill.all[rng.below(2)],
  }
}

// A generated Design hardly ever has a surface, and this has up to twelve. They may sit on later
// ones, and up to a third of its roles are pinned.
pub fn any_design(seed: u64) -> Design {
  var rng = random.new(seed)
  var surfaces = List<OwnSurface>()
  for id in 0..=rng.below(12) { surfaces.push(any_surface(edit rng, u32(id), surfaces)) }
  rng.shuffle(edit surfaces)

  var design = Design {
    brand: any_color(edit rng),
    target: [300, 450, 700, 1500, 2100][rng.below(5)],
    surfaces,
  }

  share = rng.below(4)
  for mode in Mode.all {
    for role in design.roles() {
      if rng.below(9) < share { design.set_pin(mode, role, any_color(edit rng)) }
    }
  }

  design
}

// A third of the standard roles are pinned, so that pins often meet.
pub fn with_scattered_pins(seed: u64) -> Design {
  var rng = random.new(seed)
  var design = Design { target: [300, 450, 700][rng.below(3)] }
  for mode in Mode.all {
    for role in standard_roles {
      if rng.below(3) == 0 { design.set_pin(mode, role, any_color(edit rng)) }
    }
  }

  design
}

// Pins are drawn around a few surfaces, since it's those that share one that get in each other's
// way.
pub fn with_clustered_pins(seed: u64) -> Design {
  var rng = random.new(seed)
  var design = Design { ..any_design(seed), pins: Map(), target: [300, 450, 700][rng.below(3)] }
  bases = design.roles().flat_map(role => sits_on(role))
  for _ in 0..=rng.below(3) {
    surface = bases[rng.below(bases.size)]
    design.set_pin(:light, surface, any_color(edit rng))
    fitted = Theme(design, :light)
    for role in design.roles().filter(role => sits_on(role).has(surface)) {
      choices: List<Rgb?> = [
        none,
        none,
        fitted.color(role),
        fitted.color(role),
        any_color(edit rng),
      ]
      design.set_pin(:light, role, choices[rng.below(choices.size)])
    }
  }

  design
}
