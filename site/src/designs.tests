// Designs with surfaces of their own, for tests. A generated Design hardly ever has one.
import random
import ./design { Design, Mode }
import ./families { Family }
import ./rgb { Rgb }
import ./roles { Role, SurfaceId }
import ./surfaces { Fill, OwnSurface, grounds }

pub const banner = OwnSurface { id: 1, name: "banner", base: :page, tint: :brand, fill: :soft }
pub const tooltip = OwnSurface { id: 2, name: "tooltip", base: :card, tint: :gray, fill: :solid }

pub fn having(surfaces: [OwnSurface], pins: [(Role, u32)] = []) -> Design {
  var design = Design { surfaces }
  for (role, code) in pins { design.set_pin(:light, role, Rgb(code)) }
  design
}

// Twelve solid red surfaces with the longest names, each on the one before.
pub fn tower(ground: Role = :page) -> Design {
  having(List.filled_by(12, at => OwnSurface {
    id: u32(at),
    name: "{"w".repeat(23)}{Char(u8(97 + at))}",
    base: if at == 0 { ground } else { :own_fill(u32(at - 1)) },
    tint: :red,
    fill: :solid,
  }))
}

pub fn any_color(edit rng: random.Rng) -> Rgb { Rgb(u32(rng.below(0x1000000))) }

pub fn any_surface(edit rng: random.Rng, id: SurfaceId, others: [OwnSurface]) -> OwnSurface {
  bases = grounds + others.map(other => Role.own_fill(other.id))
  OwnSurface {
    id,
    name: "own-{id}",
    base: bases[rng.below(bases.size)],
    tint: Family.all[rng.below(5)],
    fill: Fill.all[rng.below(2)],
  }
}

// Its surfaces may sit on later ones, and up to a third of its roles are pinned.
pub fn any_design(seed: u64) -> Design {
  var rng = random.new(seed)
  var surfaces = List<OwnSurface>()
  for id in 0..=rng.below(12) { surfaces.push(any_surface(edit rng, u32(id), surfaces)) }
  rng.shuffle(edit surfaces)

  var design = Design {
    brand: any_color(edit rng),
    target: [300, 450, 700, 1500, 2100][rng.below(5)],
    surfaces,
  }

  share = rng.below(4)
  for mode in Mode.all {
    for role in design.roles() {
      if rng.below(9) < share { design.set_pin(mode, role, any_color(edit rng)) }
    }
  }

  design
}
