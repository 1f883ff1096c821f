import random
import ./families { Family }
import ./fixtures { any_design, any_surface, banner, having, tooltip, tower }
import ./rgb { Rgb }
import ./surfaces { Fill, grounds }

const footer = OwnSurface { id: 3, name: "footer", base: :page, tint: :gray, fill: :solid }

// The merged design, and what the page says was dropped.
fn outcome(saved: Design, theirs: Design, mine: Design) -> (Design, Text) {
  merged = merge(theirs, saved, saved, mine)
  said = notice(theirs, saved, mine, merged) else ""
  (merged, said.cut_text("dropped: ").1 else "")
}

fn renamed(surface: OwnSurface, name: Str) -> OwnSurface { OwnSurface { ..surface, name } }

fn on(surface: OwnSurface, base: Role) -> OwnSurface { OwnSurface { ..surface, base } }

test "a pin follows its surface through another tab's renaming" {
  promo = renamed(banner, "promo")
  expect outcome(having([banner]), having([promo]), having([banner], [(:own_fill(1), 0x0064e1)]))
    == (having([promo], [(:own_fill(1), 0x0064e1)]), "")
}

test "a pin on a removed surface is dropped, and doesn't pass to a new one of that name" {
  (pinned, replaced) =
    (having([banner], [(:own_fill(1), 0x0064e1)]), having([renamed(footer, "banner")]))
  (theirs, mine) = each((pinned, replaced), (replaced, pinned))
  expect outcome(having([banner]), theirs, mine) == (replaced, "a change to “banner”.")
}

test "a name that's taken, a loop and a thirteenth surface are dropped, and nothing else is" {
  red_footer = OwnSurface { ..footer, tint: :red }
  expect outcome(
    having([footer]),
    having([footer, banner]),
    having([red_footer, renamed(tooltip, "banner")]),
  ) == (having([red_footer, banner]), "the new surface “banner”.")
  expect outcome(
    having([footer]),
    having([footer, banner]),
    having([renamed(red_footer, "banner")]),
  ) == (having([red_footer, banner]), "a change to “footer”.")

  raised = on(banner, :own_fill(3))
  expect outcome(
    having([banner, footer]),
    having([raised, footer]),
    having([banner, on(red_footer, :own_fill(1))]),
  ) == (having([raised, red_footer]), "a change to “footer”.")

  eleven = tower().surfaces[..11]
  expect outcome(having(eleven), tower(), having(eleven + [OwnSurface { ..footer, id: 99 }]))
    == (tower(), "the new surface “footer”.")
}

test "the later save wins a setting that both changed, and says so, but two settings both stand" {
  (saved, red) = (having([banner]), having([OwnSurface { ..banner, tint: :red }]))
  green = having([OwnSurface { ..banner, tint: :green }])
  expect outcome(saved, red, green) == (green, "a change to “banner”.")
  expect outcome(saved, red, red) == (red, "")
  expect outcome(saved, red, having([renamed(banner, "promo")]))
    == (having([OwnSurface { ..banner, name: "promo", tint: :red }]), "")
}

test "removing a surface doesn't undo the other tab's move of what sat on it" {
  saved = having([banner, on(tooltip, :own_fill(1))])
  (removed, moved) = (having([on(tooltip, :page)]), having([banner, on(tooltip, :sidebar)]))
  (theirs, mine) = each((removed, moved), (moved, removed))
  expect outcome(saved, theirs, mine) == (having([on(tooltip, :sidebar)]), "")
}

test "two unsaved surfaces can swap names" {
  swapped = [renamed(banner, "tooltip"), renamed(tooltip, "banner")]
  expect outcome(having([banner, tooltip]), having([banner, tooltip, footer]), having(swapped))
    == (having(swapped[..] + [footer]), "")
}

test "a surface that Undo brings back has its place, its pins and what sat on it" {
  restored = [banner, on(tooltip, :own_fill(1))]
  lowered = on(tooltip, :page)
  expect outcome(
    having([lowered]),
    having([lowered, footer]),
    having(restored, [(:own_text(1), 0)]),
  ) == (having(restored[..] + [footer], [(:own_text(1), 0)]), "")
}

test "an unsaved surface whose name was taken is kept if the next change renames it" {
  (saved, unsaved) = (Design {}, having([renamed(footer, "banner")]))
  expect merge(having([banner]), saved, unsaved, having([footer])) == having([banner, footer])
}

test "where just one tab changed anything, its design is the result" (first: u64, second: u64) {
  (before, after) = (any_design(first), any_design(second))
  expect outcome(before, before, after) == (after, "")
    and outcome(before, after, before) == (after, "")
}

type Change =
  | add(OwnSurface)
  | rename(SurfaceId, Text)
  | move(SurfaceId, Role)
  | tint(SurfaceId, Family)
  | fill(SurfaceId, Fill)
  | pin(SurfaceId, Rgb)
  | remove(SurfaceId)

// There are few names, so that two tabs often want the same one.
fn any_change(edit rng: random.Rng, design: Design, new_id: SurfaceId) -> Change {
  name = ["a", "a-muted", "b"][rng.below(3)]
  drawn = renamed(any_surface(edit rng, new_id, design.surfaces), name)
  id = design.surfaces.get(rng.below(4))?.id else return :add(drawn)
  match rng.below(7) {
    0 => :add(drawn)
    1 => :rename(id, name)
    2 => :move(id, drawn.base)
    3 => :tint(id, drawn.tint)
    4 => :fill(id, drawn.fill)
    5 => :pin(id, Rgb(u32(rng.below(2))))
    else => :remove(id)
  }
}

// Makes a change that was chosen while looking at `seen`. It's none if the change is refused.
fn made_on(design: Design, change: Change, seen: Design) -> Design? {
  var changed = copy design
  var surface = match change {
    :add(added) => added
    :rename(id, name) => renamed(try find(design.surfaces, id), name)
    :move(id, base) => on(try find(design.surfaces, id), base)
    :tint(id, tint) => OwnSurface { ..try find(design.surfaces, id), tint }
    :fill(id, fill) => OwnSurface { ..try find(design.surfaces, id), fill }
    :pin(id, color) => {
      if not design.has(:own_fill(id)) { return none }
      changed.set_pin(:dark, :own_link(id), color)
      return changed
    }
    :remove(id) => {
      if design.has(:own_fill(id)) { changed.remove_surface(id) }
      return changed
    }
  }

  while surface.base is :own_fill(id) and not design.has(surface.base) {
    surface.base = seen.surface(id).base
  }

  changed.put_surface(surface) catch _ { return none }
  changed
}

test "a change is merged as if it had been made on the other tab's design, or is reported" (
  seed: u64,
) {
  var rng = random.new(seed)
  saved = any_design(seed)
  var theirs = copy saved
  for new_id in 20..=20 + rng.below(6) {
    theirs = made_on(theirs, any_change(edit rng, theirs, u32(new_id)), theirs) else theirs
  }

  for _ in 0..20 {
    change = any_change(edit rng, saved, 99)
    mine = made_on(saved, change, saved) else continue
    if mine == saved { continue }
    (merged, dropped) = outcome(saved, theirs, mine)
    if made_on(theirs, change, saved) is some(expected) {
      expect merged == expected
      if change is :add(_) { expect dropped == "" }
    } else {
      expect merged == theirs and dropped != ""
    }
  }
}
