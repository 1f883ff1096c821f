// Makes one tab's changes on a design that another tab has saved meanwhile.
import ./design { Design, Mode }
import ./roles { Role, SurfaceId, own_roles }
import ./surfaces { OwnSurface, OwnSurfaces, beneath, find, has_role }

// This tab last saw `saved` in storage. Changes that it couldn't save led from that to `unsaved`,
// and its latest ones from there to `current`.
pub fn merge(newest: Design, saved: Design, unsaved: Design, current: Design) -> Design {
  claim every place: (Mode, Role) {
    mine = current.pins.get(place)
    is_saved = saved.pins.get(place) == unsaved.pins.get(place) == mine
    if result.has(place.1) {
      result.pins.get(place) == if is_saved { newest.pins.get(place) } else { mine }
    }
  }

  var merged = copy newest
  merged.set_surfaces(
    merge_surfaces(newest.surfaces, [saved.surfaces, unsaved.surfaces], current.surfaces)
  )
  merged.apply_changes(saved, unsaved)
  merged.apply_changes(unsaved, current)
  merged
}

fn merge_surfaces(theirs: OwnSurfaces, earlier: [OwnSurfaces], mine: OwnSurfaces) -> OwnSurfaces {
  if theirs == earlier[0] { return mine }

  var merged: OwnSurfaces = theirs
  for surface in theirs {
    was_here = earlier.any(version => find(version, surface.id) is not none)
    if was_here and find(mine, surface.id) is none { merged = surfaces.without(merged, surface.id) }
  }

  // The changes are tried together first, since two that swap names can't be made one at a time.
  // A second round finds the bases that the first added.
  wanted = mine.filter_map(surface => combine(surface, find(merged, surface.id), earlier, mine))
  var together: List<OwnSurface> = merged
  for surface in wanted + wanted { together = with_placed(together, surface, mine) }
  if OwnSurfaces.of(together) is some(whole) { return whole }

  // One change may make way for another, so there's a round for each.
  for _ in wanted {
    for surface in wanted { merged = with_what_fits(merged, surface, mine) }
  }

  merged
}

// A surface with the settings that this tab changed, and the other tab's for the rest. It's none if
// the other tab removed it.
fn combine(
  surface: OwnSurface,
  other: OwnSurface?,
  earlier: [OwnSurfaces],
  mine: OwnSurfaces,
) -> OwnSurface? {
  versions = earlier.filter_map(version => seen_among(version, surface.id, mine))
  theirs = other else return if versions.size < earlier.size { surface } else { none }
  if versions.is_empty() { return surface }

  OwnSurface {
    id: surface.id,
    name: if versions.all(was => was.name == surface.name) { theirs.name } else { surface.name },
    base: if versions.all(was => was.base == surface.base) { theirs.base } else { surface.base },
    tint: if versions.all(was => was.tint == surface.tint) { theirs.tint } else { surface.tint },
    fill: if versions.all(was => was.fill == surface.fill) { theirs.fill } else { surface.fill },
  }
}

// A surface as it would be if those beneath it that aren't among `kept` were removed. So one that
// only dropped when its base was removed doesn't count as having been changed.
fn seen_among(version: [OwnSurface], id: SurfaceId, kept: [OwnSurface]) -> OwnSurface? {
  surface = try find(version, id)
  OwnSurface { ..surface, base: try beneath(version, id).first_where(base => has_role(kept, base)) }
}

// Puts one of this tab's surfaces in the list. One that Undo brought back goes where it was.
fn with_placed(list: [OwnSurface], wanted: OwnSurface, mine: [OwnSurface]) -> List<OwnSurface> {
  var surface = copy wanted
  if not has_role(list, surface.base) and seen_among(mine, surface.id, list) is some(lowered) {
    surface.base = lowered.base
  }

  if find(list, surface.id) is not none { return surfaces.with_surface(list, surface) }
  later = mine[mine.find_where(other => other.id == surface.id) else panic("it isn't this tab's")..]
  at = list.find_where(other => find(later, other.id) is not none) else list.size
  list[..at] + [surface] + list[at..]
}

// Leaves out a new name or base that would be refused, or the whole surface if it's new.
fn with_what_fits(list: OwnSurfaces, wanted: OwnSurface, mine: [OwnSurface]) -> OwnSurfaces {
  present = find(list, wanted.id) else wanted
  for name in [wanted.name, present.name] {
    for base in [wanted.base, present.base] {
      changed = with_placed(list, OwnSurface { ..wanted, name, base }, mine)
      if OwnSurfaces.of(changed) is some(accepted) { return accepted }
    }
  }

  list
}

// Says which surfaces lost a change that either tab made to `saved`, if any did.
pub fn notice(newest: Design, saved: Design, current: Design, merged: Design) -> Text? {
  var losses = List<Text>()
  for changed in [current, newest] {
    for surface in changed.surfaces {
      if not is_change_lost(surface.id, saved, changed, merged) { continue }
      is_kept = merged.has(:own_fill(surface.id))
      name = if is_kept { merged.surface(surface.id).name } else { surface.name }
      is_new = not is_kept and not saved.has(:own_fill(surface.id))
      loss = if is_new { "the new surface “{name}”" } else { "a change to “{name}”" }
      if not losses.has(loss) { losses.push(loss) }
    }
  }

  if losses.is_empty() { return none }
  "Your changes clashed with another tab's, so this was dropped: {losses.join(", ")}."
}

fn is_change_lost(id: SurfaceId, before: Design, after: Design, merged: Design) -> Bool {
  (was, made) = (seen_among(before.surfaces, id, after.surfaces), after.surface(id))
  if find(merged.surfaces, id) is some(kept) {
    is_lost = (made.name != was?.name and made.name != kept.name)
      or (made.tint != was?.tint and made.tint != kept.tint)
      or (made.fill != was?.fill and made.fill != kept.fill)
      or (made.base != was?.base
        and seen_among(after.surfaces, id, merged.surfaces)?.base != kept.base)
    if is_lost { return true }
  } else if was != made {
    return true
  }

  Mode.all.any(mode => own_roles(id).any(role => {
    pin = after.pinned(mode, role)
    pin != before.pinned(mode, role) and pin != merged.pinned(mode, role)
  }))
}
