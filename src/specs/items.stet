// What it means for a merge to lose nobody's work. Only claims use these.
part of items

// Both designers changed a value, and not in the same way.
pub spec fn clashes<T: Equal + Copy>(from: T, to: T, current: T) -> Bool {
  to != from and current != from and current != to
}

// `merged` has each designer's change to a value, and no change that neither of them made.
pub spec fn keeps_both<T: Equal + Copy>(from: T, to: T, current: T, merged: T) -> Bool {
  (to == from or merged == to)
    and (current == from or merged == current)
    and (merged == to or merged == current)
}

// A change can't be merged with the item as it is now. Adding or removing an item changes all of
// it.
pub spec fn Delta.conflicts<T: Equal + Copy>(
  self,
  current: T?,
  fields_clash: fn(T, T, T) -> Bool,
) -> Bool {
  if (@from, @to, current) is (some(from), some(to), some(now)) {
    fields_clash(from, to, now)
  } else {
    clashes(@from, @to, current)
  }
}

// This takes the item from `current` to a version that has both `wanted` and the others' work.
pub spec fn Delta.is_merge_of<T: Equal + Copy>(
  self,
  wanted: Delta<T>,
  current: T?,
  fields_kept: fn(T, T, T, T) -> Bool,
) -> Bool {
  is_kept = if (wanted.from, wanted.to, current) is (some(from), some(to), some(now)) {
    @to is some(merged) and fields_kept(from, to, now, merged)
  } else {
    keeps_both(wanted.from, wanted.to, current, @to)
  }

  @name == wanted.name and @from == current and is_kept
}

pub spec fn buildings_clash(from: Building, to: Building, current: Building) -> Bool {
  clashes(from.footprint, to.footprint, current.footprint)
    or clashes(from.height, to.height, current.height)
}

pub spec fn building_keeps_both(
  from: Building,
  to: Building,
  current: Building,
  merged: Building,
) -> Bool {
  Building { footprint, height } = merged  // A new field won't compile until it's listed here.
  keeps_both(from.footprint, to.footprint, current.footprint, footprint)
    and keeps_both(from.height, to.height, current.height, height)
}

pub spec fn towers_clash(from: Tower, to: Tower, current: Tower) -> Bool {
  clashes(from.position, to.position, current.position)
    or clashes(from.eye_height, to.eye_height, current.eye_height)
}

pub spec fn tower_keeps_both(from: Tower, to: Tower, current: Tower, merged: Tower) -> Bool {
  Tower { position, eye_height } = merged
  keeps_both(from.position, to.position, current.position, position)
    and keeps_both(from.eye_height, to.eye_height, current.eye_height, eye_height)
}

pub spec fn points_clash(from: Point, to: Point, current: Point) -> Bool {
  clashes(from.surface, to.surface, current.surface)
    or clashes(from.position, to.position, current.position)
    or clashes(from.height, to.height, current.height)
    or clashes(from.tower, to.tower, current.tower)
    or clashes(from.required, to.required, current.required)
}

pub spec fn point_keeps_both(from: Point, to: Point, current: Point, merged: Point) -> Bool {
  Point { surface, position, height, tower, required } = merged
  keeps_both(from.surface, to.surface, current.surface, surface)
    and keeps_both(from.position, to.position, current.position, position)
    and keeps_both(from.height, to.height, current.height, height)
    and keeps_both(from.tower, to.tower, current.tower, tower)
    and keeps_both(from.required, to.required, current.required, required)
}

pub spec fn stretches_clash(from: Stretch, to: Stretch, current: Stretch) -> Bool {
  clashes(from.surface, to.surface, current.surface)
    or clashes(from.line, to.line, current.line)
    or clashes(from.tower, to.tower, current.tower)
    or clashes(from.required, to.required, current.required)
}

pub spec fn stretch_keeps_both(
  from: Stretch,
  to: Stretch,
  current: Stretch,
  merged: Stretch,
) -> Bool {
  Stretch { surface, line, tower, required } = merged
  keeps_both(from.surface, to.surface, current.surface, surface)
    and keeps_both(from.line, to.line, current.line, line)
    and keeps_both(from.tower, to.tower, current.tower, tower)
    and keeps_both(from.required, to.required, current.required, required)
}
