// The things that designers edit, and how one designer's change is merged with the others' work.
import json { Json }
import ./geometry { Building, Height, Position }
import ./shadows { Line }

part specs/items

const name_bytes = ascii_set_where(c => c is 'a'..='z' | '0'..='9' | '-' | '_')

pub type Name = Text
  where 1 <= it.size <= 64 and it.bytes.all(byte => name_bytes.has(byte)),
    "must be 1 to 64 of a-z, 0-9, - and _"

pub type Surface = Text where 1 <= it.char_count() <= 80

pub data Tower is Json, Ordered { position: Position, eye_height: Height }

// A spot on a runway or a taxiway, which `surface` names, and the tower that watches it.
pub data Point is Json, Ordered {
  surface: Surface,
  position: Position,
  height: Height,
  tower: Name,
  required: Bool,
}

// A centreline or an edge, all of whose spots are watched.
pub data Stretch is Json, Ordered { surface: Surface, line: Line, tower: Name, required: Bool }

// An item as its editor last saw it, and as they want it. None means that it doesn't exist.
pub data Delta<T> { name: Name, from: T? = none, to: T? = none }
pub Delta<T: Json> is Json

pub type Change =
  | building(Delta<Building>)
  | tower(Delta<Tower>)
  | point(Delta<Point>)
  | stretch(Delta<Stretch>)

pub Change is Json { tag = :member("kind") }

pub fn Change.is_empty(self) -> Bool {
  match self {
    :building(delta) => delta.from == delta.to
    :tower(delta) => delta.from == delta.to
    :point(delta) => delta.from == delta.to
    :stretch(delta) => delta.from == delta.to
  }
}

pub type Kind = building | tower | point | stretch

// Items of different kinds may share a name.
pub type ItemId = (Kind, Text)

pub fn Change.item(self) -> ItemId {
  match self {
    :building(delta) => (:building, delta.name)
    :tower(delta) => (:tower, delta.name)
    :point(delta) => (:point, delta.name)
    :stretch(delta) => (:stretch, delta.name)
  }
}

// Why a change can't be made. In a `conflict`, someone else has given the same field another value,
// or has added, removed or replaced the item. `unknown_item` is for a removal whose item isn't
// there.
pub type Refusal =
  | conflict
  | unknown_item
  | unknown_tower
  | tower_in_use
  | too_many_items
  | too_many_obstructions
  | not_held
  | stale_review

// Makes the change from `from` to `to` in a value that others have since changed to `current`.
fn merge<T: Equal + Copy>(from: T, to: T, current: T) -> T {
  claim fails == (to != from and current != from and current != to)
  claim if succeeds and to != from { result == to }
  claim if succeeds and current != from { result == current }

  if current == from or current == to { return to }
  if to != from { fail Refusal.conflict }
  current
}

// Returns the same change, made to the item as it is now.
pub fn Delta.rebased<T: Equal + Copy>(
  self,
  current: T?,
  merge_fields: fn(T, T, T) -> T fails Refusal,
) -> Delta<T> {
  to: T? = match (@from, @to, current) {
    (some(base), some(wanted), some(now)) => merge_fields(base, wanted, now)
    else => merge(@from, @to, current)
  }

  if current is none and to is none { fail Refusal.unknown_item }
  Delta { name: @name, from: current, to }
}

// A footprint, a position or a line is merged whole, since a mix of two is one that nobody drew.
pub fn merge_building(from: Building, to: Building, current: Building) -> Building {
  claim fails == buildings_clash(from, to, current)
  claim if succeeds { building_keeps_both(from, to, current, result) }

  Building {
    footprint: merge(from.footprint, to.footprint, current.footprint),
    height: merge(from.height, to.height, current.height),
  }
}

pub fn merge_tower(from: Tower, to: Tower, current: Tower) -> Tower {
  claim fails == towers_clash(from, to, current)
  claim if succeeds { tower_keeps_both(from, to, current, result) }

  Tower {
    position: merge(from.position, to.position, current.position),
    eye_height: merge(from.eye_height, to.eye_height, current.eye_height),
  }
}

pub fn merge_point(from: Point, to: Point, current: Point) -> Point {
  claim fails == points_clash(from, to, current)
  claim if succeeds { point_keeps_both(from, to, current, result) }

  Point {
    surface: merge(from.surface, to.surface, current.surface),
    position: merge(from.position, to.position, current.position),
    height: merge(from.height, to.height, current.height),
    tower: merge(from.tower, to.tower, current.tower),
    required: merge(from.required, to.required, current.required),
  }
}

pub fn merge_stretch(from: Stretch, to: Stretch, current: Stretch) -> Stretch {
  claim fails == stretches_clash(from, to, current)
  claim if succeeds { stretch_keeps_both(from, to, current, result) }

  Stretch {
    surface: merge(from.surface, to.surface, current.surface),
    line: merge(from.line, to.line, current.line),
    tower: merge(from.tower, to.tower, current.tower),
    required: merge(from.required, to.required, current.required),
  }
}
