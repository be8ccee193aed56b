// What one change to the stored data did to the model, for `State.rules` to judge. This compares
// the rows before and after. It doesn't use trial.stet's code, so that it catches a slip there.
import server/store
import ./changed_rows { for_each_changed, is_unchanged }
import ./geometry { Clearance, Height }
import ./items { Change, Delta, Name }
import ./layout { Layout, Stamp, Stamped }
import ./model { Model }
import ./trial { hides_point_further, hides_stretch_further, requires_point, requires_stretch }

// The points, or the stretches, that the change may have hidden further.
fn suspects<T: Equal + Copy + Owned, O: Equal + Copy + Owned>(
  before: Model,
  after: Model,
  targets: fn(Model) -> read store.Table<Text, T>,
  obstructions: fn(Model) -> read store.Table<(Text, Text), O>,
) -> List<Text> {
  var names = Set<Text>()
  for_each_changed(obstructions(before), obstructions(after), ((name, _), _) => names.add(name))

  // Moving a target or an eye may leave its obstructions' rows as they were.
  for_each_changed(targets(before), targets(after), (name, _) => names.add(name))
  if not is_unchanged(before.layout.towers, after.layout.towers) {
    names.extend(targets(after).all().keys())
  }

  names.keys()
}

// The required points that have gained a blocker, or are hidden and have become required, moved, or
// have their eye further below what a blocker needs.
pub fn points_hidden_further(before: Model, after: Model) -> List<Text> {
  suspects(before, after, it => it.layout.points, it => it.obstructions)
    .filter(point => is_point_hidden_further(before, after, point))
}

fn is_point_hidden_further(before: Model, after: Model, name: Text) -> Bool {
  claim if before.is_current() and after.is_current() {
    result
      == (requires_point(after.layout, name) and any building: Text {
        hides_point_further(before.layout, after.layout, name, building)
      })
  }

  now = after.layout.point(name) else return false
  keys = after.obstructions.all().under(name).keys()
  if not now.required or keys.is_empty() { return false }
  prove if after.is_current() {
    model.rechecked_point(after.layout, name, keys[0].1) is not none
  }

  was = before.layout.point(name) else return true
  if not was.required or was.position != now.position or was.height != now.height { return true }

  lowered_by = eye_height(before.layout, was.tower) - eye_height(after.layout, now.tower)
  spec are_current = before.is_current() and after.is_current()
  prove every building: Text {
    if are_current {
      is_further = hides_point_further(before.layout, after.layout, name, building)
      is_further == is_worse_for_point(before, after, (name, building), lowered_by)
        and (keys.has((name, building)) or not is_further)
    }
  }

  prove every key in keys {
    if are_current and is_worse_for_point(before, after, key, lowered_by) {
      hides_point_further(before.layout, after.layout, name, key.1)
    }
  }

  keys.any(key => is_worse_for_point(before, after, key, lowered_by))
}

fn is_worse_for_point(before: Model, after: Model, key: (Text, Text), eye_lowered_by: Int) -> Bool {
  (was, now) = (before.obstructions.get(key), after.obstructions.get(key))
  needs_more(was?.clearance, now?.clearance, eye_lowered_by)
}

fn needs_more(was: Clearance?, now: Clearance?, eye_lowered_by: Int) -> Bool {
  match (was, now) {
    (_, none) | (some(:impossible), _) => false
    (none, _) | (_, some(:impossible)) => true
    (some(:at(was_needed)), some(:at(needed))) => i128(needed) + eye_lowered_by > was_needed
  }
}

fn eye_height(layout: Layout, tower: Str) -> Height {
  layout.tower(tower)?.eye_height else panic("a point or a stretch has no tower")
}

// The same for required stretches, which are also hidden further if a blocker hides another spot.
pub fn stretches_hidden_further(before: Model, after: Model) -> List<Text> {
  suspects(before, after, it => it.layout.stretches, it => it.stretch_obstructions)
    .filter(stretch => is_stretch_hidden_further(before, after, stretch))
}

fn is_stretch_hidden_further(before: Model, after: Model, name: Text) -> Bool {
  claim if before.is_current() and after.is_current() {
    result
      == (requires_stretch(after.layout, name) and any building: Text {
        hides_stretch_further(before.layout, after.layout, name, building)
      })
  }

  now = after.layout.stretch(name) else return false
  keys = after.stretch_obstructions.all().under(name).keys()
  if not now.required or keys.is_empty() { return false }
  prove if after.is_current() {
    model.rechecked_stretch(after.layout, name, keys[0].1) is not none
  }

  was = before.layout.stretch(name) else return true
  if not was.required or was.line != now.line { return true }

  lowered_by = eye_height(before.layout, was.tower) - eye_height(after.layout, now.tower)
  spec are_current = before.is_current() and after.is_current()
  prove every building: Text {
    if are_current {
      is_further = hides_stretch_further(before.layout, after.layout, name, building)
      is_further == is_worse_for_stretch(before, after, (name, building), lowered_by)
        and (keys.has((name, building)) or not is_further)
    }
  }

  prove every key in keys {
    if are_current and is_worse_for_stretch(before, after, key, lowered_by) {
      hides_stretch_further(before.layout, after.layout, name, key.1)
    }
  }

  keys.any(key => is_worse_for_stretch(before, after, key, lowered_by))
}

fn is_worse_for_stretch(
  before: Model,
  after: Model,
  key: (Text, Text),
  eye_lowered_by: Int,
) -> Bool {
  now = after.stretch_obstructions.get(key)?.shadow else return false
  was = before.stretch_obstructions.get(key)?.shadow else return true
  is_within = was.spots.first <= now.spots.first and now.spots.last <= was.spots.last
  not is_within or needs_more(was.clearance, now.clearance, eye_lowered_by)
}

// Whether every required point is still there, and still required of the same tower.
pub fn keeps_required_points(before: Layout, after: Layout) -> Bool {
  after.points.all_changes(before.points, (_, was, now) => {
    was?.item.required != true
      or (now?.item.required == true and now?.item.tower == was?.item.tower)
  })
}

// Whether every required stretch is still there, on the same line and required of the same tower.
pub fn keeps_required_stretches(before: Layout, after: Layout) -> Bool {
  after.stretches.all_changes(before.stretches, (_, was, now) => {
    was?.item.required != true
      or (now?.item.required == true
        and now?.item.tower == was?.item.tower
        and now?.item.line == was?.item.line)
  })
}

// Whether each item that differs was changed just as one of these edits says, and has its stamp.
pub fn is_explained(before: Layout, after: Layout, edits: [(Stamp, Change)]) -> Bool {
  explains_rows(edits, before.buildings, after.buildings, delta => :building(delta))
    and explains_rows(edits, before.towers, after.towers, delta => :tower(delta))
    and explains_rows(edits, before.points, after.points, delta => :point(delta))
    and explains_rows(edits, before.stretches, after.stretches, delta => :stretch(delta))
}

fn explains_rows<T: Equal + Copy + Owned>(
  edits: [(Stamp, Change)],
  before: store.Table<Text, Stamped<T>>,
  after: store.Table<Text, Stamped<T>>,
  as_change: fn(Delta<T>) -> Change,
) -> Bool {
  after.all_changes(before, (key, was, now) => {
    name = Name.of(key) else return false
    made = as_change(Delta { name, from: was?.item, to: now?.item })
    edits.any(((stamp, change)) => change == made and (now is none or now?.last_change == stamp))
  })
}
