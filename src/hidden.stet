// What designers are told about a hidden point: what's in the way, whose edits led to that, and how
// high the eye would have to be.
import json { Json }
import ./geometry { Position }
import ./layout { Stamp }
import ./model { Model }

// Here and in Blocker, `eye_height_needed` is none if no height would be enough.
pub data HiddenPoint {
  point: Text,
  surface: Text,
  position: Position,
  required: Bool,
  point_changed_by: Stamp,
  tower: Text,
  tower_changed_by: Stamp,
  eye_height: Int,
  eye_height_needed: Int?,
  blocked_by: List<Blocker>,
}

pub HiddenPoint is Json { writes_null = true }

pub data Blocker {
  building: Text,
  building_changed_by: Stamp,
  caused_by: Stamp,
  eye_height_needed: Int?,
}

pub Blocker is Json { writes_null = true }

// Every hidden point, in order of name.
pub fn list(model: Model) -> List<HiddenPoint> {
  describe_all(model, model.obstructions.all().keys())
}

// Describes each point that one of these obstructions hides, with all that's in its way.
pub fn describe_all(model: Model, obstructions: [(Text, Text)]) -> List<HiddenPoint> {
  points_of(obstructions).map(point => describe(model, point))
}

pub fn points_of(obstructions: [(Text, Text)]) -> List<Text> {
  Set.of(obstructions.map(((point, _)) => point)).keys()
}

fn describe(model: Model, name: Str) -> HiddenPoint {
  point = model.layout.points.get(name) else panic("a hidden point isn't in the layout")
  tower = model.layout.towers.get(point.item.tower) else panic("a point has no tower")
  blocked_by = model.obstructions.all().under(name).keys().map(key => blocker(model, key))
  HiddenPoint {
    point: name,
    surface: point.item.surface,
    position: point.item.position,
    required: point.item.required,
    point_changed_by: point.last_change,
    tower: point.item.tower,
    tower_changed_by: tower.last_change,
    eye_height: tower.item.eye_height,
    eye_height_needed: height_to_clear(blocked_by),
    blocked_by,
  }
}

fn blocker(model: Model, key: (Text, Text)) -> Blocker {
  obstruction = model.obstructions.get(key) else panic("a listed obstruction is missing")
  building = model.layout.buildings.get(key.1) else panic("a blocker isn't in the layout")
  Blocker {
    building: key.1,
    building_changed_by: building.last_change,
    caused_by: obstruction.cause,
    eye_height_needed: if obstruction.clearance is :at(height) { height } else { none },
  }
}

// Raising an eye never puts another building in its way, so the highest of these is enough.
fn height_to_clear(blockers: [Blocker]) -> Int? {
  if blockers.any(each => each.eye_height_needed is none) { return none }
  blockers.filter_map(each => each.eye_height_needed).max()
}
