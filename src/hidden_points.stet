// What designers are told about a hidden point: what's in the way, whose edits led to that, and how
// high the eye would have to be.
import json { Json }
import ./geometry { Height, Position, Sightline }
import ./hidden { Blocker, height_to_clear, targets_of }
import ./layout { Stamp }
import ./model { line_to, Model }

part specs/hidden_points

// Here and in PointBlocker, `eye_height_needed` is none if no height would be enough.
pub data HiddenPoint {
  point: Text,
  surface: Text,
  position: Position,
  required: Bool,
  point_changed_by: Stamp,
  tower: Text,
  tower_changed_by: Stamp,
  eye_height: Int,
  eye_height_needed: Int?,
  blocked_by: List<PointBlocker>,
}

pub HiddenPoint is Json { writes_null = true }

pub data PointBlocker {
  building: Text,
  building_changed_by: Stamp,
  caused_by: Stamp,
  eye_height_needed: Int?,
}

pub PointBlocker is Json { writes_null = true }

pub PointBlocker is Blocker {
  fn need(self) -> Int? { @eye_height_needed }
}

// Every hidden point, in order of name.
pub fn list(model: Model) -> List<HiddenPoint> {
  claim every point: Text, building: Text {
    if model.obstructions.row((point, building)) is not none {
      result.any(each => each.point == point)
    }
  }

  claim every each in result { each.is_accurate(model) }

  describe_all(model, model.obstructions.all().keys())
}

// Describes each point that one of these obstructions hides, with all that's in its way.
pub fn describe_all(model: Model, obstructions: [(Text, Text)]) -> List<HiddenPoint> {
  claim every key in obstructions { result.any(each => each.point == key.0) }
  claim every each in result { obstructions.any(key => key.0 == each.point) }
  claim if obstructions.all(key => model.obstructions.has(key)) {
    every each in result { each.is_accurate(model) }
  }

  targets_of(obstructions).map(point => describe(model, point))
}

fn describe(model: Model, name: Text) -> HiddenPoint {
  claim result.point == name
  claim every building: Text {
    if model.obstructions.row((name, building)) is not none { result.is_accurate(model) }
  }

  point = model.layout.points.get(name) else panic("a hidden point isn't in the layout")
  tower = model.layout.towers.get(point.item.tower) else panic("a point has no tower")
  blocked_by = model.obstructions.all().under(name).keys().map(key => blocker(model, key))

  // The proof takes a long search without these two steps.
  prove every each in blocked_by { each.is_accurate(model, name) }
  prove every building: Text {
    if model.obstructions.row((name, building)) is not none {
      blocked_by.any(each => each.building == building)
    }
  }

  HiddenPoint {
    point: name,
    surface: point.item.surface,
    position: point.item.position,
    required: point.item.required,
    point_changed_by: point.last_change,
    tower: point.item.tower,
    tower_changed_by: tower.last_change,
    eye_height: tower.item.eye_height,
    eye_height_needed: height_to_clear(blocked_by),
    blocked_by,
  }
}

fn blocker(model: Model, key: (Text, Text)) -> PointBlocker {
  claim result.building == key.1
  claim result.is_accurate(model, key.0)

  obstruction = model.obstructions.get(key) else panic("a listed obstruction is missing")
  building = model.layout.buildings.get(key.1) else panic("a blocker isn't in the layout")
  PointBlocker {
    building: key.1,
    building_changed_by: building.last_change,
    caused_by: obstruction.cause,
    eye_height_needed: obstruction.clearance.height(),
  }
}
