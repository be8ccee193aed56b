// What designers are told about a stretch that has a hidden spot: which parts are hidden, what's in
// the way, whose edits led to that, and how high the eye would have to be.
import json { Json }
import ./geometry { Height }
import ./hidden { Blocker, height_to_clear, targets_of }
import ./layout { Stamp }
import ./model { fan_to, hides_spot, Model, rechecked_stretch }
import ./shadows { Distance, Line, Part }

part specs/hidden_stretches

// Here and in StretchBlocker, `eye_height_needed` is none if no height up to 10 km would be enough.
pub data HiddenStretch {
  stretch: Text,
  surface: Text,
  line: Line,
  length: Distance,
  required: Bool,
  stretch_changed_by: Stamp,
  tower: Text,
  tower_changed_by: Stamp,
  eye_height: Int,
  parts: List<Part>,
  eye_height_needed: Int?,
  blocked_by: List<StretchBlocker>,
}

pub HiddenStretch is Json { writes_null = true }

pub data StretchBlocker {
  building: Text,
  building_changed_by: Stamp,
  caused_by: Stamp,
  first: Distance,
  last: Distance,
  eye_height_needed: Int?,
}

pub StretchBlocker is Json { writes_null = true }

pub StretchBlocker is Blocker {
  fn need(self) -> Int? { @eye_height_needed }
}

// Every stretch that has a hidden spot, in order of name.
pub fn list(model: Model) -> List<HiddenStretch> {
  claim every stretch: Text, building: Text {
    if model.stretch_obstructions.row((stretch, building)) is not none {
      result.any(each => each.stretch == stretch)
    }
  }

  claim if model.is_current() {
    every each in result { each.is_accurate(model) }
  }

  describe_all(model, model.stretch_obstructions.all().keys())
}

// Describes each stretch that one of these obstructions hides, with all that's in its way.
pub fn describe_all(model: Model, obstructions: [(Text, Text)]) -> List<HiddenStretch> {
  claim every key in obstructions { result.any(each => each.stretch == key.0) }
  claim every each in result { obstructions.any(key => key.0 == each.stretch) }
  claim if model.is_current() and obstructions.all(key => model.stretch_obstructions.has(key)) {
    every each in result { each.is_accurate(model) }
  }

  targets_of(obstructions).map(stretch => describe(model, stretch))
}

fn describe(model: Model, name: Text) -> HiddenStretch {
  claim result.stretch == name
  claim every building: Text {
    if model.is_current() and model.stretch_obstructions.row((name, building)) is not none {
      result.is_accurate(model)
    }
  }

  stretch = model.layout.stretches.get(name) else panic("a hidden stretch isn't in the layout")
  tower = model.layout.towers.get(stretch.item.tower) else panic("a stretch has no tower")
  blocked_by = model.stretch_obstructions.all().under(name).keys().map(key => blocker(model, key))
  prove every building: Text {
    if model.stretch_obstructions.row((name, building)) is not none {
      blocked_by.any(each => each.building == building)
    }
  }

  prove every each in blocked_by { each.is_accurate(model, name) }
  prove if model.is_current() { blocked_by.all(each => each.first <= each.last) }
  HiddenStretch {
    stretch: name,
    surface: stretch.item.surface,
    line: stretch.item.line,
    length: stretch.item.line.length(),
    required: stretch.item.required,
    stretch_changed_by: stretch.last_change,
    tower: stretch.item.tower,
    tower_changed_by: tower.last_change,
    eye_height: tower.item.eye_height,
    parts: parts_hidden_by(blocked_by),
    eye_height_needed: height_to_clear(blocked_by),
    blocked_by,
  }
}

fn blocker(model: Model, key: (Text, Text)) -> StretchBlocker {
  claim result.building == key.1
  claim result.is_accurate(model, key.0)
  claim if model.is_current() { result.first <= result.last }

  obstruction = model.stretch_obstructions.get(key) else panic("a listed obstruction is missing")
  building = model.layout.buildings.get(key.1) else panic("a blocker isn't in the layout")
  StretchBlocker {
    building: key.1,
    building_changed_by: building.last_change,
    caused_by: obstruction.cause,
    first: obstruction.shadow.spots.first,
    last: obstruction.shadow.spots.last,
    eye_height_needed: obstruction.shadow.clearance.height(),
  }
}

// Joins the blockers' runs wherever they overlap or adjoin.
fn parts_hidden_by(blockers: [StretchBlocker]) -> List<Part> {
  claim if blockers.all(each => each.first <= each.last) { are_runs_of(result, blockers) }

  in_order = blockers.sorted_by(each => each.first)
  spec are_runs = in_order.all(each => each.first <= each.last)
  var parts = List<Part>()
  for done, each in in_order {
    invariant if are_runs { are_runs_of(parts, in_order[..done]) }
    invariant if parts.last() is some(latest) {
      every i in done..in_order.size { latest.first <= in_order[i].first }
    }

    if parts.last() is some(latest) and each.first <= latest.last + 1 {
      parts[parts.size - 1].last = max(latest.last, each.last)
    } else {
      parts.push(Part { first: each.first, last: each.last })
    }
  }

  parts
}
