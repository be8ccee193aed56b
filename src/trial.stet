// Trying a change on a copy of the model, to see what it would hide or release.
import ./geometry { Clearance, Height, Sightline }
import ./items { Change, Delta, Name }
import ./layout { Layout, Stamp }
import ./model { fan_to, hides_spot, line_to, Model, rechecked_point, rechecked_stretch }
import ./shadows { Fan, Line, Shadow }

part specs/trial, specs/trial_points, specs/trial_stretches, proofs/trial

pub data Trial {
  model: Model,                            // as the change would leave it
  change: Change,                          // as it was merged
  worsened_points: List<(Text, Text)>,     // the points' obstructions that it adds or makes worse
  worsened_stretches: List<(Text, Text)>,  // the same for the stretches' obstructions
}

pub fn run(before: Model, wanted: Change, stamp: Stamp) -> Trial {
  // It makes the change just as the model would, and refuses nothing that the model accepts.
  claim if before.with_change(wanted, stamp) returns (after, change) {
    succeeds and identical(result.model, after) and result.change == change
  }

  // It finds just what the change hides further.
  claim if succeeds and before.is_current() { is_trial_from(result, before) }

  // The merged change is enough to tell what's released.
  claim if succeeds {
    lists_released_points(points_released_by(result.change), before, result.model)
      and lists_released_stretches(stretches_released_by(result.change), before, result.model)
  }

  // It asks for approval exactly when the rule says that the lead is needed.
  claim if succeeds and before.is_current() {
    result.needs_approval() == needs_lead(before.layout, result.model.layout)
  } by {
    required_points_are_noticed(result, before)
    required_stretches_are_noticed(result, before)
  }

  (after, change) = before.with_change(wanted, stamp)
  (points, stretches) = (worsened_points(before, after), worsened_stretches(before, after))
  Trial { model: after, change, worsened_points: points, worsened_stretches: stretches }
}

fn worsened_points(before: Model, after: Model) -> List<(Text, Text)> {
  claim if before.is_current() and after.is_current() {
    lists_worsened_points(result, before, after)
  }

  keys = after.obstructions.all().keys()
  prove every point: Text, building: Text {
    if before.is_current() and after.is_current() {
      is_point_worse(point_loss(before, (point, building)), point_loss(after, (point, building)))
        == hides_point_further(before.layout, after.layout, point, building)
    }
  }

  prove every point: Text, building: Text {
    keys.has((point, building)) == (after.obstructions.row((point, building)) is not none)
  }

  keys.filter(key => is_point_worse(point_loss(before, key), point_loss(after, key)))
}

fn worsened_stretches(before: Model, after: Model) -> List<(Text, Text)> {
  claim if before.is_current() and after.is_current() {
    lists_worsened_stretches(result, before, after)
  }

  keys = after.stretch_obstructions.all().keys()
  prove every stretch: Text, building: Text {
    if before.is_current() and after.is_current() {
      is_stretch_worse(
        stretch_loss(before, (stretch, building)),
        stretch_loss(after, (stretch, building)),
      ) == hides_stretch_further(before.layout, after.layout, stretch, building)
    }
  }

  keys.filter(key => is_stretch_worse(stretch_loss(before, key), stretch_loss(after, key)))
}

pub fn Trial.needs_approval(self) -> Bool {
  release_by(@change) is not none
    or @worsened_points.any(((point, _)) => @model.layout.is_point_required(point))
    or @worsened_stretches.any(((stretch, _)) => @model.layout.is_stretch_required(stretch))
}

// How a change relieves a tower of a point or a stretch that it had to see.
pub type Release =
  | dropped                // It's removed or made optional, or it's a stretch with another line.
  | handed_over(to: Name)  // None of those, but it has another tower.

// It has to be a merged change, since only then is `from` the item as it stands.
pub fn release_by(merged: Change) -> Release? {
  match merged {
    :point(Delta { from: some(was), to, .. }) if was.required => {
      now = to else return :dropped
      if now.required { handover(was.tower, now.tower) } else { :dropped }
    }
    :stretch(Delta { from: some(was), to, .. }) if was.required => {
      now = to else return :dropped

      // Any other line could leave out part of a runway.
      if now.required and now.line == was.line { handover(was.tower, now.tower) } else { :dropped }
    }
    else => none
  }
}

fn handover(from: Name, to: Name) -> Release? {
  if to == from { none } else { :handed_over(to) }
}

pub fn points_released_by(merged: Change) -> List<Text> {
  if merged is :point(delta) and release_by(merged) is not none { [delta.name] } else { [] }
}

pub fn stretches_released_by(merged: Change) -> List<Text> {
  if merged is :stretch(delta) and release_by(merged) is not none { [delta.name] } else { [] }
}

// The view of a point that one building takes away.
data PointLoss { required: Bool, line: Sightline, clearance: Clearance }

fn point_loss(model: Model, key: (Text, Text)) -> PointLoss? {
  PointLoss {
    clearance: try model.obstructions.get(key)?.clearance,
    required: model.layout.is_point_required(key.0),
    line: try model.layout.sightline(key.0),
  }
}

// An approval covers one building hiding one spot by so much. It doesn't stretch to a spot that
// wasn't required then, to another spot, or to an eye that falls further short.
fn is_point_worse(before: PointLoss?, after: PointLoss?) -> Bool {
  now = after else return false
  was = before else return true
  if now.required and not was.required { return true }
  if now.line.target != was.line.target or now.line.target_height != was.line.target_height {
    return true
  }

  is_further_below(was.clearance, was.line.eye_height, now.clearance, now.line.eye_height)
}

fn is_further_below(was: Clearance, old_eye: Height, now: Clearance, eye: Height) -> Bool {
  match (was, now) {
    (:at(was_needed), :at(needed)) => i128(needed) - eye > i128(was_needed) - old_eye
    (:at(_), :impossible) => true
    (:impossible, _) => false
  }
}

// The view of a stretch that one building takes away.
data StretchLoss { required: Bool, fan: Fan, shadow: Shadow }

fn stretch_loss(model: Model, key: (Text, Text)) -> StretchLoss? {
  StretchLoss {
    shadow: try model.stretch_obstructions.get(key)?.shadow,
    required: model.layout.is_stretch_required(key.0),
    fan: try model.layout.fan(key.0),
  }
}

// An approval covers one building hiding one run of spots, by so much.
fn is_stretch_worse(before: StretchLoss?, after: StretchLoss?) -> Bool {
  now = after else return false
  was = before else return true
  (now.required and not was.required)
    or now.fan.line != was.fan.line
    or now.shadow.spots.first < was.shadow.spots.first
    or now.shadow.spots.last > was.shadow.spots.last
    or is_further_below(
      was.shadow.clearance, was.fan.eye_height, now.shadow.clearance, now.fan.eye_height,
    )
}
