// Trying a change on a copy of the model, to see what it would hide.
import ./geometry { Clearance, Sightline }
import ./items { Change }
import ./layout { Stamp }
import ./model { Model }

pub data Trial {
  model: Model,                  // as the change would leave it
  change: Change,                // as it was merged
  worsened: List<(Text, Text)>,  // the keys of the obstructions that it adds or makes worse
}

pub fn run(before: Model, wanted: Change, stamp: Stamp) -> Trial {
  claim if succeeds and before.is_current() { result.model.is_current() }
  claim if succeeds and before.is_current() and not result.needs_approval() {
    every point: Text, building: Text {
      if result.model.hides_required(point, building) { before.hides_required(point, building) }
    }
  }

  (after, change) = before.with_change(wanted, stamp)
  worsened =
    after.obstructions.all().keys().filter(key => is_worse(loss(before, key), loss(after, key)))
  prove every point: Text, building: Text {
    if before.is_current()
        and after.hides_required(point, building)
        and not before.hides_required(point, building) {
      worsened.has((point, building))
    }
  } by {
    prove after.obstructions.all().keys().has((point, building))
  }

  Trial { model: after, change, worsened }
}

pub fn Trial.needs_approval(self) -> Bool {
  @worsened.any(((point, _)) => @model.layout.is_required(point))
}

// The view that one obstruction takes away.
data Loss { required: Bool, line: Sightline, clearance: Clearance }

fn loss(model: Model, key: (Text, Text)) -> Loss? {
  Loss {
    clearance: try model.obstructions.get(key)?.clearance,
    required: model.layout.is_required(key.0),
    line: try model.layout.sightline(key.0),
  }
}

// An approval covers one building hiding one spot by so much. It doesn't stretch to a spot that
// wasn't required then, to another spot, or to an eye that falls further short.
fn is_worse(before: Loss?, after: Loss?) -> Bool {
  now = after else return false
  was = before else return true
  if now.required and not was.required { return true }
  if now.line.target != was.line.target or now.line.target_height != was.line.target_height {
    return true
  }

  match (was.clearance, now.clearance) {
    (:at(was_needed), :at(needed)) =>
      needed - now.line.eye_height > was_needed - was.line.eye_height
    (:at(_), :impossible) => true
    (:impossible, _) => false
  }
}
