// Lemmas that lead from a trial's obstructions to the names that a review or a record lists.
part of workflow

spec fn is_trial_from(tried: Trial, before: Model) -> Bool {
  tried.model.is_current()
    and trial.lists_worsened_stretches(tried.worsened_stretches, before, tried.model)
    and every point: Text, building: Text {
      tried.worsened.has((point, building))
        == trial.hides_further(before.layout, tried.model.layout, point, building)
    }
}

proof fn points_are_listed(before: Model, tried: Trial, points: [Text]) {
  require is_trial_from(tried, before)
  require every key in tried.worsened { points.has(key.0) }
  require every point in points { tried.worsened.any(key => key.0 == point) }
  claim lists_hidden_further(points, before, tried.model)

  prove every key in tried.worsened {
    trial.hides_further(before.layout, tried.model.layout, key.0, key.1)
  }
}

proof fn stretches_are_listed(before: Model, tried: Trial, stretches: [Text]) {
  require is_trial_from(tried, before)
  require every key in tried.worsened_stretches { stretches.has(key.0) }
  require every stretch in stretches { tried.worsened_stretches.any(key => key.0 == stretch) }
  claim lists_stretches_hidden_further(stretches, before, tried.model)

  prove every key in tried.worsened_stretches {
    trial.hides_stretch_further(before.layout, tried.model.layout, key.0, key.1)
  }
}
