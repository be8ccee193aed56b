// Lemmas that lead from a trial's obstructions to whether anything required is hidden further.
part of trial

proof fn required_points_are_noticed(tried: Trial, before: Model) {
  require is_trial_from(tried, before)
  claim tried.worsened_points.any(((point, _)) => tried.model.layout.is_point_required(point))
    == hides_required_point_further(before.layout, tried.model.layout)

  prove every key in tried.worsened_points {
    hides_point_further(before.layout, tried.model.layout, key.0, key.1)
  }
}

proof fn required_stretches_are_noticed(tried: Trial, before: Model) {
  require is_trial_from(tried, before)
  claim tried.worsened_stretches.any(
    ((stretch, _)) => tried.model.layout.is_stretch_required(stretch)
  ) == hides_required_stretch_further(before.layout, tried.model.layout)

  prove every key in tried.worsened_stretches {
    hides_stretch_further(before.layout, tried.model.layout, key.0, key.1)
  }
}
