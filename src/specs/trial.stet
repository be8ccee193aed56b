// What a trial has to find, for points and stretches together. Only claims use these.
part of trial

pub spec fn needs_lead(before: Layout, after: Layout) -> Bool {
  point_needs_lead(before, after) or stretch_needs_lead(before, after)
}

// The trial's model is current, and it lists just the obstructions that are worse than in `before`.
pub spec fn is_trial_from(tried: Trial, before: Model) -> Bool {
  tried.model.is_current()
    and lists_worsened_points(tried.worsened_points, before, tried.model)
    and lists_worsened_stretches(tried.worsened_stretches, before, tried.model)
}

// A change that needs no lead relieves no tower of anything. It has to see each point, and each
// stretch along the same line, that it had to before.
pub proof fn no_tower_is_relieved(before: Layout, after: Layout, name: Text) {
  require not needs_lead(before, after)
  claim if before.points.row(name)?.item is some(was) and was.required {
    after.points.row(name)?.item is some(now) and now.required and now.tower == was.tower
  }

  claim if before.stretches.row(name)?.item is some(was) and was.required {
    after.stretches.row(name)?.item is some(now)
      and now.required
      and (now.tower, now.line) == (was.tower, was.line)
  }
}
