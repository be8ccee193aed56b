// Lemmas that lead from a trial's obstructions to the names that a review or a record lists, and
// from equal terms to what an earlier review showed.
part of workflow

proof fn points_are_listed(before: Model, tried: Trial, points: [Text]) {
  require is_trial_from(tried, before)
  require every key in tried.worsened_points { points.has(key.0) }
  require every point in points { tried.worsened_points.any(key => key.0 == point) }
  claim lists_points_hidden_further(points, before, tried.model)

  prove every key in tried.worsened_points {
    trial.hides_point_further(before.layout, tried.model.layout, key.0, key.1)
  }
}

proof fn stretches_are_listed(before: Model, tried: Trial, stretches: [Text]) {
  require is_trial_from(tried, before)
  require every key in tried.worsened_stretches { stretches.has(key.0) }
  require every stretch in stretches { tried.worsened_stretches.any(key => key.0 == stretch) }
  claim lists_stretches_hidden_further(stretches, before, tried.model)

  prove every key in tried.worsened_stretches {
    trial.hides_stretch_further(before.layout, tried.model.layout, key.0, key.1)
  }
}

proof fn point_blocker_was_shown(was: Reviewed, now: Reviewed, point: Text, building: Text) {
  require was.review.has_its_terms(was.before, was.after) and was.review.terms == now.review.terms
  require now.review.has_its_terms(now.before, now.after)
  require now.after.is_current() and now.review.lists_points(now.before, now.after)
  require trial.hides_point_further(now.before.layout, now.after.layout, point, building)
  claim was.review.shows_point_blocker(now.after, point, building)

  // The point has the same place in both reviews.
  at = now.review.would_hide.map(each => each.point).find(point) else return
  (earlier, current) = (was.review.would_hide[at], now.review.would_hide[at])
  agreed = now.review.terms.points[at]
  prove current.point == point and current.is_accurate(now.after)
  prove agreed.are_taken_from(current, now.before.layout, now.after.layout)
  prove agreed.are_taken_from(earlier, was.before.layout, was.after.layout)
  prove any kept in agreed.blockers { kept.building == building }
}

proof fn stretch_blocker_was_shown(was: Reviewed, now: Reviewed, stretch: Text, building: Text) {
  require was.review.has_its_terms(was.before, was.after) and was.review.terms == now.review.terms
  require now.review.has_its_terms(now.before, now.after)
  require now.after.is_current() and now.review.lists_stretches(now.before, now.after)
  require trial.hides_stretch_further(now.before.layout, now.after.layout, stretch, building)
  claim was.review.shows_stretch_blocker(now.after, stretch, building)

  at = now.review.would_hide_stretches.map(each => each.stretch).find(stretch) else return
  (earlier, current) = (was.review.would_hide_stretches[at], now.review.would_hide_stretches[at])
  agreed = now.review.terms.stretches[at]
  prove current.stretch == stretch and current.is_accurate(now.after)
  prove agreed.are_taken_from(current, now.before.layout, now.after.layout)
  prove agreed.are_taken_from(earlier, was.before.layout, was.after.layout)
  prove any kept in agreed.blockers { kept.building == building }
}
