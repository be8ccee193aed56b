// What an edit's terms have to keep of its review. Only claims use these.
part of terms

// They have each point and stretch that's shown, with just the blockers that the change from
// `before` to `after` makes worse.
pub spec fn Terms.are_taken_from(
  self,
  points: [HiddenPoint],
  stretches: [HiddenStretch],
  before: Layout,
  after: Layout,
) -> Bool {
  @points.size == points.size
    and @stretches.size == stretches.size
    and (every i in 0..points.size { @points[i].are_taken_from(points[i], before, after) })
    and every i in 0..stretches.size { @stretches[i].are_taken_from(stretches[i], before, after) }
}

pub spec fn PointTerms.are_taken_from(
  self,
  shown: HiddenPoint,
  before: Layout,
  after: Layout,
) -> Bool {
  has_all = every each in shown.blocked_by {
    if hides_point_further(before, after, @point, each.building) {
      any kept in @blockers { kept.matches(each) }
    }
  }

  has_no_others = every kept in @blockers {
    hides_point_further(before, after, @point, kept.building)
      and any each in shown.blocked_by { kept.matches(each) }
  }

  (@point, @surface, @position) == (shown.point, shown.surface, shown.position)
    and (@required, @tower, @eye_height) == (shown.required, shown.tower, shown.eye_height)
    and has_all
    and has_no_others
}

pub spec fn PointBlockerTerms.matches(self, shown: PointBlocker) -> Bool {
  @building == shown.building and @needed == shown.eye_height_needed
}

pub spec fn StretchTerms.are_taken_from(
  self,
  shown: HiddenStretch,
  before: Layout,
  after: Layout,
) -> Bool {
  has_all = every each in shown.blocked_by {
    if hides_stretch_further(before, after, @stretch, each.building) {
      any kept in @blockers { kept.matches(each) }
    }
  }

  has_no_others = every kept in @blockers {
    hides_stretch_further(before, after, @stretch, kept.building)
      and any each in shown.blocked_by { kept.matches(each) }
  }

  (@stretch, @surface, @line) == (shown.stretch, shown.surface, shown.line)
    and (@required, @tower, @eye_height) == (shown.required, shown.tower, shown.eye_height)
    and has_all
    and has_no_others
}

pub spec fn StretchBlockerTerms.matches(self, shown: StretchBlocker) -> Bool {
  (@building, @first, @last) == (shown.building, shown.first, shown.last)
    and @needed == shown.eye_height_needed
}
