// What a review has to tell the lead. Only claims use these.
part of workflow

// The change that's shown is all that differs between the two layouts, and the lists are right.
pub spec fn Review.describes(self, before: Model, after: Model, stamp: Stamp) -> Bool {
  after.layout.follows(before.layout, @change, stamp)
    and @lists_points(before, after)
    and trial.lists_released_points(@would_release(), before, after)
    and @lists_stretches(before, after)
    and trial.lists_released_stretches(@would_release_stretches(), before, after)
    and @has_its_terms(before, after)
}

// It shows just the points that are hidden further, each as it would be listed afterward.
pub spec fn Review.lists_points(self, before: Model, after: Model) -> Bool {
  lists_points_hidden_further(@would_hide.map(each => each.point), before, after)
    and every each in @would_hide { each.is_accurate(after) }
}

pub spec fn Review.lists_stretches(self, before: Model, after: Model) -> Bool {
  lists_stretches_hidden_further(@would_hide_stretches.map(each => each.stretch), before, after)
    and every each in @would_hide_stretches { each.is_accurate(after) }
}

pub spec fn Review.has_its_terms(self, before: Model, after: Model) -> Bool {
  @terms.change == @change
    and @terms.are_taken_from(@would_hide, @would_hide_stretches, before.layout, after.layout)
}

// The review names this building as in the point's way, and has the figures of this model.
pub spec fn Review.shows_point_blocker(self, after: Model, point: Text, building: Text) -> Bool {
  target = after.layout.points.row(point)?.item else return false
  line = line_to(after.layout, point) else return false
  clearance = rechecked_point(after.layout, point, building) else return false
  any shown in @would_hide {
    shown.point == point
      and (shown.position, shown.required) == (target.position, target.required)
      and shown.tower == target.tower
      and shown.eye_height == line.eye_height
      and any each in shown.blocked_by {
        each.building == building and each.eye_height_needed == clearance.height()
      }
  }
}

pub spec fn Review.shows_stretch_blocker(
  self,
  after: Model,
  stretch: Text,
  building: Text,
) -> Bool {
  target = after.layout.stretches.row(stretch)?.item else return false
  fan = fan_to(after.layout, stretch) else return false
  shadow = rechecked_stretch(after.layout, stretch, building) else return false
  any shown in @would_hide_stretches {
    shown.stretch == stretch
      and (shown.line, shown.required) == (target.line, target.required)
      and shown.tower == target.tower
      and shown.eye_height == fan.eye_height
      and any each in shown.blocked_by {
        each.building == building
          and (each.first, each.last) == (shadow.spots.first, shadow.spots.last)
          and each.eye_height_needed == shadow.clearance.height()
      }
  }
}

// A review, with the model that it was made from and the one that its edit would leave.
pub data Reviewed { review: Review, before: Model, after: Model }

pub spec fn Reviewed.is_true(self, stamp: Stamp) -> Bool {
  @after.is_current() and @review.describes(@before, @after, stamp)
}

// The harm that a code is there to prevent. Whatever has happened since the lead read a review, an
// approval on the same terms makes the change that they read, and hides nothing that they didn't.
pub proof fn nothing_unread_is_approved(was: Reviewed, now: Reviewed, stamp: Stamp) {
  require was.is_true(stamp) and now.is_true(stamp) and was.review.terms == now.review.terms
  claim now.after.layout.follows(now.before.layout, was.review.change, stamp)
  claim trial.lists_released_points(was.review.would_release(), now.before, now.after)
  claim trial.lists_released_stretches(was.review.would_release_stretches(), now.before, now.after)
  claim every point: Text, building: Text {
    if trial.hides_point_further(now.before.layout, now.after.layout, point, building) {
      was.review.shows_point_blocker(now.after, point, building)
    }
  } by {
    point_blocker_was_shown(was, now, point, building)
  }

  claim every stretch: Text, building: Text {
    if trial.hides_stretch_further(now.before.layout, now.after.layout, stretch, building) {
      was.review.shows_stretch_blocker(now.after, stretch, building)
    }
  } by {
    stretch_blocker_was_shown(was, now, stretch, building)
  }
}
