// Which changes need the lead on a point's account, in terms of a complete recheck of the layout
// before and after. Only claims use these.
part of trial

// The building is newly in the point's way, or it's still in the way and the point has become
// required, has moved, or has its eye further below what the building needs.
pub spec fn hides_point_further(
  before: Layout,
  after: Layout,
  point: Text,
  building: Text,
) -> Bool {
  clearance = rechecked_point(after, point, building) else return false
  old_clearance = rechecked_point(before, point, building) else return true
  (some(was), some(now)) = (line_to(before, point), line_to(after, point)) else return true
  falls_further_short = old_clearance is :at(was_needed) and match clearance {
    :at(needed) => needed - now.eye_height > was_needed - was.eye_height
    :impossible => true
  }

  (requires_point(after, point) and not requires_point(before, point))
    or (now.target, now.target_height) != (was.target, was.target_height)
    or falls_further_short
}

pub spec fn requires_point(layout: Layout, point: Text) -> Bool {
  layout.points.row(point)?.item.required == true
}

// The name of the tower that has to see the point, if any does.
pub spec fn point_requirement(layout: Layout, point: Text) -> Name? {
  if requires_point(layout, point) { layout.points.row(point)?.item.tower } else { none }
}

// A tower had to see the point, and that tower no longer has to.
pub spec fn releases_point(before: Layout, after: Layout, point: Text) -> Bool {
  requires_point(before, point)
    and point_requirement(after, point) != point_requirement(before, point)
}

pub spec fn hides_required_point_further(before: Layout, after: Layout) -> Bool {
  any point: Text, building: Text {
    requires_point(after, point) and hides_point_further(before, after, point, building)
  }
}

pub spec fn point_needs_lead(before: Layout, after: Layout) -> Bool {
  hides_required_point_further(before, after)
    or any point: Text { releases_point(before, after, point) }
}

// These are all the points that are released, and no others.
pub spec fn lists_released_points(points: [Text], before: Model, after: Model) -> Bool {
  every point: Text {
    points.has(point) == releases_point(before.layout, after.layout, point)
  }
}

// These are all the pairs of a point and a building that hides it further, and no others.
pub spec fn lists_worsened_points(keys: [(Text, Text)], before: Model, after: Model) -> Bool {
  every point: Text, building: Text {
    keys.has((point, building)) == hides_point_further(before.layout, after.layout, point, building)
  }
}

// These are all the points that are hidden further, required or not, and no others.
pub spec fn lists_points_hidden_further(points: [Text], before: Model, after: Model) -> Bool {
  has_all = every point: Text, building: Text {
    if hides_point_further(before.layout, after.layout, point, building) { points.has(point) }
  }

  has_all and every point in points {
    any building: Text {
      hides_point_further(before.layout, after.layout, point, building)
    }
  }
}

// The harm that the rule is there to prevent, in the tower team's terms. Raise the eye by the same
// amount, or by nothing, before and after a change that hides no required point further. If a
// building is then in the way of a required point, it was already in the way of that very spot,
// which was already required.
pub proof fn no_view_is_lost(
  before: Layout,
  after: Layout,
  point: Text,
  building: Text,
  old_eye: Height,
  eye: Height,
) {
  require requires_point(after, point) and not hides_required_point_further(before, after)
  claim if line_to(after, point) is some(now)
      and after.buildings.row(building) is some(box)
      and eye >= now.eye_height
      and geometry.obstruction(Sightline { ..now, eye_height: eye }, box.item) is not none {
    requires_point(before, point)
      and line_to(before, point) is some(was)
      and (was.target, was.target_height) == (now.target, now.target_height)
      and before.buildings.row(building) is some(old_box)
      and if old_eye - was.eye_height == eye - now.eye_height {
        geometry.obstruction(Sightline { ..was, eye_height: old_eye }, old_box.item) is not none
      }
  }

  prove not hides_point_further(before, after, point, building)

  if line_to(before, point) is some(was) and before.buildings.row(building) is some(box) {
    // The old eye was blocked if it fell short of what the building needed then.
    geometry.clearance_is_exact(was, box.item, old_eye)
  }
}
