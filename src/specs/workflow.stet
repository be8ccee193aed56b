// What a review has to tell the lead, and what an edit's record has to say. Only claims use these.
part of workflow

// The change that's shown is all that differs between the two layouts, and the points are right.
pub spec fn Review.describes(self, before: Model, after: Model, stamp: Stamp) -> Bool {
  after.layout.follows(before.layout, @change, stamp) and @lists(before, after)
}

// It shows just the points that are hidden further, each as it would be listed afterward.
pub spec fn Review.lists(self, before: Model, after: Model) -> Bool {
  lists_hidden_further(@would_hide.map(each => each.point), before, after)
    and every each in @would_hide { each.is_accurate(after) }
}

pub spec fn lists_hidden_further(points: [Text], before: Model, after: Model) -> Bool {
  has_all = every point: Text, building: Text {
    if trial.hides_further(before.layout, after.layout, point, building) { points.has(point) }
  }

  has_all and every point in points {
    any building: Text {
      trial.hides_further(before.layout, after.layout, point, building)
    }
  }
}
