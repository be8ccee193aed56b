// What a review has to tell the lead. Only claims use these.
part of workflow

// The change that's shown is all that differs between the two layouts, and the lists are right.
pub spec fn Review.describes(self, before: Model, after: Model, stamp: Stamp) -> Bool {
  after.layout.follows(before.layout, @change, stamp)
    and @lists(before, after)
    and trial.lists_released(@would_release(), before, after)
    and @lists_stretches(before, after)
    and trial.lists_released_stretches(@would_release_stretches(), before, after)
}

// It shows just the points that are hidden further, each as it would be listed afterward.
pub spec fn Review.lists(self, before: Model, after: Model) -> Bool {
  lists_hidden_further(@would_hide.map(each => each.point), before, after)
    and every each in @would_hide { each.is_accurate(after) }
}

pub spec fn Review.lists_stretches(self, before: Model, after: Model) -> Bool {
  lists_stretches_hidden_further(@would_hide_stretches.map(each => each.stretch), before, after)
    and every each in @would_hide_stretches { each.is_accurate(after) }
}
