// What every change to the stored data has to do, whichever route makes it. Only proofs use these.
part of state

// All of the rules below.
spec fn keeps_to_workflow(before: State, after: State, user_id: Text) -> Bool {
  releases_points_only_with_approval(before, after, user_id)
    and releases_stretches_only_with_approval(before, after, user_id)
    and removals_are_real(before, after)
    and names_the_caller(before, after, user_id)
    and keeps_to_roles(before, after, user_id)
    and if before.model.is_current() {
      records_every_change(before, after) and hides_only_with_approval(before, after, user_id)
    }
}

// The edit goes into the model in this change.
spec fn enters(before: State, after: State, id: Text) -> Bool {
  is_in_model(after.edits.row(id)) and not is_in_model(before.edits.row(id))
}

spec fn is_in_model(record: Edit?) -> Bool { record?.status is some(:applied | :approved) }

// The model changes only as an edit goes in, and that edit's record tells the truth: its change is
// all that happened to the layout, under its author's name, and it lists what that hid.
spec fn records_every_change(before: State, after: State) -> Bool {
  are_true = every id: Text {
    if enters(before, after, id) and after.edits.row(id) is some(record) {
      stamp = Stamp { edit_id: id, author: record.author }
      after.model.layout.follows(before.model.layout, record.change, stamp)
        and after.model.layout.past.follows(before.model.layout.past, record.change)
        and after.model.blames_fairly_for_points(before.model, stamp)
        and trial.lists_points_hidden_further(record.hid, before.model, after.model)
        and after.model.blames_fairly_for_stretches(before.model, stamp)
        and trial.lists_stretches_hidden_further(record.hid_stretches, before.model, after.model)
    }
  }

  are_true and (identical(after.model, before.model) or any id: Text { enters(before, after, id) })
}

// A removal is recorded as applied or approved only as its item leaves the model.
spec fn removals_are_real(before: State, after: State) -> Bool {
  every id: Text {
    if enters(before, after, id) and after.edits.row(id) is some(record) {
      after.model.layout.honors_removal(before.model.layout, record.change)
    }
  }
}

// An edit that hides a required point or stretch further goes in only if it was held, and a lead
// approves it.
spec fn hides_only_with_approval(before: State, after: State, user_id: Text) -> Bool {
  every id: Text {
    if enters(before, after, id)
        and (trial.hides_required_point_further(before.model.layout, after.model.layout)
          or trial.hides_required_stretch_further(before.model.layout, after.model.layout)) {
      before.edits.row(id)?.status == :held
        and after.edits.row(id)?.status == :approved
        and before.team.row(user_id)?.role == :lead
    }
  }
}

// A required point stays in the model, stays required and keeps its tower, unless a lead approves a
// held edit of that very point.
spec fn releases_points_only_with_approval(before: State, after: State, user_id: Text) -> Bool {
  every point: Text {
    if trial.releases_point(before.model.layout, after.model.layout, point) {
      before.team.row(user_id)?.role == :lead and any id: Text {
        before.edits.row(id)?.status == :held
          and after.edits.row(id) is some(record)
          and record.status is :approved
          and record.change is :point(delta)
          and delta.name == point
      }
    }
  }
}

// The same for a required stretch, which also keeps its line.
spec fn releases_stretches_only_with_approval(before: State, after: State, user_id: Text) -> Bool {
  every stretch: Text {
    if trial.releases_stretch(before.model.layout, after.model.layout, stretch) {
      before.team.row(user_id)?.role == :lead and any id: Text {
        before.edits.row(id)?.status == :held
          and after.edits.row(id) is some(record)
          and record.status is :approved
          and record.change is :stretch(delta)
          and delta.name == stretch
      }
    }
  }
}

// An edit's author is whoever sent it, for good. Its decision names whoever made that.
spec fn names_the_caller(before: State, after: State, user_id: Text) -> Bool {
  caller = before.team.row(user_id)?.name
  every id: Text {
    match (before.edits.row(id), after.edits.row(id)) {
      (was, none) => was is none
      (none, some(now)) => caller == now.author and now.decision is none
      (some(was), some(now)) => now == was
        or (now.author == was.author and now.decision is some(decision) and caller == decision.by)
    }
  }
}

// An edit is sent by a lead, or by the team that owns its kind of item. It then stays as it is,
// unless a lead approves or rejects it, or its author withdraws it.
spec fn keeps_to_roles(before: State, after: State, user_id: Text) -> Bool {
  caller = before.team.row(user_id)
  every id: Text {
    match (before.edits.row(id), after.edits.row(id)) {
      (was, none) => was is none
      (none, some(now)) => caller?.role == :lead or caller?.role == owner_of(now.change)
      (some(was), some(now)) => now == was or match now.status {
        :approved | :rejected => caller?.role == :lead
        :withdrawn => caller?.name == was.author
        :applied | :held => false
      }
    }
  }
}

spec fn owner_of(change: Change) -> Role {
  match change {
    :building(_) => :architect
    :point(_) | :stretch(_) => :planner
    :tower(_) => :tower_team
  }
}
