// The life of an edit. It goes into the model at once, unless it would hide a required point.
import ./hidden { HiddenPoint }
import ./items { Change, Refusal }
import ./layout { Stamp }
import ./state { Edit, State }
import ./trial { Trial }

// What a held edit would do to the model as it stands.
pub data Review { change: Change, would_hide: List<HiddenPoint> }

fn review_of(tried: Trial) -> Review {
  Review { change: tried.change, would_hide: hidden.describe_all(tried.model, tried.worsened) }
}

// Records a new edit, and applies or holds it. Returns its review if it's held.
pub fn submit(edit state: State, change: Change, stamp: Stamp, now: Moment) -> Review? {
  tried = trial.run(state.model, change, stamp)
  record = Edit { author: stamp.author, submitted_at: now, change: tried.change, status: :held }
  if tried.needs_approval() {
    state.edits.insert(stamp.edit_id, record)
    return review_of(tried)
  }

  hid = hidden.points_of(tried.worsened)
  state.edits.insert(stamp.edit_id, Edit { ..record, status: :applied, hid })
  state.model = tried.model
  none
}

// A review is never stored, since any later edit could put it out of date.
pub fn review(state: State, id: Str) -> Review { review_of(try_again(state, id)) }

fn try_again(state: State, id: Str) -> Trial {
  record = held_edit(state, id)
  trial.run(state.model, record.change, Stamp { edit_id: id, author: record.author })
}

fn held_edit(state: State, id: Str) -> Edit {
  if state.edits.get(id) is some(record) and record.status is :held { return record }
  fail Refusal.not_held
}
