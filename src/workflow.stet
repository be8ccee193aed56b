// The life of an edit. It goes into the model at once, unless it would hide or release a required
// point or stretch. Then it's held until a lead approves or rejects it, or its author withdraws it.
import codec
import json
import sha256
import ./hidden
import ./hidden_points { HiddenPoint }
import ./hidden_stretches { HiddenStretch }
import ./items { Change, Refusal }
import ./layout { Stamp }
import ./model { fan_to, line_to, Model, rechecked_point, rechecked_stretch }
import ./state { Decision, Edit, State, Status }
import ./terms { Terms }
import ./trial { is_trial_from, lists_points_hidden_further, lists_stretches_hidden_further, Trial }

part specs/workflow, proofs/workflow

// What a held edit would do to the model as it stands. The names are the API's, in which
// `would_hide` and `would_release` are for points.
pub data Review {
  change: Change,
  would_hide: List<HiddenPoint>,
  would_hide_stretches: List<HiddenStretch>,
  terms: Terms,
}

// These follow from `change` alone, so the review's code covers them.
pub fn Review.would_release(self) -> List<Text> { trial.points_released_by(@change) }
pub fn Review.would_release_stretches(self) -> List<Text> { trial.stretches_released_by(@change) }

// An approval quotes this, to say what the lead agreed to.
pub fn Review.code(self) -> Text { codec.hex(sha256.sha256(json.encode(@terms))) }

// Terms that differ in anything are hashed from different texts, so short of a collision in
// SHA-256, they have different codes.
pub proof fn code_covers_all_the_terms(a: Review, b: Review) {
  claim a.code() == codec.hex(sha256.sha256(json.encode(a.terms)))
  claim if json.encode(a.terms) == json.encode(b.terms) {
    json.try_decode<Terms>(json.encode(a.terms)) == a.terms and a.terms == b.terms
  }
}

fn review_of(state: State, tried: Trial) -> Review {
  claim result.change == tried.change
  claim every before: Model {
    if is_trial_from(tried, before) { result.lists_points(before, tried.model) }
  } by {
    points_are_listed(before, tried, result.would_hide.map(each => each.point))
  }

  claim every before: Model {
    if is_trial_from(tried, before) { result.lists_stretches(before, tried.model) }
  } by {
    stretches_are_listed(before, tried, result.would_hide_stretches.map(each => each.stretch))
  }

  claim every before: Model {
    if is_trial_from(tried, before) { result.has_its_terms(before, tried.model) }
  }

  would_hide = hidden_points.describe_all(tried.model, tried.worsened_points)
  would_hide_stretches = hidden_stretches.describe_all(tried.model, tried.worsened_stretches)
  terms = Terms(state, tried, would_hide, would_hide_stretches)
  Review { change: tried.change, would_hide, would_hide_stretches, terms }
}

fn points_hidden(tried: Trial) -> List<Text> {
  claim every before: Model {
    if is_trial_from(tried, before) { lists_points_hidden_further(result, before, tried.model) }
  } by {
    points_are_listed(before, tried, result)
  }

  hidden.targets_of(tried.worsened_points)
}

fn stretches_hidden(tried: Trial) -> List<Text> {
  claim every before: Model {
    if is_trial_from(tried, before) { lists_stretches_hidden_further(result, before, tried.model) }
  } by {
    stretches_are_listed(before, tried, result)
  }

  hidden.targets_of(tried.worsened_stretches)
}

// Records a new edit, and applies or holds it. Returns its review if it's held.
pub fn submit(edit state: State, change: Change, stamp: Stamp, now: Moment) -> Review? {
  // Whatever the edit, and whatever came before it, no building is newly in a required point's way.
  // The claims about `needs_lead` say more, but only if that's defined rightly. This one states the
  // harm without it, so it would catch a slip there.
  claim if (old state).model.is_current() {
    every point: Text, building: Text {
      if state.model.hides_required_point(point, building) {
        (old state).model.hides_required_point(point, building)
      }
    }
  }

  // An edit that fits the model is held if it needs the lead, and otherwise goes in.
  claim if (old state).model.is_current()
      and (old state).model.with_change(change, stamp) returns (after, _) {
    succeeds
      and if trial.needs_lead((old state).model.layout, after.layout) {
        result is not none
      } else {
        result is none and identical(state.model, after)
      }
  }

  // Whatever it does to the model needed no lead.
  claim if succeeds and (old state).model.is_current() {
    not trial.needs_lead((old state).model.layout, state.model.layout)
  }

  // Held or not, the edit is recorded as it was merged.
  claim if (old state).model.with_change(change, stamp) returns (_, made) {
    succeeds
      and state.edits.row(stamp.edit_id) is some(record)
      and record.change == made
      and record.status == if result is none { Status.applied } else { Status.held }
  }

  // A removal that goes in has removed the item that its author named.
  claim if succeeds and result is none and not change.is_empty() {
    state.model.layout.honors_removal((old state).model.layout, change)
  }

  // An edit of an item that has been replaced by one that was never like it leaves no trace.
  claim if (old state).model.layout.rules_out(change) {
    fails Refusal.conflict and identical(state, old state)
  }

  // The review of a held edit shows what it would have done.
  claim if (old state).model.is_current()
      and (old state).model.with_change(change, stamp) returns (after, made) {
    if succeeds and result is some(shown) {
      shown.change == made and shown.describes((old state).model, after, stamp)
    }
  }

  claim if fails or result is not none { identical(state.model, (old state).model) }

  tried = trial.run(state.model, change, stamp)
  record = Edit { author: stamp.author, submitted_at: now, change: tried.change, status: :held }
  if tried.needs_approval() {
    state.edits.insert(stamp.edit_id, record)
    return review_of(state, tried)
  }

  (hid, hid_stretches) = (points_hidden(tried), stretches_hidden(tried))
  state.edits.insert(stamp.edit_id, Edit { ..record, status: :applied, hid, hid_stretches })
  state.model = tried.model
  none
}

// A review is never stored, since any later edit could put it out of date.
pub fn review(state: State, id: Str) -> Review {
  // A held edit that still fits the model can be reviewed, and so approved.
  claim if state.edits.row(id) is some(held)
      and held.status is :held
      and state.model.with_change(held.change, held.stamp(id)) returns _ {
    succeeds
  }

  // One whose item has been replaced by one that was never like it can't.
  claim if state.edits.row(id) is some(held)
      and held.status is :held
      and state.model.layout.rules_out(held.change) {
    fails Refusal.conflict
  }

  // It shows what the edit would do now.
  claim if state.model.is_current()
      and state.edits.row(id) is some(held)
      and state.model.with_change(held.change, held.stamp(id)) returns (after, _) {
    if succeeds { result.describes(state.model, after, held.stamp(id)) }
  }

  review_of(state, try_again(state, id))
}

pub fn approve(edit state: State, id: Str, review_code: Str, decision: Decision) {
  claim if succeeds { review(old state, id).code() == review_code }
  claim if review(old state, id) returns shown { succeeds == (shown.code() == review_code) }
  claim if fails { identical(state, old state) }
  claim if (old state).edits.row(id) is some(held)
      and (old state).model.layout.rules_out(held.change) {
    fails
  }

  // What's saved is what the review showed: the held change merged with the work since, under its
  // author's name.
  claim if succeeds and (old state).model.is_current() {
    (old state).edits.row(id) is some(held)
      and held.status is :held
      and (old state).model.layout.merges(held.change, review(old state, id).change)
      and review(old state, id)
        .describes((old state).model, state.model, Stamp { edit_id: id, author: held.author })
  }

  tried = try_again(state, id)
  if review_of(state, tried).code() != review_code { fail Refusal.stale_review }

  (hid, hid_stretches) = (points_hidden(tried), stretches_hidden(tried))
  state.edits.put(id, Edit {
    ..held_edit(state, id),
    change: tried.change,
    status: :approved,
    decision,
    hid,
    hid_stretches,
  })

  state.model = tried.model
}

pub fn reject(edit state: State, id: Str, decision: Decision) {
  state.edits.put(id, Edit { ..held_edit(state, id), status: :rejected, decision })
}

pub fn withdraw(edit state: State, id: Str, decision: Decision) {
  state.edits.put(id, Edit { ..held_edit(state, id), status: :withdrawn, decision })
}

fn try_again(state: State, id: Str) -> Trial {
  record = held_edit(state, id)
  trial.run(state.model, record.change, record.stamp(id))
}

fn held_edit(state: State, id: Str) -> Edit {
  if state.edits.get(id) is some(record) and record.status is :held { return record }
  fail Refusal.not_held
}
