// The routes for editing the model.
import error
import json { Json }
import server/http { Request, Response, SignedIn }
import server/saved_state { Tx }
import server/verbs { Verbs }
import ./access
import ./hidden_points { HiddenPoint }
import ./hidden_stretches { HiddenStretch }
import ./items { Change, Refusal }
import ./layout { Stamp }
import ./state { database, Decision, Edit, State, Status }
import ./workflow { Review }

pub fn add_routes(edit router: http.Router<Text>) {
  // A change to a tower may trace every point and stretch against every building.
  router.with(http.Options { cpu: 5s }, group => {
    // allow(mass-assignment): Every field of an item is its designer's to set.
    group.write("POST /edits", submit)
    group.read("GET /edits/:id", show)
    group.write("POST /edits/:id/approve", approve)
  })

  router.read("GET /edits", list)
  router.write("POST /edits/:id/reject", reject)
  router.write("POST /edits/:id/withdraw", withdraw)
}

data EditReply is Json {
  id: Text,
  author: Text,
  submitted_at: Moment,
  status: Status,
  decision: Decision?,
  change: Change,
  hid: List<Text>,
  hid_stretches: List<Text>,
  would_hide: List<HiddenPoint>? = none,
  would_hide_stretches: List<HiddenStretch>? = none,
  would_release: List<Text>? = none,
  would_release_stretches: List<Text>? = none,
  review_code: Text? = none,
  refusal: Refusal? = none,  // why a held edit couldn't go into the model as it stands
}

fn reply_for(id: Str, record: Edit) -> EditReply {
  Edit { author, submitted_at, status, decision, change, hid, hid_stretches } = record
  EditReply { id, author, submitted_at, status, decision, change, hid, hid_stretches }
}

fn find(state: State, id: Str) -> EditReply { reply_for(id, error.found(state.edits.get(id))) }

fn EditReply.with_review(self, review: Review) -> EditReply {
  EditReply {
    ..self,
    change: review.change,
    would_hide: review.would_hide,
    would_hide_stretches: review.would_hide_stretches,
    would_release: review.would_release(),
    would_release_stretches: review.would_release_stretches(),
    review_code: review.code(),
  }
}

// The check and the save are one change to the store, so each edit is checked with all before it.
fn submit(caller: SignedIn<Text>, request: Request, change: Change) -> Response {
  database.write(request, caller, (state, tx) => {
    access.permit(state, tx.user_id, access.action_for(change))
    error.check(not change.is_empty(), "`from` and `to` have to differ.", code: "empty_change")
    stamp = Stamp { edit_id: tx.new_id(), author: access.designer(state, tx.user_id).name }
    review = workflow.submit(edit state, change, stamp, tx.now) catch refusal {
      fail explain(refusal)
    }

    reply = find(state, stamp.edit_id)
    if review is some(found) {
      http.json_of(202, reply.with_review(found))
    } else {
      http.json_of(201, reply)
    }
  })
}

type PageSize = Int where 1 <= it <= 200
data Wanted is http.Query { status: Status? = none, from: Text = "", limit: PageSize = 50 }
data EditsReply is Json { edits: List<EditReply>, next: Text? }

fn list(caller: SignedIn<Text>, request: Request, wanted: Wanted) -> EditsReply {
  database.read(request, state => {
    access.permit(state, caller.id, :look)
    page = if wanted.status is some(status) {
      state.edits
        .all_with_key(it => it.status, status.name)
        .reversed()
        .page(wanted.from, wanted.limit, (id, record) => reply_for(id, record))
    } else {
      state.edits.all()
        .reversed()
        .page(wanted.from, wanted.limit, (id, record) => reply_for(id, record))
    }

    EditsReply { edits: page.items, next: page.next }
  })
}

fn show(caller: SignedIn<Text>, request: Request, id: Str) -> EditReply {
  database.read(request, state => {
    access.permit(state, caller.id, :look)
    reply = find(state, id)
    if reply.status is not :held { return reply }
    reply.with_review(workflow.review(state, id)) catch refusal { EditReply { ..reply, refusal } }
  })
}

data Approval is Json { review_code: Text }

fn approve(caller: SignedIn<Text>, request: Request, id: Str, approval: Approval) -> Response {
  database.write(request, caller, (state, tx) => {
    access.permit(state, tx.user_id, :decide)
    decision = decision_on(state, tx, id)
    workflow.approve(edit state, id, approval.review_code, decision) catch e { fail explain(e) }
    http.json_of(200, find(state, id))
  })
}

fn reject(caller: SignedIn<Text>, request: Request, id: Str) -> Response {
  database.write(request, caller, (state, tx) => {
    access.permit(state, tx.user_id, :decide)
    decision = decision_on(state, tx, id)
    workflow.reject(edit state, id, decision) catch e { fail explain(e) }
    http.json_of(200, find(state, id))
  })
}

fn withdraw(caller: SignedIn<Text>, request: Request, id: Str) -> Response {
  database.write(request, caller, (state, tx) => {
    access.permit_withdrawal(state, tx.user_id, id)
    decision = decision_on(state, tx, id)
    workflow.withdraw(edit state, id, decision) catch e { fail explain(e) }
    http.json_of(200, find(state, id))
  })
}

// Fails with 404 if there's no such edit.
fn decision_on(state: State, tx: Tx, id: Str) -> Decision {
  _ = error.found(state.edits.get(id))
  Decision { by: access.designer(state, tx.user_id).name, at: tx.now }
}

fn explain(refusal: Refusal) -> error.Error {
  reason: error.Sentence = match refusal {
    :conflict => "The item is no longer as `from` has it, and the changes can't be merged."
    :unknown_item => "The item to remove isn't in the model."
    :unknown_tower => "The point's or stretch's tower isn't in the model."
    :tower_in_use => "The tower still watches some points or stretches."
    :too_many_items => "The model has no room for another item of this kind."
    :too_many_obstructions => "That would leave more obstructions than the model has room for."
    :not_held => "The edit isn't waiting for a decision."
    :stale_review => "That isn't the edit's current review code. Look at the edit again."
  }

  error.conflict(reason, code: "{refusal}")
}
