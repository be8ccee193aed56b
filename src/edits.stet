// The routes for editing the model.
import error
import server/http { Request, Response, SignedIn }
import server/verbs { Verbs }
import ./access
import ./items { Change, Refusal }
import ./layout { Stamp }
import ./state { database }

pub fn add_routes(edit router: http.Router<Text>) { router.write("POST /edits", submit) }

fn submit(caller: SignedIn<Text>, request: Request, change: Change) -> Response {
  database.write(request, caller, (state, tx) => {
    access.permit(state, tx.user_id, access.action_for(change))
    stamp = Stamp { edit_id: tx.new_id(), author: access.designer(state, tx.user_id).name }
    (model, made) = state.model.with_change(change, stamp) catch refusal { fail explain(refusal) }
    state.model = model
    http.json_of(201, made)
  })
}

fn explain(refusal: Refusal) -> error.Error {
  reason: error.Sentence = match refusal {
    :conflict => "The item is no longer as `from` has it, and the changes can't be merged."
    :unknown_tower => "The point's tower isn't in the model."
    :tower_in_use => "The tower still watches some points."
    :too_many_items => "The model has no room for another item of this kind."
    :too_many_obstructions => "That would leave more obstructions than the model has room for."
  }

  error.conflict(reason, code: "{refusal}")
}
