// Who may do what. Every handler starts with `permit`, inside the read or the change that it
// guards.
import error
import ./items { Change }
import ./state { Designer, Role, State }

pub type Action =
  | look
  | edit_buildings
  | edit_points
  | edit_stretches
  | edit_towers
  | decide
  | manage_team

table may(role: Role, action: Action) -> Bool {
  :lead       | _               => true
  :architect  | :edit_buildings => true
  :planner    | :edit_points    => true
  :planner    | :edit_stretches => true
  :tower_team | :edit_towers    => true
  _           | :look           => true
  _           | _               => false
}

pub fn action_for(change: Change) -> Action {
  match change {
    :building(_) => :edit_buildings
    :point(_) => :edit_points
    :stretch(_) => :edit_stretches
    :tower(_) => :edit_towers
  }
}

// Anyone can sign up, so an account gives no access until a lead puts it on the team.
pub fn permit(state: State, member_id: Str, action: Action) {
  if not may(designer(state, member_id).role, action) {
    fail error.forbidden("Your role doesn't allow that.", code: "wrong_role")
  }
}

pub fn permit_withdrawal(state: State, member_id: Str, edit_id: Str) {
  if designer(state, member_id).name != error.found(state.edits.get(edit_id)).author {
    fail error.forbidden("Only its author can withdraw an edit.", code: "not_author")
  }
}

pub fn designer(state: State, member_id: Str) -> Designer {
  state.team.get(member_id)
    else fail error.forbidden("Ask the lead designer for a role.", code: "not_on_team")
}
