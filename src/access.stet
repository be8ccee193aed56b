// Who may do what. Every handler starts with `permit`, inside the read or the change that it
// guards.
import error
import ./state { Designer, Role, State }

pub type Action = look | manage_team

table may(role: Role, action: Action) -> Bool {
  :lead | _     => true
  _     | :look => true
  _     | _     => false
}

// Anyone can sign up, so an account gives no access until a lead puts it on the team.
pub fn permit(state: State, member_id: Str, action: Action) {
  if not may(designer(state, member_id).role, action) {
    fail error.forbidden("Your role doesn't allow that.", code: "wrong_role")
  }
}

pub fn designer(state: State, member_id: Str) -> Designer {
  state.team.get(member_id)
    else fail error.forbidden("Ask the lead designer for a role.", code: "not_on_team")
}
