// The routes for the design team and its roles.
import error
import json { Json }
import server/http { Request, Response, SignedIn }
import server/verbs { Verbs }
import ./access
import ./state { database, Designer, Role }

pub fn add_routes(edit router: http.Router<Text>) {
  router.read("GET /team", list)
  router.write("PUT /team/:name", appoint)
  router.write("DELETE /team/:name", dismiss)
}

data DesignerReply is Json { name: Text, role: Role }
data TeamReply is Json { team: List<DesignerReply> }

fn list(caller: SignedIn<Text>, request: Request) -> TeamReply {
  database.read(request, state => {
    access.permit(state, caller.id, :look)
    team = state.team.all().values().map(each => DesignerReply { name: each.name, role: each.role })
    TeamReply { team: team.sorted_by(each => each.name[..]) }
  })
}

data Appointment is Json { role: Role }

fn appoint(caller: SignedIn<Text>, request: Request, name: Str, wanted: Appointment) -> Response {
  database.write(request, caller, (state, tx) => {
    access.permit(state, tx.user_id, :manage_team)
    member = error.found(tx.members.by_name(name))
    state.team.put(member.id, Designer { name: member.name, role: wanted.role })
    http.json_of(200, DesignerReply { name: member.name, role: wanted.role })
  })
}

fn dismiss(caller: SignedIn<Text>, request: Request, name: Str) -> Response {
  database.write(request, caller, (state, tx) => {
    access.permit(state, tx.user_id, :manage_team)
    member = error.found(tx.members.by_name(name))
    state.team.remove(member.id)
    tx.withhold_stored_responses(member.id)
    http.empty(204)
  })
}
