// The routes for the design team and its roles.
import json { Json }
import server/http { Request, SignedIn }
import server/verbs { Verbs }
import ./access
import ./state { database, Role }

pub fn add_routes(edit router: http.Router<Text>) { router.read("GET /team", list) }

data DesignerReply is Json { name: Text, role: Role }
data TeamReply is Json { team: List<DesignerReply> }

fn list(caller: SignedIn<Text>, request: Request) -> TeamReply {
  database.read(request, state => {
    access.permit(state, caller.id, :look)
    team = state.team.all().values().map(each => DesignerReply { name: each.name, role: each.role })
    TeamReply { team: team.sorted_by(each => each.name[..]) }
  })
}
