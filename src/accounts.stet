// Signing up and logging in. An account is never renamed or deleted, so a name in the model's
// history always means the same person. A lead ends someone's access by taking them off the team.
import error
import server/account
import server/http { Anyone, NoLimit, Request, Response, SignedIn }
import server/members
import server/verbs { Verbs }
import ./state { database }

pub fn add_routes(edit router: http.Router<Text>) {
  router.write("POST /logout", log_out)

  // These hash a password, so they get a longer time limit.
  router.with(members.slow, group => {
    group.write("POST /join", join)
    group.write("POST /login", log_in)
  })
}

// server/members limits the rate of these two itself.
fn join(_: Anyone<NoLimit>, request: Request) -> Response {
  // server/members takes such a name for an email address, and won't look it up until that's been
  // confirmed. We send no mail, so a lead could never give the account a role.
  name = account.text_in(request, "name")
  error.check(not name.contains("@"), "A name can't contain @.", code: "bad_name")
  members.sign_up_by_name(request, database)
}

fn log_in(_: Anyone<NoLimit>, request: Request) -> Response {
  members.log_in_by_name(request, database)
}

fn log_out(caller: SignedIn<Text>, request: Request) -> Response {
  members.log_out(request, caller, database)
}
