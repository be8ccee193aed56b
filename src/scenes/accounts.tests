// Accounts, and who is on the team.
import json
import server/scenarios { anonymous, as_user, Reply }
import ./airports { open_full_size_with_two_towers }
import ./steps { appoint, hire, is_refused, kill_and_restart, log_in, sign_up, with_server }

with scenarios

fn try_sign_up(name: Str) -> Reply {
  body = json.object().put("name", name).put("password", "a long password").finish()
  anonymous().post("/join", body)
}

test "signing up gives no access" {
  with_server(() => {
    expect anonymous().get("/team").status() == 401
    expect is_refused(sign_up("eve").get("/team"), 403, "not_on_team")
  })
}

test "an email address isn't accepted as a name, since no lead could give it a role" {
  with_server(() => {
    expect is_refused(try_sign_up("ada@example.com"), 400, "bad_name")
  })
}

test "any name is either refused, or can be put on the team and taken off it" (part: Text) {
  // A generated text seldom has one of these marks in an otherwise valid name.
  name = "x{each("", "@", "/", " ", "%", "?", ":", "É")}{part.first_bytes(8)}"
  with_server(() => {
    reply = try_sign_up(name)
    if reply.status() == 400 { return }

    (lea, newcomer) = (log_in("lea"), as_user("newcomer").with_login(reply))
    expect appoint(lea, name.percent_encode(), "planner").status() == 200
    expect newcomer.get("/model").status() == 200
    expect lea.delete("/team/{name.percent_encode()}").status() == 204
    expect newcomer.get("/model").status() == 403
  })
}

test "only a lead gives roles, and access ends with the role" {
  with_server(() => {
    lea = log_in("lea")
    ada = hire(lea, "ada", "architect")
    expect ada.get("/team").json_at("team.0") == `{"name":"ada","role":"architect"}`
    expect appoint(ada, "ada", "lead").status() == 403
    expect ada.delete("/team/lea").status() == 403
    expect appoint(lea, "nobody", "planner").status() == 404
    expect appoint(lea, "ada", "pilot").status() == 400

    expect lea.delete("/team/ada").status() == 204
    expect ada.get("/team").status() == 403
  })
}

test "the last lead has to appoint another before stepping down" {
  with_server(() => {
    lea = log_in("lea")
    expect lea.delete("/team/lea").status() == 409
    expect appoint(lea, "lea", "planner").status() == 409

    _ = hire(lea, "leo", "lead")
    expect appoint(lea, "lea", "planner").status() == 200
    kill_and_restart()
    expect appoint(lea, "lea", "lead").status() == 403
  })
}

test "logging out ends just that token, and a restart doesn't bring it back" {
  with_server(() => {
    _ = open_full_size_with_two_towers()
    (ended, other) = (log_in("ada"), log_in("ada"))
    expect ended.post("/logout", "").status() == 204
    expect ended.get("/model").status() == 401 and other.get("/model").status() == 200

    kill_and_restart()
    expect ended.get("/model").status() == 401 and other.get("/model").status() == 200
  })
}
