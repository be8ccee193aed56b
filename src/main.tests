// These tests run the real server on a simulated network, disk and clock.
import json
import server/access_test { Customer }
import server/request_search
import server/scenarios { Reply, TestClient, anonymous, as_user, kill, start }

with scenarios

fn with_server(scene: fn()) {
  scenarios.run(main, settings: ["LEAD_NAME=lea", "LEAD_PASSWORD=lea password"], scene)
}

fn sign_up(name: Str) -> TestClient {
  as_user(name).with_login(anonymous().post("/join", "name={name}&password={name}+password", :form))
}

fn log_in(name: Str) -> TestClient {
  as_user(name)
    .with_login(anonymous().post("/login", "name={name}&password={name}+password", :form))
}

fn appoint(lead: TestClient, name: Str, role: Str) -> Reply {
  lead.put("/team/{name}", json.object().put("role", role).finish())
}

fn hire(lead: TestClient, name: Str, role: Str) -> TestClient {
  designer = sign_up(name)
  expect appoint(lead, name, role).status() == 200
  designer
}

test "the first lead comes from the settings, and is added once" {
  with_server(() => {
    kill()
    start([])
    expect log_in("lea").get("/team").body == `{"team":[{"name":"lea","role":"lead"}]}`
  })
}

test "signing up gives no access" {
  with_server(() => {
    expect anonymous().get("/team").status() == 401
    expect sign_up("eve").get("/team").text_at("error") == "not_on_team"
  })
}

test "only a lead gives roles, and access ends with the role" {
  with_server(() => {
    lea = log_in("lea")
    ada = hire(lea, "ada", "architect")
    expect ada.get("/team").json_at("team.0") == `{"name":"ada","role":"architect"}`
    expect appoint(ada, "ada", "lead").status() == 403
    expect ada.delete("/team/lea").status() == 403
    expect appoint(lea, "nobody", "planner").status() == 404
    expect appoint(lea, "ada", "pilot").status() == 400

    expect lea.delete("/team/ada").status() == 204
    expect ada.get("/team").status() == 403
  })
}

test "the last lead has to appoint another before stepping down" {
  with_server(() => {
    lea = log_in("lea")
    expect lea.delete("/team/lea").status() == 409
    expect appoint(lea, "lea", "planner").status() == 409

    _ = hire(lea, "leo", "lead")
    expect appoint(lea, "lea", "planner").status() == 200
    kill()
    start([])
    expect appoint(lea, "lea", "lead").status() == 403
  })
}

test "a lost lead is replaced by naming a new one in the settings" {
  with_server(() => {
    kill()
    start(["LEAD_NAME=leo", "LEAD_PASSWORD=leo password"])
    expect log_in("leo").delete("/team/lea").status() == 204
  })
}

// The next two tests find each route by themselves. If one of them can't make a request work, send
// that route one here.
fn set_up_team(name: Str) -> Customer {
  (lead, outsider) = (log_in("lea"), sign_up(name))
  architect = hire(lead, "{name}_architect", "architect")
  Customer {
    people: [lead, architect, outsider],
    refused: [
      (outsider, "/* except /join /login /logout /healthz"),
      (architect, "PUT DELETE /team/*"),
    ],
  }
}

test "each route refuses those whose role doesn't allow it" {
  set_time_limit(5m)
  access_test.run(with_server, set_up_team, [:shared("/*")])
}

test "no sequence of requests breaks a rule" (seed: request_search.Seed) {
  request_search.run(with_server, seed, set_up_team)
}
