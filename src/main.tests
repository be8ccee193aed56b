// These tests run the real server on a simulated network, disk and clock.
import server/access_test { Customer }
import server/request_search
import server/scenarios { TestClient, anonymous, as_user, kill, start }

with scenarios

fn with_server(scene: fn()) {
  scenarios.run(main, settings: ["LEAD_NAME=lea", "LEAD_PASSWORD=lea password"], scene)
}

fn sign_up(name: Str) -> TestClient {
  as_user(name).with_login(anonymous().post("/join", "name={name}&password={name}+password", :form))
}

fn log_in(name: Str) -> TestClient {
  as_user(name)
    .with_login(anonymous().post("/login", "name={name}&password={name}+password", :form))
}

test "the first lead comes from the settings, and is added once" {
  with_server(() => {
    kill()
    start([])
    expect log_in("lea").get("/team").body == `{"team":[{"name":"lea","role":"lead"}]}`
  })
}

test "signing up gives no access" {
  with_server(() => {
    expect anonymous().get("/team").status() == 401
    expect sign_up("eve").get("/team").text_at("error") == "not_on_team"
  })
}

// The next two tests find each route by themselves. If one of them can't make a request work, send
// that route one here.
fn set_up_team(name: Str) -> Customer {
  (lead, outsider) = (log_in("lea"), sign_up(name))
  Customer { people: [lead, outsider], refused: [(outsider, "/team")] }
}

test "each route refuses those whose role doesn't allow it" {
  set_time_limit(5m)
  access_test.run(with_server, set_up_team, [:shared("/*")])
}

test "no sequence of requests breaks a rule" (seed: request_search.Seed) {
  request_search.run(with_server, seed, set_up_team)
}
