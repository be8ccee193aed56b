// The steps that scenes share. A scene runs the real server on a simulated network, disk and clock.
import json
import tasks
import server/scenarios { anonymous, as_user, kill, Reply, start, TestClient }
import ../items { Change }
import ../main

pub fn with_server(scene: fn()) {
  scenarios.run(main.main, settings: ["LEAD_NAME=lea", "LEAD_PASSWORD=lea password"], scene)
}

pub fn kill_and_restart() {
  kill()
  start([])
}

pub fn sign_up(name: Str) -> TestClient {
  as_user(name).with_login(anonymous().post("/join", "name={name}&password={name}+password", :form))
}

pub fn log_in(name: Str) -> TestClient {
  as_user(name)
    .with_login(anonymous().post("/login", "name={name}&password={name}+password", :form))
}

pub fn appoint(lead: TestClient, name: Str, role: Str) -> Reply {
  lead.put("/team/{name}", json.object().put("role", role).finish())
}

pub fn hire(lead: TestClient, name: Str, role: Str) -> TestClient {
  designer = sign_up(name)
  expect appoint(lead, name, role).status() == 200
  designer
}

pub fn submit(designer: TestClient, change: Change) -> Reply {
  designer.post("/edits", json.encode(change))
}

pub fn hold(designer: TestClient, change: Change) -> Reply {
  reply = submit(designer, change)
  expect reply.status() == 202
  reply
}

// Sends these edits at the same time, and returns their statuses. The test runs in many orders.
pub fn race(edits: [(TestClient, Change)]) -> List<Int> {
  simulate(
    only: [],
    () => tasks.map_index(edits.size, i => submit(edits[i].0, edits[i].1).status()),
  )
}

// The edit that `shown` describes, as it is now.
pub fn look_again(designer: TestClient, shown: Reply) -> Reply {
  designer.get("/edits/{shown.text_at("id")}")
}

// Approves the edit that `shown` describes, with the code that it shows.
pub fn approve(lead: TestClient, shown: Reply) -> Reply {
  approve_with_code(lead, shown, shown.text_at("review_code"))
}

pub fn approve_with_code(lead: TestClient, shown: Reply, code: Str) -> Reply {
  lead.post("/edits/{shown.text_at("id")}/approve", json.object().put("review_code", code).finish())
}

pub fn reject(lead: TestClient, shown: Reply) -> Reply {
  lead.post("/edits/{shown.text_at("id")}/reject", "")
}

pub fn withdraw(author: TestClient, shown: Reply) -> Reply {
  author.post("/edits/{shown.text_at("id")}/withdraw", "")
}

pub fn is_refused(reply: Reply, status: Int, code: Str) -> Bool {
  reply.status() == status and reply.text_at("error") == code
}

// All that an approval could change.
pub fn snapshot(designer: TestClient) -> List<Text> {
  ["/model", "/hidden", "/edits"].map(path => designer.get(path).body)
}

// The JSON of a stretch's `parts`.
pub fn parts(runs: [(Int, Int)]) -> Text {
  objects = runs.map(run => json.object().put("first", run.0).put("last", run.1).finish())
  "[{objects.join(",")}]"
}

// Whether the list has just the runway, with these parts and this need.
pub fn lists_runway(reply: Reply, list: Str, runs: [(Int, Int)], needed: Int) -> Bool {
  reply.int_at("{list}.size") == 1
    and reply.text_at("{list}.0.stretch") == "runway"
    and reply.json_at("{list}.0.parts") == parts(runs)
    and reply.int_at("{list}.0.eye_height_needed") == needed
}

// The first hidden stretch's blockers, each with its first and last spots and the height it needs.
pub fn blockers(listed: Reply) -> List<(Text, Int, Int, Int)> {
  List.filled_by(listed.int_at("hidden_stretches.0.blocked_by.size"), i => {
    at = "hidden_stretches.0.blocked_by.{i}"
    (
      listed.text_at("{at}.building"),
      listed.int_at("{at}.first"),
      listed.int_at("{at}.last"),
      listed.int_at("{at}.eye_height_needed"),
    )
  })
}
