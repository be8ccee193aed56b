// Fills the built server's memory with history, and checks README.md against what then happens. It
// takes about two minutes, so the gate leaves it out. Give it a DATA folder that's new:
//
//     export PROGRAM=tmp/main DATA=tmp/full PORT=8091 URL=http://127.0.0.1:8091
//     stet build && stet run slow/full_memory.stet
import exec
import json { Json }
import web
import /src/items { Change, Delta }
import /test/support/built_server {
  add_point, approve, building, Edit, log_in, longest_name, set_eye, set_roof, start,
}

const readme: [u8] = embed "../README.md"

data Edits is Json { edits: List<Edit> }

// Raises the fifth building into view, under one idempotency key for each round.
fn raise(api: web.Client, round: Int) -> web.Response {
  change =
    Change.building(Delta { name: longest_name(4), from: building(100), to: building(30_000) })
  key = "round-{round}"
  request = web.Request {
    method: "POST",
    headers: [("idempotency-key", key)],
    body: :json(json.encode(change)),
  }

  :response(reply) = api.send("/edits", request) else panic("the server didn't reply")
  reply
}

// Returns the round in which the raise wasn't held as usual, and what it got.
fn fill_memory(api: web.Client) -> (Int, web.Response) {
  _ = set_eye(api, none, 50_000)
  for i in 0..5_000 { _ = add_point(api, i) }
  for i in 0..4 { _ = approve(api, set_roof(api, i, none, 30_000)) }
  _ = set_roof(api, 4, none, 100)
  for round in 0..2_000 {
    reply = raise(api, round)
    if reply.status != 202 { return (round, reply) }
    _ = approve(api, reply.parse_json<Edit>())
    _ = set_roof(api, 4, 30_000, 100)
  }

  panic("memory never filled")
}

// The reply as README.md would name it, as in 500 `unsure`.
fn name_of(reply: web.Response) -> Text {
  if reply.status == 507 { return "507" }
  "{reply.status} `{reply.json().at("error").text()}`"
}

fn held_count(api: web.Client) -> Int {
  api.get_json<Edits>("/edits?status=held&limit=5").edits.size
}

fn main() {
  var server = start(memory: "256M")
  api = log_in()
  (round, first) = fill_memory(api)
  replies = [first] + List.filled_by(30, _ => raise(api, round))
  refusals =
    Set.of(replies.filter(reply => reply.status != 202).map(reply => name_of(reply))).keys()
  Console.print("after {round} rounds: {refusals.join(", ")}")

  was_saved = held_count(api) > 0
  _ = exec.stop(server, :kill, 0s)
  server = start(memory: "1G")
  retry = raise(api, round)
  if not (retry.status == 202 or (was_saved and retry.already_done)) { panic("the retry failed") }
  if held_count(api) != 1 { panic("the edit wasn't recorded just once") }
  _ = exec.stop(server, :term, 10s)

  unnamed = refusals.filter(name => not readme.contains(name))
  if not unnamed.is_empty() { panic("README.md doesn't name {unnamed.join(", ")}") }
}
