// Runs the built server on the largest model that its limits allow, where every sightline passes
// over every building, and checks that the result is really on the disk.
import error
import exec
import json { Json }
import web
import /src/items { Change, Delta, Point }
import /src/shadows { Part }
import ./support/built_server {
  add_point, add_stretch, approve, Edit, HiddenPoint, HiddenStretch, is_refused, log_in,
  longest_name, point, set_eye, set_roof, start, submit, tower,
}

data Hidden is Json { hidden: List<HiddenPoint>, hidden_stretches: List<HiddenStretch> }

fn verify(what: Str, is_right: fn() -> Bool fails error.Error) {
  started = Clock.monotonic()
  if not is_right() { panic("failed: {what}") }
  Console.print("{Clock.monotonic() - started}: {what}")
}

fn within_2s(send: fn() -> Edit fails error.Error) -> Edit {
  started = Clock.monotonic()
  reply = send()
  if Clock.monotonic() - started > 2s { panic("an edit to the tower took over 2 s") }
  reply
}

// Holds five raised buildings, each of which hides the 4,999 points that are left, and lowers them.
fn verify_one_reading(api: web.Client) {
  held = List.filled_by(5, i => set_roof(api, i, 20_000, 21_000))
  verify("five buildings that hide every point are approved with their first codes", () => {
    held.reversed().all(each => approve(api, each).status == "approved")
  })

  verify("all five are listed", () => {
    api.get_json<Hidden>("/hidden").hidden.count(each => each.blocked_by.size == 5) == 4_999
  })

  for i in 0..5 { _ = set_roof(api, i, 21_000, 20_000) }
}

// The first point has been removed. Another takes its name, and is given to a second tower.
fn verify_reused_name(api: web.Client) {
  (name, other_tower) = (longest_name(0), longest_name(1))
  newcomer = Point { ..point(1), surface: "🛬".repeat(80) }
  _ = submit(api, :tower(Delta { name: other_tower, to: tower(50_000) }))
  _ = submit(api, :point(Delta { name, to: newcomer }))
  verify("an edit of the removed point is refused", () => {
    is_refused(api, :point(Delta { name, from: point(0), to: Point { ..point(0), height: 1 } }))
  })

  verify("the new point goes to another tower with approval", () => {
    to = Point { ..newcomer, tower: other_tower }
    held = submit(api, :point(Delta { name, from: newcomer, to }))
    held.would_release == [name] and approve(api, held).status == "approved"
  })

  verify("an edit of the new point as it was added is merged", () => {
    to = Point { ..newcomer, height: 1 }
    submit(api, :point(Delta { name, from: newcomer, to })).status == "applied"
  })
}

// Goes on from a full model that hides nothing, whose eye is at 40,001.
fn verify_stretches(api: web.Client) {
  _ = set_eye(api, 40_001, 50_000)
  for i in 10..55 { _ = set_roof(api, i, 10_000, 20_000) }
  for i in 0..500 { _ = add_stretch(api, i) }

  held = within_2s(() => set_eye(api, 50_000, 41_000))
  verify("a lowered tower is held for 25,000 obstructions of stretches", () => {
    held.would_hide_stretches.count(each => {
      each.parts == [Part { first: 200_000, last: 3_800_000 }]
        and each.eye_height_needed == 41_001
        and each.blocked_by.size == 50
    }) == 500
  })

  verify("it's reviewed", () => api.get_json<Edit>("/edits/{held.id}") == held)
  verify("it's approved", () => within_2s(() => approve(api, held)).status == "approved")
  verify("the hidden stretches are listed", () => {
    api.get_json<Hidden>("/hidden").hidden_stretches == held.would_hide_stretches
  })

  verify("the needed height clears them", () => {
    _ = within_2s(() => set_eye(api, 41_000, 41_001))
    api.get_json<Hidden>("/hidden").hidden_stretches.is_empty()
  })
}

fn main() {
  var server = start()
  api = log_in()
  _ = set_eye(api, none, 50_000)
  for i in 0..2_000 {
    _ = set_roof(api, i, none, if i < 5 { 20_000 } else { 10_000 })
  }

  for i in 0..5_000 { _ = add_point(api, i) }
  verify("the model is shown", () => api.get("/model").status == 200)
  verify("ten million obstructions are refused", () => {
    is_refused(api, :tower(Delta { name: longest_name(0), from: tower(50_000), to: tower(0) }))
  })

  held = set_eye(api, 50_000, 40_000)
  verify("a lowered tower is held for 25,000 obstructions", () => {
    held.would_hide.count(each => each.eye_height_needed == 40_001 and each.blocked_by.size == 5)
      == 5_000
  })

  verify("it's reviewed", () => api.get_json<Edit>("/edits/{held.id}") == held)
  verify("it's approved", () => approve(api, held).status == "approved")

  verify("a harmless edit still goes in", () => {
    set_roof(api, 9, 10_000, 11_000).status == "applied"
  })

  verify("the edits are listed", () => api.get("/edits?limit=200").status == 200)

  _ = exec.stop(server, :kill, 0s)
  server = start()
  verify(
    "the hidden points outlast a kill",
    () => api.get_json<Hidden>("/hidden").hidden == held.would_hide,
  )

  removal = Change.point(Delta { name: longest_name(0), from: point(0) })
  verify("a required point is removed with approval", () => {
    release = submit(api, removal)
    release.would_release == [longest_name(0)] and approve(api, release).status == "approved"
  })

  verify("it can't be removed again", () => is_refused(api, removal))
  verify("the needed height clears them", () => {
    _ = set_eye(api, 40_000, 40_001)
    api.get_json<Hidden>("/hidden").hidden.is_empty()
  })

  verify_one_reading(api)
  verify_stretches(api)
  verify_reused_name(api)
  if exec.stop(server, :term, 10s) is not :exited(0) { panic("the server didn't stop cleanly") }
}
