// Runs the built server on the largest model that its limits allow, where every sightline passes
// over every building, and checks that the result is really on the disk.
import error
import exec
import json { Json }
import settings
import web
import /src/geometry { Building, Footprint, Height, Position }
import /src/items { Change, Delta, Name, Point, Stretch, Tower }
import /src/shadows { End, Line, Part }

data Session is Json { token: Text }
data Blocker is Json { building: Text }
data HiddenPoint is Json { point: Text, eye_height_needed: Int, blocked_by: List<Blocker> }
data HiddenStretch is Json { parts: List<Part>, eye_height_needed: Int, blocked_by: List<Blocker> }
data Hidden is Json { hidden: List<HiddenPoint>, hidden_stretches: List<HiddenStretch> }

pub data Edit is Json {
  id: Text,
  status: Text,
  review_code: Text = "",
  would_hide: List<HiddenPoint> = [],
  would_release: List<Text> = [],
  would_hide_stretches: List<HiddenStretch> = [],
}

// Starts the server, and waits until it says that it's ready.
pub fn start(memory: Literal? = none) -> exec.Child {
  program = settings.program("PROGRAM") else panic("PROGRAM isn't set")
  var options = exec.Start {
    output: :pipe,
    error: :inherit,
    settings: [
      exec.EnvVar { name: "LEAD_NAME", value: "lea" },
      exec.EnvVar { name: "LEAD_PASSWORD", value: "a long password" },
    ],
    overrides: exec.any_environment(),
  }

  if memory is some(limit) {
    options.settings.push(exec.EnvVar { name: "STET_MEMORY", value: "{limit}" })
  }

  :started(server) = exec.start(program, options) else panic("the server didn't start")
  if Exec.stream(server, :output)?.next() is none { panic("the server didn't start") }
  server
}

pub fn log_in() -> web.Client {
  url = settings.url("URL") else panic("URL isn't set")
  var api = web.Client { site: web.site(url) }
  session = api.post_json<Session>("/login", `{"name":"lea","password":"a long password"}`)
  api.auth = web.bearer_from_secret(copy session.token, url)
  api
}

pub fn longest_name(number: Int) -> Name { number.zero_pad(64) }

fn tower(eye_height: Height) -> Tower { Tower { position: Position { x: 0, y: 0 }, eye_height } }

pub fn building(height: Height) -> Building {
  footprint = Footprint { west: 400_000, east: 500_000, south: -900_000, north: 900_000 }
  Building { footprint, height }
}

pub fn set_eye(api: web.Client, from: Height?, to: Height) -> Edit {
  submit(api, :tower(Delta { name: longest_name(0), from: from.map(tower), to: tower(to) }))
}

pub fn set_roof(api: web.Client, number: Int, from: Height?, to: Height) -> Edit {
  name = longest_name(number)
  submit(api, :building(Delta { name, from: from.map(building), to: building(to) }))
}

fn point(number: Int) -> Point {
  Point {
    surface: "r".repeat(80),
    position: Position { x: 1_000_000, y: number * 300 },
    height: 0,
    tower: longest_name(0),
    required: true,
  }
}

pub fn add_point(api: web.Client, number: Int) -> Edit {
  submit(api, :point(Delta { name: longest_name(number), to: point(number) }))
}

// It's 4 km long, and a metre below the points, so that it's hidden before they are.
fn add_stretch(api: web.Client, number: Int) -> Edit {
  start = End { x: 1_000_000, y: -2_000_000, height: -1000 }
  line = Line { start, end: End { ..start, y: 2_000_000 } }
  stretch = Stretch { surface: "r".repeat(80), line, tower: longest_name(0), required: true }
  submit(api, :stretch(Delta { name: longest_name(number), to: stretch }))
}

fn submit(api: web.Client, change: Change) -> Edit {
  api.post_json<Edit>("/edits", json.encode(change))
}

fn is_refused(api: web.Client, change: Change) -> Bool {
  request = web.Request { method: "POST", body: :json(json.encode(change)) }
  api.send("/edits", request).status() == 409
}

pub fn approve(api: web.Client, held: Edit) -> Edit {
  approval = json.object().put("review_code", held.review_code).finish()
  api.post_json<Edit>("/edits/{held.id}/approve", approval)
}

fn verify(what: Str, is_right: fn() -> Bool fails error.Error) {
  started = Clock.monotonic()
  if not is_right() { panic("failed: {what}") }
  Console.print("{Clock.monotonic() - started}: {what}")
}

fn within_2s(send: fn() -> Edit fails error.Error) -> Edit {
  started = Clock.monotonic()
  reply = send()
  if Clock.monotonic() - started > 2s { panic("an edit to the tower took over 2 s") }
  reply
}

// Holds five raised buildings, each of which hides the 4,999 points that are left, and lowers them.
fn verify_one_reading(api: web.Client) {
  held = List.filled_by(5, i => set_roof(api, i, 20_000, 21_000))
  verify("five buildings that hide every point are approved with their first codes", () => {
    held.reversed().all(each => approve(api, each).status == "approved")
  })

  verify("all five are listed", () => {
    api.get_json<Hidden>("/hidden").hidden.count(each => each.blocked_by.size == 5) == 4_999
  })

  for i in 0..5 { _ = set_roof(api, i, 21_000, 20_000) }
}

// The first point has been removed. Another takes its name, and is given to a second tower.
fn verify_reused_name(api: web.Client) {
  (name, other_tower) = (longest_name(0), longest_name(1))
  newcomer = Point { ..point(1), surface: "🛬".repeat(80) }
  _ = submit(api, :tower(Delta { name: other_tower, to: tower(50_000) }))
  _ = submit(api, :point(Delta { name, to: newcomer }))
  verify("an edit of the removed point is refused", () => {
    is_refused(api, :point(Delta { name, from: point(0), to: Point { ..point(0), height: 1 } }))
  })

  verify("the new point goes to another tower with approval", () => {
    to = Point { ..newcomer, tower: other_tower }
    held = submit(api, :point(Delta { name, from: newcomer, to }))
    held.would_release == [name] and approve(api, held).status == "approved"
  })

  verify("an edit of the new point as it was added is merged", () => {
    to = Point { ..newcomer, height: 1 }
    submit(api, :point(Delta { name, from: newcomer, to })).status == "applied"
  })
}

// Goes on from a full model that hides nothing, whose eye is at 40,001.
fn verify_stretches(api: web.Client) {
  _ = set_eye(api, 40_001, 50_000)
  for i in 10..55 { _ = set_roof(api, i, 10_000, 20_000) }
  for i in 0..500 { _ = add_stretch(api, i) }

  held = within_2s(() => set_eye(api, 50_000, 41_000))
  verify("a lowered tower is held for 25,000 obstructions of stretches", () => {
    held.would_hide_stretches.count(each => {
      each.parts == [Part { first: 200_000, last: 3_800_000 }]
        and each.eye_height_needed == 41_001
        and each.blocked_by.size == 50
    }) == 500
  })

  verify("it's reviewed", () => api.get_json<Edit>("/edits/{held.id}") == held)
  verify("it's approved", () => within_2s(() => approve(api, held)).status == "approved")
  verify("the hidden stretches are listed", () => {
    api.get_json<Hidden>("/hidden").hidden_stretches == held.would_hide_stretches
  })

  verify("the needed height clears them", () => {
    _ = within_2s(() => set_eye(api, 41_000, 41_001))
    api.get_json<Hidden>("/hidden").hidden_stretches.is_empty()
  })
}

fn main() {
  var server = start()
  api = log_in()
  _ = set_eye(api, none, 50_000)
  for i in 0..2_000 {
    _ = set_roof(api, i, none, if i < 5 { 20_000 } else { 10_000 })
  }

  for i in 0..5_000 { _ = add_point(api, i) }
  verify("the model is shown", () => api.get("/model").status == 200)
  verify("ten million obstructions are refused", () => {
    is_refused(api, :tower(Delta { name: longest_name(0), from: tower(50_000), to: tower(0) }))
  })

  held = set_eye(api, 50_000, 40_000)
  verify("a lowered tower is held for 25,000 obstructions", () => {
    held.would_hide.count(each => each.eye_height_needed == 40_001 and each.blocked_by.size == 5)
      == 5_000
  })

  verify("it's reviewed", () => api.get_json<Edit>("/edits/{held.id}") == held)
  verify("it's approved", () => approve(api, held).status == "approved")

  verify("a harmless edit still goes in", () => {
    set_roof(api, 9, 10_000, 11_000).status == "applied"
  })

  verify("the edits are listed", () => api.get("/edits?limit=200").status == 200)

  _ = exec.stop(server, :kill, 0s)
  server = start()
  verify(
    "the hidden points outlast a kill",
    () => api.get_json<Hidden>("/hidden").hidden == held.would_hide,
  )

  removal = Change.point(Delta { name: longest_name(0), from: point(0) })
  verify("a required point is removed with approval", () => {
    release = submit(api, removal)
    release.would_release == [longest_name(0)] and approve(api, release).status == "approved"
  })

  verify("it can't be removed again", () => is_refused(api, removal))
  verify("the needed height clears them", () => {
    _ = set_eye(api, 40_000, 40_001)
    api.get_json<Hidden>("/hidden").hidden.is_empty()
  })

  verify_one_reading(api)
  verify_stretches(api)
  verify_reused_name(api)
  if exec.stop(server, :term, 10s) is not :exited(0) { panic("the server didn't stop cleanly") }
}
