// Starting the built server and sending it the largest items, for the scripts in test/ and slow/.
import exec
import json { Json }
import settings
import web
import /src/geometry { Building, Footprint, Height, Position }
import /src/items { Change, Delta, Name, Point, Stretch, Tower }
import /src/shadows { End, Line, Part }

data Session is Json { token: Text }
pub data Blocker is Json { building: Text }
pub data HiddenPoint is Json { point: Text, eye_height_needed: Int, blocked_by: List<Blocker> }

pub data HiddenStretch is Json {
  parts: List<Part>,
  eye_height_needed: Int,
  blocked_by: List<Blocker>,
}

pub data Edit is Json {
  id: Text,
  status: Text,
  review_code: Text = "",
  would_hide: List<HiddenPoint> = [],
  would_release: List<Text> = [],
  would_hide_stretches: List<HiddenStretch> = [],
}

// Starts the server, and waits until it says that it's ready.
pub fn start(memory: Literal? = none) -> exec.Child {
  program = settings.program("PROGRAM") else panic("PROGRAM isn't set")
  var options = exec.Start {
    output: :pipe,
    error: :inherit,
    settings: [
      exec.EnvVar { name: "LEAD_NAME", value: "lea" },
      exec.EnvVar { name: "LEAD_PASSWORD", value: "a long password" },
    ],
    overrides: exec.any_environment(),
  }

  if memory is some(limit) {
    options.settings.push(exec.EnvVar { name: "STET_MEMORY", value: "{limit}" })
  }

  :started(server) = exec.start(program, options) else panic("the server didn't start")
  if Exec.stream(server, :output)?.next() is none { panic("the server didn't start") }
  server
}

pub fn log_in() -> web.Client {
  url = settings.url("URL") else panic("URL isn't set")
  var api = web.Client { site: web.site(url) }
  session = api.post_json<Session>("/login", `{"name":"lea","password":"a long password"}`)
  api.auth = web.bearer_from_secret(copy session.token, url)
  api
}

pub fn longest_name(number: Int) -> Name { number.zero_pad(64) }

pub fn tower(eye_height: Height) -> Tower {
  Tower { position: Position { x: 0, y: 0 }, eye_height }
}

pub fn building(height: Height) -> Building {
  footprint = Footprint { west: 400_000, east: 500_000, south: -900_000, north: 900_000 }
  Building { footprint, height }
}

pub fn set_eye(api: web.Client, from: Height?, to: Height) -> Edit {
  submit(api, :tower(Delta { name: longest_name(0), from: from.map(tower), to: tower(to) }))
}

pub fn set_roof(api: web.Client, number: Int, from: Height?, to: Height) -> Edit {
  name = longest_name(number)
  submit(api, :building(Delta { name, from: from.map(building), to: building(to) }))
}

pub fn point(number: Int) -> Point {
  Point {
    surface: "r".repeat(80),
    position: Position { x: 1_000_000, y: number * 300 },
    height: 0,
    tower: longest_name(0),
    required: true,
  }
}

pub fn add_point(api: web.Client, number: Int) -> Edit {
  submit(api, :point(Delta { name: longest_name(number), to: point(number) }))
}

// It's 4 km long, and a metre below the points, so that it's hidden before they are.
pub fn add_stretch(api: web.Client, number: Int) -> Edit {
  start = End { x: 1_000_000, y: -2_000_000, height: -1000 }
  line = Line { start, end: End { ..start, y: 2_000_000 } }
  stretch = Stretch { surface: "r".repeat(80), line, tower: longest_name(0), required: true }
  submit(api, :stretch(Delta { name: longest_name(number), to: stretch }))
}

pub fn submit(api: web.Client, change: Change) -> Edit {
  api.post_json<Edit>("/edits", json.encode(change))
}

pub fn is_refused(api: web.Client, change: Change) -> Bool {
  request = web.Request { method: "POST", body: :json(json.encode(change)) }
  api.send("/edits", request).status() == 409
}

pub fn approve(api: web.Client, held: Edit) -> Edit {
  approval = json.object().put("review_code", held.review_code).finish()
  api.post_json<Edit>("/edits/{held.id}/approve", approval)
}
