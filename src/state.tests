// These tests break each rule in `State.rules` on purpose. The routes never do, so nothing else
// would notice if a rule were weakened or removed.
import ./items { Point, Stretch }
import ./samples {
  block, box, crossway, edited, point, raise_hangar, set_building, set_point, set_stretch,
  set_tower, small_airport, tower,
}
import ./geometry

// Returns the rule that stops `user_id` from making this change, where Lea leads and Ada is an
// architect. The hangar hides the optional apron and, with approval, the required exit. From the
// ramp tower, the depot likewise hides some of the optional verge and the required edge.
fn broken_rule(user_id: Str, make_change: fn(edit State)) -> Text? {
  var before = State { model: edited(small_airport(), "pat", set_point("apron", none, apron())) }
  before.model = edited(before.model, "pat", set_point("exit", none, point(600)))
  before.model = edited(before.model, "tom", set_tower(none, tower(50), "ramp"))
  before.model = edited(before.model, "ada", set_building("depot", none, depot()))
  before.model = edited(before.model, "pat", set_stretch("edge", none, edge()))
  before.model = edited(before.model, "pat", set_stretch("verge", none, verge()))
  record(edit before, "waiting", :held)
  record(edit before, "done", :rejected)
  appoint(edit before, "lea", :lead)
  appoint(edit before, "ada", :architect)
  var after = copy before, tx = saved_state.fake_tx(user_id, Moment.epoch())
  make_change(edit after)
  saved_state.run_rules(before, after, edit tx)
  "{try tx.broken_rule}"
}

fn is_allowed(user_id: Str, make_change: fn(edit State)) -> Bool {
  broken_rule(user_id, make_change) is none
}

fn apron() -> Point { Point { ..point(600), required: false } }

fn depot() -> geometry.Building { block(-450, 30) }
fn edge(x: geometry.Coordinate = -1000) -> Stretch { Stretch { ..crossway(x), tower: "ramp" } }
fn verge() -> Stretch { Stretch { ..edge(), required: false } }

fn record(edit state: State, id: Str, status: Status) {
  state.edits.put(id, Edit {
    author: "ada",
    submitted_at: Moment.epoch(),
    change: raise_hangar(30),
    status,
  })
}

fn appoint(edit state: State, name: Str, role: Role) {
  state.team.put(name, Designer { name, role })
}

test "only a lead changes the team" {
  expect is_allowed("lea", state => appoint(edit state, "ada", :lead))
  expect not is_allowed(each("ada", ""), state => appoint(edit state, "ada", :lead))
}

test "the team keeps a lead" {
  expect is_allowed("lea", state => state.team.remove("ada"))
  expect not is_allowed("lea", state => state.team.remove("lea"))
  expect not is_allowed("lea", state => appoint(edit state, "lea", :planner))
}

test "only a lead approves an edit" {
  expect is_allowed("lea", state => record(edit state, "waiting", :approved))
  expect not is_allowed(each("ada", ""), state => record(edit state, "waiting", :approved))
}

// Puts Ada's change in the model, and records it under `id`.
fn enter(
  edit state: State,
  id: Str,
  change: Change,
  status: Status,
  hid: List<Text> = [],
  hid_stretches: List<Text> = [],
) {
  entered = Edit { author: "ada", submitted_at: Moment.epoch(), change, status, hid, hid_stretches }
  state.model = state.model.with_change(change, entered.stamp(id)).0
  state.edits.put(id, entered)
}

const needs_approval = "only its approval lets an edit hide a required point"

test "only an approval that lists a required point hides it, or hides it further" {
  (change, name) = each(
    (set_building("shed", none, block(900, 30)), "threshold"),
    (set_point("apron", apron(), point(600)), "apron"),
    (raise_hangar(21), "exit"),
    (set_building("hangar", block(500, 20), block(600, 1)), "exit"),
    (set_tower(tower(50), tower(49)), "exit"),
    (set_point("exit", point(600), point(610)), "exit"),
    (set_point("exit", point(600), Point { ..point(600), height: 1 }), "exit"),
  )

  expect broken_rule("ada", state => enter(edit state, "new", change, :applied, [name]))
    == needs_approval
  expect broken_rule("lea", state => enter(edit state, "waiting", change, :approved, ["other"]))
    == needs_approval
  expect is_allowed("lea", state => enter(edit state, "waiting", change, :approved, [name]))
}

test "an edit that eases an obstruction, or hides only an optional point, needs no approval" {
  change = each(
    set_building("hangar", block(500, 20), block(500, 19)),
    set_tower(tower(50), tower(51)),
    set_point("apron", apron(), Point { ..apron(), height: -1 }),
    set_point("exit", point(600), Point { ..point(600), surface: "Taxiway A" }),
    set_point("apron", apron(), none),
  )

  expect is_allowed("ada", state => enter(edit state, "new", change, :applied))
}

test "an approval has to list every point that it hides, and covers no other edit" {
  hid: List<Text> = ["exit", "threshold"]
  expect is_allowed("lea", state => enter(edit state, "waiting", raise_hangar(30), :approved, hid))
  expect broken_rule("lea", state => enter(edit state, "waiting", raise_hangar(30), :approved, [
    "exit",
  ])) == needs_approval
  expect broken_rule("lea", state => {
    enter(edit state, "waiting", raise_hangar(30), :approved, hid)
    enter(edit state, "waiting too", set_tower(tower(50), tower(49)), :approved, hid)
  }) == needs_approval
}

test "only its own approval releases a required point, whether that's seen or hidden" {
  change = each(
    set_point("threshold", point(1000), Point { ..point(1000), required: false }),
    set_point("threshold", point(1000), none),
    set_point("threshold", point(1000), Point { ..point(1000), tower: "ramp" }),
    set_point("exit", point(600), apron()),
    set_point("exit", point(600), none),
    set_point("exit", point(600), Point { ..point(600), tower: "ramp" }),
  )

  rule = "only its approval lets an edit release a required point"
  expect is_allowed("lea", state => enter(edit state, "waiting", change, :approved))
  expect broken_rule("lea", state => enter(edit state, "new", change, :applied)) == rule
  expect broken_rule("lea", state => {
    enter(edit state, "waiting", set_tower(tower(50), tower(51)), :approved)
    enter(edit state, "new", change, :applied)
  }) == rule
}

test "only an approval that lists a required stretch hides it further" {
  (change, name) = each(
    (set_building("shed", none, depot()), "edge"),
    (set_building("depot", depot(), block(-450, 31)), "edge"),
    (set_building("depot", depot(), box(-500, -450, -51, 0, 30)), "edge"),
    (set_building("depot", depot(), box(-500, -450, 0, 51, 30)), "edge"),
    (set_tower(tower(50), tower(49), "ramp"), "edge"),
    (set_stretch("edge", edge(), edge(-1001)), "edge"),
    (set_stretch("verge", verge(), edge()), "verge"),
    (set_stretch("kerb", none, edge()), "kerb"),
  )

  rule = "only its approval lets an edit hide a required stretch"
  expect broken_rule("ada", state => enter(edit state, "new", change, :applied, [], [name])) == rule
  expect broken_rule("lea", state => enter(edit state, "waiting", change, :approved, [name]))
    == rule
  expect is_allowed("lea", state => enter(edit state, "waiting", change, :approved, [], [name]))
}

test "an edit that shrinks a shadow, or changes only an optional stretch, needs no approval" {
  change = each(
    set_building("depot", depot(), block(-450, 29)),
    set_building("depot", depot(), box(-500, -450, -49, 49, 30)),
    set_tower(tower(50), tower(51), "ramp"),
    set_stretch("edge", edge(), Stretch { ..edge(), surface: "Taxiway A" }),
    set_stretch("verge", verge(), Stretch { ..verge(), line: edge(-900).line }),
    set_stretch("verge", verge(), none),
  )

  expect is_allowed("ada", state => enter(edit state, "new", change, :applied))
}

test "only its own approval releases a required stretch" {
  versions: List<Stretch?> = [verge(), edge(-100), Stretch { ..edge(), tower: "main" }, none]
  change = set_stretch("edge", edge(), each(versions))
  rule = "only its approval lets an edit release a required stretch"
  expect is_allowed("lea", state => enter(edit state, "waiting", change, :approved))
  expect broken_rule("lea", state => enter(edit state, "new", change, :applied)) == rule
}

const needs_record = "the layout changes only as an edit's record says"

test "nothing slips into the layout beside an approval, or without a record" {
  change = each(
    set_building("shed", none, block(200, 1)),
    set_tower(tower(50), tower(49)),
    set_point("apron", apron(), none),
    set_stretch("verge", verge(), none),
  )

  expect broken_rule("lea", state => { state.model = edited(state.model, "ada", change) })
    == needs_record
  expect broken_rule("lea", state => {
    enter(edit state, "waiting", raise_hangar(30), :approved, ["exit", "threshold"])
    state.model = edited(state.model, "ada", change)
  }) == needs_record
}

test "an edit's record has the change that was made, and the author that the item shows" {
  made = set_tower(tower(50), tower(51))
  (change, author, status) = each(
    (set_tower(tower(50), tower(52)), "ada", Status.applied),
    (set_tower(tower(49), tower(51)), "ada", Status.applied),
    (set_tower(tower(50), tower(51), "ramp"), "ada", Status.applied),
    (made, "abe", Status.applied),
    (made, "ada", Status.held),
  )

  expect broken_rule("ada", state => {
    enter(edit state, "new", made, :applied)
    state.edits.put("new", Edit { author, submitted_at: Moment.epoch(), change, status })
  }) == needs_record
}

test "an edit's record is final unless it's held" {
  expect not is_allowed("lea", state => record(edit state, "done", :held))
  expect not is_allowed("lea", state => state.edits.remove("done"))
}
