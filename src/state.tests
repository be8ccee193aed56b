// These tests break each rule in `State.rules` on purpose. The routes never do, so nothing else
// would notice if a rule were weakened or removed.
import ./samples { block, edited, point, set_building, set_point, small_airport }

// Returns whether the rules let `user_id` make this change, where Lea leads and Ada is an
// architect.
fn is_allowed(user_id: Str, make_change: fn(edit State)) -> Bool {
  var before = State { model: edited(small_airport(), "pat", set_point("apron", none, apron())) }
  record(edit before, "waiting", :held)
  record(edit before, "done", :rejected)
  appoint(edit before, "lea", :lead)
  appoint(edit before, "ada", :architect)
  var after = copy before, tx = saved_state.fake_tx(user_id, Moment.epoch())
  make_change(edit after)
  saved_state.run_rules(before, after, edit tx)
  tx.broken_rule is none
}

// This is hidden behind the hangar.
fn apron() -> items.Point { items.Point { ..point(600), required: false } }

fn raise_hangar() -> Change { set_building("hangar", block(500, 20), block(500, 30)) }

fn record(edit state: State, id: Str, status: Status) {
  state.edits.put(id, Edit {
    author: "ada",
    submitted_at: Moment.epoch(),
    change: raise_hangar(),
    status,
  })
}

fn appoint(edit state: State, name: Str, role: Role) {
  state.team.put(name, Designer { name, role })
}

test "only a lead changes the team" {
  expect is_allowed("lea", state => appoint(edit state, "ada", :lead))
  expect not is_allowed(each("ada", ""), state => appoint(edit state, "ada", :lead))
}

test "the team keeps a lead" {
  expect is_allowed("lea", state => state.team.remove("ada"))
  expect not is_allowed("lea", state => state.team.remove("lea"))
  expect not is_allowed("lea", state => appoint(edit state, "lea", :planner))
}

test "only a lead approves an edit" {
  expect is_allowed("lea", state => record(edit state, "waiting", :approved))
  expect not is_allowed(each("ada", ""), state => record(edit state, "waiting", :approved))
}

test "only an approval hides a required point" {
  change = each(raise_hangar(), set_point("apron", apron(), point(600)))
  expect not is_allowed("lea", state => { state.model = edited(state.model, "ada", change) })
  expect is_allowed("lea", state => {
    state.model = edited(state.model, "ada", change)
    record(edit state, "waiting", :approved)
  })
}

test "an edit's record is final unless it's held" {
  expect not is_allowed("lea", state => record(edit state, "done", :held))
  expect not is_allowed("lea", state => state.edits.remove("done"))
}
