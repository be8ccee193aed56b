// These tests break each rule in `State.rules` on purpose. The routes never do, so nothing else
// would notice if a rule were weakened or removed.

// Returns whether the rules let `user_id` make this change, where Lea leads and Ada is an
// architect.
fn is_allowed(user_id: Str, make_change: fn(edit State)) -> Bool {
  var before = State {}
  appoint(edit before, "lea", :lead)
  appoint(edit before, "ada", :architect)
  var after = copy before, tx = saved_state.fake_tx(user_id, Moment.epoch())
  make_change(edit after)
  saved_state.run_rules(before, after, edit tx)
  tx.broken_rule is none
}

fn appoint(edit state: State, name: Str, role: Role) {
  state.team.put(name, Designer { name, role })
}

test "only a lead changes the team" {
  expect is_allowed("lea", state => appoint(edit state, "ada", :lead))
  expect not is_allowed(each("ada", ""), state => appoint(edit state, "ada", :lead))
}

test "the team keeps a lead" {
  expect is_allowed("lea", state => state.team.remove("ada"))
  expect not is_allowed("lea", state => state.team.remove("lea"))
  expect not is_allowed("lea", state => appoint(edit state, "lea", :planner))
}
