// What `State.rules` checks at every save, by subject.
part of state

// The edits that go into the model between `before` and `after`, with their ids.
fn entering_edits(before: State, after: State) -> List<(Text, Edit)> {
  var entering = List<(Text, Edit)>()
  for_each_changed(before.edits, after.edits, (id, now) => {
    if now is some(record) and record.status is :applied | :approved { entering.push((id, record)) }
  })

  entering
}

// An approval covers a change only if no other edit goes in with it.
fn sole_approval(entering: [(Text, Edit)]) -> read Edit? {
  if entering is [(_, record)] and record.status is :approved { record } else { none }
}

fn guard_team(before: State, after: State, edit tx: Tx) {
  if is_unchanged(before.team, after.team) { return }

  // A lead who is named in the server's settings is added in the change that makes their account.
  from_settings = tx.role > 0 and tx.caller_id == ""
  tx.guard_rule("only a lead changes the team", before.is_lead(tx.user_id) or from_settings)
  tx.guard_rule(
    "the team keeps a lead",
    after.has_lead(),
    message: "The team needs a lead designer. Appoint another one first.",
  )
}

fn guard_records(before: State, after: State, entering: [(Text, Edit)], edit tx: Tx) {
  approves_none = after.edits.all_changes(before.edits, (_, _, now) => now?.status != :approved)
  kept_approver =
    tx.keeps_rule("only a lead approves an edit", approves_none or before.is_lead(tx.user_id))
  proved require kept_approver

  changes = entering.map(((id, record)) => (record.stamp(id), record.change))
  tx.guard_rule(
    "the layout changes only as an edit's record says",
    audit.is_explained(before.model.layout, after.model.layout, changes),
  )

  is_final = after.edits.all_old_rows(before.edits, record => record.status is :held)
  kept_final = tx.keeps_rule("an edit's record is final unless it's held", is_final)
  proved require kept_final
}

// An approval covers just the names that its record lists.
fn guard_hiding(before: Model, after: Model, entering: [(Text, Edit)], edit tx: Tx) {
  approval = sole_approval(entering)
  points = audit.points_hidden_further(before, after)
  tx.guard_rule(
    "only its approval lets an edit hide a required point",
    points.is_empty() or (approval is some(record) and lists_all(record.hid, points)),
  )

  stretches = audit.stretches_hidden_further(before, after)
  tx.guard_rule(
    "only its approval lets an edit hide a required stretch",
    stretches.is_empty()
      or (approval is some(record) and lists_all(record.hid_stretches, stretches)),
  )
}

fn lists_all(listed: [Text], names: [Text]) -> Bool { Set.of(listed).has_all(Set.of(names)) }

fn guard_releasing(before: Layout, after: Layout, entering: [(Text, Edit)], edit tx: Tx) {
  is_approved = sole_approval(entering) is not none
  tx.guard_rule(
    "only its approval lets an edit release a required point",
    audit.keeps_required_points(before, after) or is_approved,
  )

  tx.guard_rule(
    "only its approval lets an edit release a required stretch",
    audit.keeps_required_stretches(before, after) or is_approved,
  )
}
