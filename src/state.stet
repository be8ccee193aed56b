// The stored data, and the rules that every change to it has to pass.
import json { Json }
import server/saved_state { Tx }
import server/store
import ./audit
import ./changed_rows { for_each_changed, is_unchanged }
import ./items { Change, ItemId }
import ./layout { Stamp }
import ./model { Model }
import ./trial

part specs/state

pub type Role = lead | architect | planner | tower_team

pub data Designer { name: Text, role: Role }

pub type Status = applied | held | approved | rejected | withdrawn

pub data Decision is Json { by: Text, at: Moment }

pub data Edit {
  author: Text,
  submitted_at: Moment,
  change: Change,
  status: Status,
  decision: Decision? = none,
  hid: List<Text> = [],  // the points that it hid, or hid further, as it went into the model
  hid_stretches: List<Text> = [],
}

pub fn Edit.stamp(self, id: Str) -> Stamp { Stamp { edit_id: id, author: @author } }

pub data EditIndexes {
  status: store.Index<Text>,
  altered_at_once: store.Index<(Text, Text)>,  // by the item's kind and name
}

pub EditIndexes is store.Indexes<Text, Edit> {
  fn add_keys(edit self, _id: Text, record: Edit) {
    @status.add(record.status.name)
    if record.status is :applied and not record.change.is_empty() {
      (kind, name) = record.change.item()
      @altered_at_once.add((kind.name, name))
    }
  }
}

pub type State {
  pub team: store.Table<Text, Designer> = store.Table(),  // by member id
  pub model: Model = Model(),
  pub edits: store.Table<Text, Edit, store.InMemory, EditIndexes> = store.Table(),  // by id
}

pub State is store.Tables

pub const database = saved_state.Database<State>.new()

pub fn State.is_lead(self, member_id: Str) -> Bool { @team.get(member_id)?.role == :lead }

fn State.has_lead(self) -> Bool { @team.all().values().any(designer => designer.role is :lead) }

// How many edits that went in at once have altered this item. It never goes down.
pub fn State.times_altered_at_once(self, item: ItemId) -> Int {
  @edits.count_by(it => it.altered_at_once, (item.0.name, item.1))
}

// The edits that go into the model between `before` and `after`, with their ids.
fn entering_edits(before: State, after: State) -> List<(Text, Edit)> {
  var entering = List<(Text, Edit)>()
  for_each_changed(before.edits, after.edits, (id, now) => {
    if now is some(record) and record.status is :applied | :approved { entering.push((id, record)) }
  })

  entering
}

// An approval covers the names that its record lists, and only if no other edit goes in with it.
fn is_approved(names: [Text], entering: [(Text, Edit)], listed: fn(Edit) -> List<Text>) -> Bool {
  [(_, record)] = entering else return false
  record.status is :approved and Set.of(listed(record)).has_all(Set.of(names))
}

pub State is saved_state.Stored {
  keeps_members = true

  fn rules(before: State, after: State, edit tx: Tx) {
    State { team, model, edits } = after  // A new table won't compile until it's listed here.
    by_lead = before.is_lead(tx.user_id)

    // A lead who is named in the server's settings is added in the change that makes their account.
    from_settings = tx.role > 0 and tx.caller_id == ""
    same_team = is_unchanged(before.team, team)
    tx.guard_rule("only a lead changes the team", same_team or by_lead or from_settings)
    tx.guard_rule(
      "the team keeps a lead",
      same_team or after.has_lead(),
      message: "The team needs a lead designer. Appoint another one first.",
    )

    approves = not edits.all_changes(before.edits, (_, _, now) => now?.status != :approved)
    kept_approver = tx.keeps_rule("only a lead approves an edit", by_lead or not approves)
    proved require kept_approver

    entering = entering_edits(before, after)
    changes = entering.map(((id, record)) => (record.stamp(id), record.change))
    tx.guard_rule(
      "the layout changes only as an edit's record says",
      audit.is_explained(before.model.layout, model.layout, changes),
    )

    hidden = audit.points_hidden_further(before.model, model)
    tx.guard_rule(
      "only its approval lets an edit hide a required point",
      hidden.is_empty() or is_approved(hidden, entering, record => record.hid),
    )

    stretches = audit.stretches_hidden_further(before.model, model)
    tx.guard_rule(
      "only its approval lets an edit hide a required stretch",
      stretches.is_empty() or is_approved(stretches, entering, record => record.hid_stretches),
    )

    is_one_approval = entering is [(_, record)] and record.status is :approved
    tx.guard_rule(
      "only its approval lets an edit release a required point",
      audit.keeps_required_points(before.model.layout, model.layout) or is_one_approval,
    )

    tx.guard_rule(
      "only its approval lets an edit release a required stretch",
      audit.keeps_required_stretches(before.model.layout, model.layout) or is_one_approval,
    )

    is_final = edits.all_old_rows(before.edits, record => record.status is :held)
    kept_final = tx.keeps_rule("an edit's record is final unless it's held", is_final)
    proved require kept_final

    // A new model is current, and no route or job can leave it stale or get round the workflow.
    if not tx.skips_proof {
      proved require if before.model.is_current() { after.model.is_current() }
      proved require if before.model.is_current() { records_every_change(before, after) }
      proved require if before.model.is_current() {
        hides_only_with_approval(before, after, tx.user_id)
      }

      proved require releases_points_only_with_approval(before, after, tx.user_id)
      proved require releases_stretches_only_with_approval(before, after, tx.user_id)
      proved require removals_are_real(before, after)
      proved require names_the_caller(before, after, tx.user_id)
      proved require keeps_to_roles(before, after, tx.user_id)
    }
  }
}
