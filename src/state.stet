// The stored data, and the rules that every change to it has to pass.
import json { Json }
import server/saved_state { Tx }
import server/store
import ./audit
import ./changed_rows { for_each_changed, is_unchanged }
import ./items { Change, ItemId }
import ./layout { Layout, Stamp }
import ./model { Model }
import ./trial

part rules, specs/state

pub type Role = lead | architect | planner | tower_team

pub data Designer { name: Text, role: Role }

pub type Status = applied | held | approved | rejected | withdrawn

pub data Decision is Json { by: Text, at: Moment }

pub data Edit {
  author: Text,
  submitted_at: Moment,
  change: Change,
  status: Status,
  decision: Decision? = none,
  hid: List<Text> = [],  // the points that it hid, or hid further, as it went into the model
  hid_stretches: List<Text> = [],
}

pub fn Edit.stamp(self, id: Str) -> Stamp { Stamp { edit_id: id, author: @author } }

pub data EditIndexes {
  status: store.Index<Text>,
  altered_at_once: store.Index<(Text, Text)>,  // by the item's kind and name
}

pub EditIndexes is store.Indexes<Text, Edit> {
  fn add_keys(edit self, _id: Text, record: Edit) {
    @status.add(record.status.name)
    if record.status is :applied and not record.change.is_empty() {
      (kind, name) = record.change.item()
      @altered_at_once.add((kind.name, name))
    }
  }
}

pub type State {
  pub team: store.Table<Text, Designer> = store.Table(),  // by member id
  pub model: Model = Model(),
  pub edits: store.Table<Text, Edit, store.InMemory, EditIndexes> = store.Table(),  // by id
}

pub State is store.Tables

pub const database = saved_state.Database<State>.new()

pub fn State.is_lead(self, member_id: Str) -> Bool { @team.get(member_id)?.role == :lead }

fn State.has_lead(self) -> Bool { @team.all().values().any(designer => designer.role is :lead) }

// How many edits that went in at once have altered this item. It never goes down.
pub fn State.times_altered_at_once(self, item: ItemId) -> Int {
  @edits.count_by(it => it.altered_at_once, (item.0.name, item.1))
}

pub State is saved_state.Stored {
  keeps_members = true

  fn rules(before: State, after: State, edit tx: Tx) {
    // A new table won't compile until it's listed here, as a reminder to give it rules.
    State { team: _, model, edits: _ } = after
    entering = entering_edits(before, after)
    guard_team(before, after, edit tx)
    guard_records(before, after, entering, edit tx)
    guard_hiding(before.model, model, entering, edit tx)
    guard_releasing(before.model.layout, model.layout, entering, edit tx)

    // These never run, and are proved of every route and job. A new model is current, so it always
    // is. They have to stay in this function, or the prover won't pass them on to the routes.
    if not tx.skips_proof {
      proved require if before.model.is_current() { model.is_current() }
      proved require keeps_to_workflow(before, after, tx.user_id)
    }
  }
}
