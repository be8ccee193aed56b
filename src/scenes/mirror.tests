// Generated edits and approvals go to both the server and the plain airport, which have to agree.
import json { Json }
import sim
import server/scenarios { Reply, TestClient }
import ../geometry { Building }
import ../items { Change, Point, Stretch, Tower }
import ../layout { Stamp }
import ../plain { Outcome, PlainAirport, Tweak }
import ../samples {
  block, Few, point, raise_hangar, set_building, set_point, set_stretch, set_tower, stretch, tower,
}
import ./airports { hire_team, Team }
import ./steps { approve, is_refused, kill_and_restart, log_in, look_again, submit, with_server }

with scenarios

type Action =
  | send(tweak: Tweak, is_first: Bool, is_by_lead: Bool, is_out_of_date: Bool)
  | decide(which: Few, looks_again: Bool)
  | crash

type Actions = List<Action> where it.size <= 40

type Tweaks = List<(Tweak, Bool)> where it.size <= 12

data ModelReply is Json {
  buildings: Map<Text, Building>,
  towers: Map<Text, Tower>,
  points: Map<Text, Point>,
  stretches: Map<Text, Stretch>,
}

// A held edit, with what the lead was last shown of it.
data Waiting {
  stamp: Stamp,
  change: Change,
  shown: Reply,
  expected: Outcome,
  altered_since: List<Text> = [],  // the items of the edits that have since gone in at once
}

// The plain airport after each edit that has gone in, and the edits that are held.
data Mirror { history: List<PlainAirport> = [PlainAirport {}], waiting: List<Waiting> = [] }

fn Mirror.airport(self, edits_ago: Size = 0) -> PlainAirport {
  @history[max(@history.size - 1 - edits_ago, 0)]
}

fn expect_review(reply: Reply, expected: Outcome) {
  expect reply.json_at("change") == json.encode(expected.change)
  expect reply.json_at("would_hide") == json.encode(expected.would_hide)
  expect reply.json_at("would_release") == json.encode(expected.would_release)
  expect reply.json_at("would_hide_stretches") == json.encode(expected.would_hide_stretches)
  expect reply.json_at("would_release_stretches") == json.encode(expected.would_release_stretches)
}

fn Mirror.accept(edit self, reply: Reply, expected: Outcome) {
  expect reply.json_at("change") == json.encode(expected.change)
  expect reply.json_at("hid") == json.encode(expected.would_hide.map(each => each.point))
  expect reply.json_at("hid_stretches")
    == json.encode(expected.would_hide_stretches.map(each => each.stretch))
  @history.push(expected.airport)
}

fn Mirror.send(edit self, designer: TestClient, author: Text, change: Change) {
  reply = submit(designer, change)
  stamp = Stamp { edit_id: if reply.status() < 300 { reply.text_at("id") } else { "" }, author }
  expected = @airport().try_edit(change, stamp) catch refusal {
    expect is_refused(reply, 409, "{refusal}")
    return
  }

  if expected.would_hide.any(each => each.required)
      or not expected.would_release.is_empty()
      or expected.would_hide_stretches.any(each => each.required)
      or not expected.would_release_stretches.is_empty() {
    expect reply.status() == 202
    expect_review(reply, expected)
    @waiting.push(Waiting { stamp, change: expected.change, shown: reply, expected })
  } else {
    expect reply.status() == 201
    @accept(reply, expected)
    if expected.change.is_empty() { return }
    for edit held in @waiting { held.altered_since.push(change.item().1) }
  }
}

fn Mirror.decide(edit self, lead: TestClient, index: Size, looks_again: Bool) {
  var held = @waiting.remove(index)
  expected = @airport().try_edit(held.change, held.stamp) catch refusal {
    expect is_refused(approve(lead, held.shown), 409, "{refusal}")
    return
  }

  if looks_again {
    held = Waiting { ..held, shown: look_again(lead, held.shown), expected, altered_since: [] }
    expect_review(held.shown, expected)
  }

  reply = approve(lead, held.shown)
  if expected.change == held.expected.change
      and expected.harms == held.expected.harms
      and expected.would_release == held.expected.would_release
      and expected.would_release_stretches == held.expected.would_release_stretches
      and not held.altered_since.any(name => held.expected.rests_on(name)) {
    expect reply.status() == 200
    @accept(reply, expected)
  } else {
    expect is_refused(reply, 409, "stale_review")
    @waiting.push(held)
  }
}

test "the server agrees with a plain airport on what's held, what's hidden and who hid it" (
  actions: Actions,
  has_stretch: Bool,
) {
  with_server(() => {
    Team { lea, ada, pat, tom } = hire_team()
    var mirror = Mirror {}
    mirror.send(tom, "tom", set_tower(none, tower(50)))
    mirror.send(pat, "pat", set_point("threshold", none, point(1000)))
    if has_stretch {
      mirror.send(pat, "pat", set_stretch("edge", none, stretch(plain.slant(900))))
    }

    mirror.send(ada, "ada", set_building("hangar", none, block(500, 20)))
    mirror.send(ada, "ada", raise_hangar(30))
    for action in actions {
      match action {
        :send(tweak, is_first, is_by_lead, is_out_of_date) => {
          change = mirror.airport(if is_out_of_date { 2 } else { 0 }).change_for(tweak, is_first)
          if change.is_empty() { continue }
          match change {
            _ if is_by_lead => mirror.send(lea, "lea", change)
            :building(_) => mirror.send(ada, "ada", change)
            :point(_) | :stretch(_) => mirror.send(pat, "pat", change)
            :tower(_) => mirror.send(tom, "tom", change)
          }
        }
        :decide(which, looks_again) => if not mirror.waiting.is_empty() {
          mirror.decide(lea, which % mirror.waiting.size, looks_again)
        }
        :crash => kill_and_restart()
      }

      PlainAirport { buildings, towers, points, stretches, hidden, hidden_stretches, .. } =
        mirror.airport()
      expect json.decode<ModelReply>(ada.get("/model").body)
        == ModelReply { buildings, towers, points, stretches }
      expect ada.get("/hidden").json_at("hidden") == json.encode(hidden)
      expect ada.get("/hidden").json_at("hidden_stretches") == json.encode(hidden_stretches)
    }
  })
}

test "the server agrees with a plain airport on which codes outlast a round of approvals" (
  tweaks: Tweaks,
) {
  with_server(() => {
    lea = log_in("lea")
    var mirror = Mirror {}
    for change in [
      set_tower(none, tower(50)),
      set_tower(none, tower(30), "ramp"),
      set_point("threshold", none, point(1000)),
      set_stretch("edge", none, stretch(plain.slant(900))),
      set_building("hangar", none, block(500, 20)),
      set_building("shed", none, block(700, 30)),
    ] {
      mirror.send(lea, "lea", change)
    }

    for (tweak, is_first) in tweaks {
      change = mirror.airport().change_for(tweak, is_first)
      if not change.is_empty() { mirror.send(lea, "lea", change) }
    }

    // A stale edit goes to the back of the list, so each is tried once.
    for untried in reverse 1..=mirror.waiting.size {
      mirror.decide(lea, Sim.below(untried), looks_again: false)
    }

    listed = lea.get("/hidden")
    expect listed.json_at("hidden") == json.encode(mirror.airport().hidden)
    expect listed.json_at("hidden_stretches") == json.encode(mirror.airport().hidden_stretches)
  })
}
