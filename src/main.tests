// These tests run the real server on a simulated network, disk and clock.
import json { Json }
import sim
import tasks
import unicode
import server/scenarios { anonymous, Checkpoint, checkpoint, kill, Reply, start, TestClient }
import ./full_size { add_hangar, behind_core, make_optional, threshold }
import ./geometry { Building, Height }
import ./hidden { HiddenPoint }
import ./items { Change, Point, Stretch, Tower }
import ./layout { Stamp }
import ./plain { Outcome, PlainAirport, Tweak }
import ./samples {
  block, box, crossway, Few, point, raise_hangar, set_building, set_point, set_stretch, set_tower,
  stretch, tower,
}
import ./scenes/airports {
  hire_team, open_full_size_with_point, open_full_size_with_stretch, open_small_airport, Team,
}
import ./scenes/steps {
  approve, approve_with_code, blockers, hire, hold, is_refused, kill_and_restart, lists_runway,
  log_in, look_again, sign_up, snapshot, submit, with_server,
}

with scenarios

test "the first lead comes from the settings, and is added once" {
  with_server(() => {
    kill_and_restart()
    expect log_in("lea").get("/team").body == `{"team":[{"name":"lea","role":"lead"}]}`
  })
}

test "a lost lead is replaced by naming a new one in the settings" {
  with_server(() => {
    kill()
    start(["LEAD_NAME=leo", "LEAD_PASSWORD=leo password"])
    expect log_in("leo").delete("/team/lea").status() == 204
  })
}

fn try_log_in(name: Str, password: Str) -> Reply {
  anonymous().post("/login", json.object().put("name", name).put("password", password).finish())
}

fn warns_of_password(since: Checkpoint) -> Bool {
  since.log_lines().any(line => {
    line.lower_ascii().contains("warn")
      and line.contains("LEAD_PASSWORD")
      and line.contains("changed nothing")
  })
}

test "a new password for a lead is ignored with a warning, and a new lead can dismiss them" {
  scenarios.run(main, autostart: false, () => {
    first = checkpoint()
    start(["LEAD_NAME=lea", "LEAD_PASSWORD=lea password"])
    expect not first.was_logged("LEAD_PASSWORD")

    second = checkpoint()
    start(["LEAD_NAME=lea", "LEAD_PASSWORD=another secret"])
    expect warns_of_password(second)
    expect try_log_in("lea", "another secret").status() == 401

    (lea, third) = (log_in("lea"), checkpoint())
    start(["LEAD_NAME=leo", "LEAD_PASSWORD=leo password"])
    expect not third.was_logged("LEAD_PASSWORD")
    expect log_in("leo").delete("/team/lea").status() == 204

    expect is_refused(lea.get("/model"), 403, "not_on_team")
    for password in ["lea password", "another secret", "leo password"] {
      expect not first.was_logged(password)
    }
  })
}

test "a start warns just when LEAD_NAME is an account's, however it's spelled and whoever has it" {
  account = each("lea", "leo", "ada", "éve", "nobody")
  name = each(account, unicode.upper(account), " {account} ")
  password = each("another secret", "{account} password", "sh0rt", "")
  with_server(() => {
    // Lea is a lead who has been dismissed, Ada is an architect, and Éve has no role.
    start(["LEAD_NAME=leo", "LEAD_PASSWORD=leo password"])
    leo = log_in("leo")
    expect leo.delete("/team/lea").status() == 204
    _ = hire(leo, "ada", "architect")
    _ = sign_up("éve")

    (team, since) = (leo.get("/team").body, checkpoint())
    start(["LEAD_NAME={name}", "LEAD_PASSWORD={password}"])
    expect warns_of_password(since) == (account != "nobody")
    expect password.is_empty() or not since.was_logged(password)
    if account == "nobody" { return }

    expect leo.get("/team").body == team
    expect try_log_in(name, "{account} password").status() == 200
  })
}

test "a held edit is shown against the model as it stands" {
  with_server(() => {
    Team { lea, ada, tom, .. } = open_small_airport()
    id = submit(ada, raise_hangar(30)).text_at("id")
    expect lea.get("/edits/{id}").int_at("would_hide.size") == 1

    _ = submit(tom, set_tower(tower(50), tower(61)))
    expect lea.get("/edits/{id}").int_at("would_hide.size") == 0

    _ = submit(ada, raise_hangar(21))
    expect lea.get("/edits/{id}").text_at("refusal") == "conflict"
    expect lea.get("/edits/unknown").status() == 404
  })
}

test "only a lead approves an edit, and unrelated work doesn't spoil their review" {
  with_server(() => {
    Team { lea, ada, .. } = open_small_airport()
    held = submit(ada, raise_hangar(30))
    expect approve(ada, held).status() == 403
    expect submit(ada, set_building("shed", none, block(200, 5))).status() == 201

    approved = approve(lea, held)
    expect approved.text_at("status") == "approved" and approved.text_at("decision.by") == "lea"
    expect approved.json_at("hid") == `["threshold"]`
    expect lea.get("/hidden").json_at("hidden") == held.json_at("would_hide")
    expect is_refused(approve(lea, held), 409, "not_held")
  })
}

test "an approval is refused if the edit would now do something else" {
  with_server(() => {
    Team { lea, ada, tom, .. } = open_small_airport()
    held = submit(ada, raise_hangar(30))
    expect submit(tom, set_tower(tower(50), tower(45))).status() == 201
    expect is_refused(approve(lea, held), 409, "stale_review")
    expect lea.get("/hidden").int_at("hidden.size") == 0
    expect approve(lea, lea.get("/edits/{held.text_at("id")}")).status() == 200
  })
}

test "an approval doesn't overwrite a later edit" {
  with_server(() => {
    Team { lea, ada, .. } = open_small_airport()
    held = submit(ada, raise_hangar(30))
    _ = submit(ada, raise_hangar(21))
    expect is_refused(approve(lea, held), 409, "conflict")
    expect lea.get("/model").int_at("buildings.hangar.height") == 21
  })
}

test "a lead's rejection or its author's withdrawal ends a held edit" {
  with_server(() => {
    Team { lea, ada, .. } = open_small_airport()
    for (verb, status, allowed, other) in [
      ("reject", "rejected", lea, ada),
      ("withdraw", "withdrawn", ada, lea),
    ] {
      held = submit(ada, raise_hangar(30))
      path = "/edits/{held.text_at("id")}/{verb}"
      expect other.post(path, "").status() == 403
      expect allowed.post(path, "").text_at("status") == status
      expect is_refused(approve(lea, held), 409, "not_held")
      expect allowed.post("/edits/unknown/{verb}", "").status() == 404
    }

    expect lea.get("/edits?status=held").int_at("edits.size") == 0
    expect lea.get("/model").int_at("buildings.hangar.height") == 20
  })
}

test "an approval that races with a lowered tower never takes it in unseen" {
  with_server(() => {
    Team { lea, ada, tom, .. } = open_small_airport()
    held = submit(ada, raise_hangar(30))
    statuses = simulate(only: [], () => tasks.map_index(2, i => {
      reply = if i == 0 { approve(lea, held) } else { submit(tom, set_tower(tower(50), tower(45))) }
      reply.status()
    }))

    expect statuses == [200, 202] or statuses == [409, 201]
  })
}

test "of an approval and a withdrawal that arrive at once, exactly one takes effect" {
  with_server(() => {
    Team { lea, ada, .. } = open_small_airport()
    held = submit(ada, raise_hangar(30))
    path = "/edits/{held.text_at("id")}/withdraw"
    statuses = simulate(only: [], () => tasks.map_index(2, i => {
      if i == 0 { approve(lea, held).status() } else { ada.post(path, "").status() }
    }))

    height = lea.get("/model").int_at("buildings.hangar.height")
    expect (statuses == [200, 409] and height == 30) or (statuses == [409, 200] and height == 20)
  })
}

test "an approved release spoils the reviews that counted on the point, and frees it for removal" {
  with_server(() => {
    Team { lea, ada, pat, .. } = open_full_size_with_point()
    (release, held) = (submit(pat, make_optional()), submit(ada, add_hangar()))
    expect approve(lea, release).status() == 200
    expect pat.get("/model").json_at("points.threshold.required") == "false"

    expect is_refused(approve(lea, held), 409, "stale_review")

    optional = Point { ..threshold(), required: false }
    expect submit(pat, set_point("threshold", optional, none)).status() == 201
  })
}

test "an edit that goes in at once spoils the reviews that rest on its item, even if it's undone" {
  with_server(() => {
    Team { lea, ada, .. } = open_small_airport()
    (target, edge) = (point(1000), crossway(1000))
    expect submit(lea, set_stretch("edge", none, edge)).status() == 201

    (other_target, other_edge) =
      (Point { ..target, surface: "Runway 10" }, Stretch { ..edge, surface: "Runway 10" })
    held = submit(ada, raise_hangar(30))
    for (change, undoing) in [
      (raise_hangar(21), set_building("hangar", block(500, 21), block(500, 20))),
      (set_tower(tower(50), tower(51)), set_tower(tower(51), tower(50))),
      (set_point("threshold", target, other_target), set_point("threshold", other_target, target)),
      (set_stretch("edge", edge, other_edge), set_stretch("edge", other_edge, edge)),
    ] {
      shown = look_again(lea, held)
      expect submit(lea, change).status() == 201 and submit(lea, undoing).status() == 201

      kill_and_restart()
      expect is_refused(approve(lea, shown), 409, "stale_review")
    }

    expect approve(lea, look_again(lea, held)).status() == 200
  })
}

test "an edit that alters nothing, or a namesake of another kind, spoils no review" {
  with_server(() => {
    Team { lea, ada, tom, .. } = open_small_airport()
    held = submit(ada, raise_hangar(30))
    expect submit(tom, set_tower(tower(49), tower(50))).status() == 201
    expect submit(ada, set_building("threshold", none, block(200, 5))).status() == 201
    expect approve(lea, held).status() == 200
  })
}

// One of the three boxes of an angled pier.
fn pier(index: Few, height: Height = 44_000) -> Change {
  (west, south) = (6000 + index * 13_000, 200_000 + index * 10_000)
  set_building("pier-{index + 1}", none, box(west, west + 13_000, south, south + 10_000, height))
}

fn hold_pier(architect: TestClient) -> List<Reply> {
  List.filled_by(3, i => hold(architect, pier(i)))
}

test "a pier's boxes are approved with their first codes, in any order, by any lead" {
  with_server(() => {
    Team { lea, ada, .. } = open_full_size_with_stretch()
    (held, leo) = (hold_pier(ada), hire(lea, "leo", "lead"))
    order = each([0, 1, 2], [0, 2, 1], [1, 0, 2], [1, 2, 0], [2, 0, 1], [2, 1, 0])
    is_interrupted = each(false, true)
    for turn, i in order {
      is_handed_over = is_interrupted and turn == 1
      if is_handed_over { kill_and_restart() }
      approved = approve(if is_handed_over { leo } else { lea }, held[i])
      expect approved.status() == 200 and approved.json_at("hid_stretches") == `["runway"]`
    }

    expect_whole_pier(lea.get("/hidden"), held)
  })
}

fn expect_whole_pier(listed: Reply, held: [Reply]) {
  expect lists_runway(listed, "hidden_stretches", [(1_522_858, 1_663_636)], 61_755)
  expect blockers(listed) == [
    ("pier-1", 1_522_858, 1_576_000, 59_662),
    ("pier-2", 1_569_091, 1_621_904, 60_690),
    ("pier-3", 1_611_305, 1_663_636, 61_755),
  ]

  for i, shown in held {
    expect listed.text_at("hidden_stretches.0.blocked_by.{i}.caused_by.edit_id")
      == shown.text_at("id")
  }
}

test "approvals of a pier's boxes that arrive at once all go in" {
  with_server(() => {
    Team { lea, ada, .. } = open_full_size_with_stretch()
    (held, leads) = (hold_pier(ada), [lea, hire(lea, "leo", "lead"), lea])
    statuses =
      simulate(only: [], () => tasks.map_index(3, i => approve(leads[i], held[i]).status()))
    expect statuses == [200, 200, 200]
    expect_whole_pier(lea.get("/hidden"), held)
  })
}

test "a review shows the boxes approved since, and a rejection or a withdrawal spoils no code" {
  with_server(() => {
    Team { lea, ada, .. } = open_full_size_with_stretch()
    held = hold_pier(ada)
    expect approve(lea, held[0]).status() == 200

    runs = [behind_core, (1_611_305, 1_663_636)]
    current = look_again(lea, held[2])
    expect lists_runway(current, "would_hide_stretches", runs, 61_755)
    expect current.int_at("would_hide_stretches.0.blocked_by.size") == 2

    (ender, verb) = each((lea, "reject"), (ada, "withdraw"))
    expect ender.post("/edits/{held[1].text_at("id")}/{verb}", "").status() == 200
    expect approve(lea, held[2]).status() == 200
    expect lists_runway(lea.get("/hidden"), "hidden_stretches", runs, 61_755)

    expect is_refused(approve(lea, held[1]), 409, "not_held")
  })
}

test "two buildings that hide one point are approved with their first codes" {
  with_server(() => {
    Team { lea, ada, pat, .. } = open_full_size_with_stretch()
    expect submit(pat, set_point("threshold", none, threshold())).status() == 201

    add_store = set_building("store", none, box(700_000, 750_000, -20_000, 20_000, 20_000))
    for held in [hold(ada, add_hangar()), hold(ada, add_store)] {
      approved = approve(lea, held)
      expect approved.status() == 200 and approved.json_at("hid") == `["threshold"]`
    }

    listed = json.decode<List<HiddenPoint>>(lea.get("/hidden").json_at("hidden"))
    expect listed.map(each => each.point) == ["threshold"]
    expect listed[0].blocked_by.map(each => (each.building, each.eye_height_needed))
      == [("hangar", some(60_001)), ("store", some(80_001))]
  })
}

test "a raised eye still spoils a box's code, and a refused approval changes nothing" {
  with_server(() => {
    Team { lea, ada, tom, .. } = open_full_size_with_stretch()
    held = hold_pier(ada)
    expect approve(lea, held[0]).status() == 200
    expect submit(tom, set_tower(tower(45_000), tower(46_000))).status() == 201

    before = snapshot(lea)
    expect is_refused(approve(lea, held[1]), 409, "stale_review")
    for code in ["made up", look_again(lea, held[2]).text_at("review_code")] {
      expect is_refused(approve_with_code(lea, held[1], code), 409, "stale_review")
    }

    expect snapshot(lea) == before and not lea.get("/model").contains("pier-2")
    current = look_again(lea, held[1])
    expect current.text_at("status") == "held" and approve(lea, current).status() == 200
  })
}

test "of two held versions of one box, the second conflicts once the first is approved" {
  with_server(() => {
    Team { lea, ada, .. } = open_full_size_with_stretch()
    (held, rival) = (hold_pier(ada), hold(hire(lea, "abe", "architect"), pier(0, 43_000)))
    expect approve(lea, held[0]).status() == 200

    before = snapshot(lea)
    expect is_refused(approve(lea, rival), 409, "conflict")
    expect snapshot(lea) == before and lea.get("/model").int_at("buildings.pier-1.height") == 44_000
  })
}

// The last program that took a handover for no release gave these codes. From the ramp tower, the
// hangar hides the threshold, the exit and the edge, so it held each of these edits.
test "a code from before a handover was a release is stale, unless its review named the release" {
  (target, edge) = (point(1000), crossway(1000))
  exit = Point { ..target, required: false }
  (change, code, is_good) = each(
    (
      set_point("threshold", target, Point { ..target, tower: "ramp" }),
      "dce768ff76959b24a74213daa1a7139234c14dc37e67e44817de6a5a32d4325e",
      false,
    ),
    (
      set_stretch("edge", edge, Stretch { ..edge, tower: "ramp" }),
      "58d4f749574c9426ed4057321c3e9698a7fc2d3c8024cc42e6ac1e25030294ea",
      false,
    ),
    (
      set_point("threshold", target, Point { ..exit, tower: "ramp" }),
      "49e89a9f14755fc3da46ec08ca97e38eb08642822f6bd0afc431aee48aa37ce6",
      true,
    ),
    (
      set_stretch("edge", edge, Stretch { ..edge, tower: "ramp", required: false }),
      "6929bfd6edc9f08cf91b097c6a5d3287ab27a7304af73af7e16d8da3d747140c",
      true,
    ),
    (
      set_stretch("edge", edge, Stretch { ..crossway(900), tower: "ramp" }),
      "d30e0be27c191ccf34d326ef6b5dd5a794e4fa415ef7721ae60caf1f134374cf",
      true,
    ),
    (
      set_point("exit", exit, Point { ..target, tower: "ramp" }),
      "930f5e86031ca31500316b056d6ff111c5025c6b7c4f1320345b3032915208a4",
      true,
    ),
    (raise_hangar(30), "4ca086d011cd2c3c789a67786763983fac3744a46374fc432483bdb75802f644", true),
  )

  with_server(() => {
    Team { lea, pat, tom, .. } = open_small_airport()
    expect submit(tom, set_tower(none, tower(30), "ramp")).status() == 201
    expect submit(pat, set_stretch("edge", none, edge)).status() == 201
    expect submit(pat, set_point("exit", none, exit)).status() == 201

    held = hold(lea, change)
    reply = approve_with_code(lea, held, code)
    expect if is_good { reply.status() == 200 } else { is_refused(reply, 409, "stale_review") }
  })
}

type Action =
  | send(tweak: Tweak, is_first: Bool, is_by_lead: Bool, is_out_of_date: Bool)
  | decide(which: Few, looks_again: Bool)
  | crash

type Actions = List<Action> where it.size <= 40

// A held edit, with what the lead was last shown of it.
data Waiting {
  stamp: Stamp,
  change: Change,
  shown: Reply,
  expected: Outcome,
  altered_since: List<Text> = [],  // the items of the edits that have since gone in at once
}

// The plain airport after each edit that has gone in, and the edits that are held.
data Mirror { history: List<PlainAirport> = [PlainAirport {}], waiting: List<Waiting> = [] }

fn Mirror.airport(self, edits_ago: Size = 0) -> PlainAirport {
  @history[max(@history.size - 1 - edits_ago, 0)]
}

fn expect_review(reply: Reply, expected: Outcome) {
  expect reply.json_at("change") == json.encode(expected.change)
  expect reply.json_at("would_hide") == json.encode(expected.would_hide)
  expect reply.json_at("would_release") == json.encode(expected.would_release)
  expect reply.json_at("would_hide_stretches") == json.encode(expected.would_hide_stretches)
  expect reply.json_at("would_release_stretches") == json.encode(expected.would_release_stretches)
}

fn Mirror.accept(edit self, reply: Reply, expected: Outcome) {
  expect reply.json_at("change") == json.encode(expected.change)
  expect reply.json_at("hid") == json.encode(expected.would_hide.map(each => each.point))
  expect reply.json_at("hid_stretches")
    == json.encode(expected.would_hide_stretches.map(each => each.stretch))
  @history.push(expected.airport)
}

fn Mirror.send(edit self, designer: TestClient, author: Text, change: Change) {
  reply = submit(designer, change)
  stamp = Stamp { edit_id: if reply.status() < 300 { reply.text_at("id") } else { "" }, author }
  expected = @airport().try_edit(change, stamp) catch refusal {
    expect is_refused(reply, 409, "{refusal}")
    return
  }

  if expected.would_hide.any(each => each.required)
      or not expected.would_release.is_empty()
      or expected.would_hide_stretches.any(each => each.required)
      or not expected.would_release_stretches.is_empty() {
    expect reply.status() == 202
    expect_review(reply, expected)
    @waiting.push(Waiting { stamp, change: expected.change, shown: reply, expected })
  } else {
    expect reply.status() == 201
    @accept(reply, expected)
    if expected.change.is_empty() { return }
    for edit held in @waiting { held.altered_since.push(change.item().1) }
  }
}

fn Mirror.decide(edit self, lead: TestClient, index: Size, looks_again: Bool) {
  var held = @waiting.remove(index)
  expected = @airport().try_edit(held.change, held.stamp) catch refusal {
    expect is_refused(approve(lead, held.shown), 409, "{refusal}")
    return
  }

  if looks_again {
    held = Waiting { ..held, shown: look_again(lead, held.shown), expected, altered_since: [] }
    expect_review(held.shown, expected)
  }

  reply = approve(lead, held.shown)
  if expected.change == held.expected.change
      and expected.harms == held.expected.harms
      and expected.would_release == held.expected.would_release
      and expected.would_release_stretches == held.expected.would_release_stretches
      and not held.altered_since.any(name => held.expected.rests_on(name)) {
    expect reply.status() == 200
    @accept(reply, expected)
  } else {
    expect is_refused(reply, 409, "stale_review")
    @waiting.push(held)
  }
}

data ModelReply is Json {
  buildings: Map<Text, Building>,
  towers: Map<Text, Tower>,
  points: Map<Text, Point>,
  stretches: Map<Text, Stretch>,
}

test "the server agrees with a plain airport on what's held, what's hidden and who hid it" (
  actions: Actions,
  has_stretch: Bool,
) {
  with_server(() => {
    Team { lea, ada, pat, tom } = hire_team()
    var mirror = Mirror {}
    mirror.send(tom, "tom", set_tower(none, tower(50)))
    mirror.send(pat, "pat", set_point("threshold", none, point(1000)))
    if has_stretch {
      mirror.send(pat, "pat", set_stretch("edge", none, stretch(plain.slant(900))))
    }

    mirror.send(ada, "ada", set_building("hangar", none, block(500, 20)))
    mirror.send(ada, "ada", raise_hangar(30))
    for action in actions {
      match action {
        :send(tweak, is_first, is_by_lead, is_out_of_date) => {
          change = mirror.airport(if is_out_of_date { 2 } else { 0 }).change_for(tweak, is_first)
          if change.is_empty() { continue }
          match change {
            _ if is_by_lead => mirror.send(lea, "lea", change)
            :building(_) => mirror.send(ada, "ada", change)
            :point(_) | :stretch(_) => mirror.send(pat, "pat", change)
            :tower(_) => mirror.send(tom, "tom", change)
          }
        }
        :decide(which, looks_again) => if not mirror.waiting.is_empty() {
          mirror.decide(lea, which % mirror.waiting.size, looks_again)
        }
        :crash => kill_and_restart()
      }

      PlainAirport { buildings, towers, points, stretches, hidden, hidden_stretches, .. } =
        mirror.airport()
      expect json.decode<ModelReply>(ada.get("/model").body)
        == ModelReply { buildings, towers, points, stretches }
      expect ada.get("/hidden").json_at("hidden") == json.encode(hidden)
      expect ada.get("/hidden").json_at("hidden_stretches") == json.encode(hidden_stretches)
    }
  })
}

type Tweaks = List<(Tweak, Bool)> where it.size <= 12

test "the server agrees with a plain airport on which codes outlast a round of approvals" (
  tweaks: Tweaks,
) {
  with_server(() => {
    lea = log_in("lea")
    var mirror = Mirror {}
    for change in [
      set_tower(none, tower(50)),
      set_tower(none, tower(30), "ramp"),
      set_point("threshold", none, point(1000)),
      set_stretch("edge", none, stretch(plain.slant(900))),
      set_building("hangar", none, block(500, 20)),
      set_building("shed", none, block(700, 30)),
    ] {
      mirror.send(lea, "lea", change)
    }

    for (tweak, is_first) in tweaks {
      change = mirror.airport().change_for(tweak, is_first)
      if not change.is_empty() { mirror.send(lea, "lea", change) }
    }

    // A stale edit goes to the back of the list, so each is tried once.
    for untried in reverse 1..=mirror.waiting.size {
      mirror.decide(lea, Sim.below(untried), looks_again: false)
    }

    listed = lea.get("/hidden")
    expect listed.json_at("hidden") == json.encode(mirror.airport().hidden)
    expect listed.json_at("hidden_stretches") == json.encode(mirror.airport().hidden_stretches)
  })
}
