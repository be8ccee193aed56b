// When a review's code stays good, and when it goes stale.
import json
import tasks
import server/scenarios { Reply, TestClient }
import ../full_size { add_hangar, behind_core, make_optional, threshold }
import ../geometry { Height }
import ../hidden_points { HiddenPoint }
import ../items { Change, Point, Stretch }
import ../samples {
  block, box, crossway, Few, point, raise_hangar, set_building, set_point, set_stretch, set_tower,
  tower,
}
import ./airports {
  open_full_size_with_point, open_full_size_with_stretch, open_small_airport, Team,
}
import ./steps {
  approve, approve_with_code, blockers, hire, hold, is_refused, kill_and_restart, lists_runway,
  look_again, snapshot, submit, with_server,
}

with scenarios

// One of the three boxes of an angled pier.
fn pier(index: Few, height: Height = 44_000) -> Change {
  (west, south) = (6000 + index * 13_000, 200_000 + index * 10_000)
  set_building("pier-{index + 1}", none, box(west, west + 13_000, south, south + 10_000, height))
}

fn hold_pier(architect: TestClient) -> List<Reply> {
  List.filled_by(3, i => hold(architect, pier(i)))
}

fn expect_whole_pier(listed: Reply, held: [Reply]) {
  expect lists_runway(listed, "hidden_stretches", [(1_522_858, 1_663_636)], 61_755)
  expect blockers(listed) == [
    ("pier-1", 1_522_858, 1_576_000, 59_662),
    ("pier-2", 1_569_091, 1_621_904, 60_690),
    ("pier-3", 1_611_305, 1_663_636, 61_755),
  ]

  for i, shown in held {
    expect listed.text_at("hidden_stretches.0.blocked_by.{i}.caused_by.edit_id")
      == shown.text_at("id")
  }
}

test "an edit that alters nothing, or a namesake of another kind, spoils no review" {
  with_server(() => {
    Team { lea, ada, tom, .. } = open_small_airport()
    held = submit(ada, raise_hangar(30))
    expect submit(tom, set_tower(tower(49), tower(50))).status() == 201
    expect submit(ada, set_building("threshold", none, block(200, 5))).status() == 201
    expect approve(lea, held).status() == 200
  })
}

test "two buildings that hide one point are approved with their first codes" {
  with_server(() => {
    Team { lea, ada, pat, .. } = open_full_size_with_stretch()
    expect submit(pat, set_point("threshold", none, threshold())).status() == 201

    add_store = set_building("store", none, box(700_000, 750_000, -20_000, 20_000, 20_000))
    for held in [hold(ada, add_hangar()), hold(ada, add_store)] {
      approved = approve(lea, held)
      expect approved.status() == 200 and approved.json_at("hid") == `["threshold"]`
    }

    listed = json.decode<List<HiddenPoint>>(lea.get("/hidden").json_at("hidden"))
    expect listed.map(each => each.point) == ["threshold"]
    expect listed[0].blocked_by.map(each => (each.building, each.eye_height_needed))
      == [("hangar", some(60_001)), ("store", some(80_001))]
  })
}

test "a pier's boxes are approved with their first codes, in any order, by any lead" {
  with_server(() => {
    Team { lea, ada, .. } = open_full_size_with_stretch()
    (held, leo) = (hold_pier(ada), hire(lea, "leo", "lead"))
    order = each([0, 1, 2], [0, 2, 1], [1, 0, 2], [1, 2, 0], [2, 0, 1], [2, 1, 0])
    is_interrupted = each(false, true)
    for turn, i in order {
      is_handed_over = is_interrupted and turn == 1
      if is_handed_over { kill_and_restart() }
      approved = approve(if is_handed_over { leo } else { lea }, held[i])
      expect approved.status() == 200 and approved.json_at("hid_stretches") == `["runway"]`
    }

    expect_whole_pier(lea.get("/hidden"), held)
  })
}

test "approvals of a pier's boxes that arrive at once all go in" {
  with_server(() => {
    Team { lea, ada, .. } = open_full_size_with_stretch()
    (held, leads) = (hold_pier(ada), [lea, hire(lea, "leo", "lead"), lea])
    statuses =
      simulate(only: [], () => tasks.map_index(3, i => approve(leads[i], held[i]).status()))
    expect statuses == [200, 200, 200]
    expect_whole_pier(lea.get("/hidden"), held)
  })
}

test "a review shows the boxes approved since, and a rejection or a withdrawal spoils no code" {
  with_server(() => {
    Team { lea, ada, .. } = open_full_size_with_stretch()
    held = hold_pier(ada)
    expect approve(lea, held[0]).status() == 200

    runs = [behind_core, (1_611_305, 1_663_636)]
    current = look_again(lea, held[2])
    expect lists_runway(current, "would_hide_stretches", runs, 61_755)
    expect current.int_at("would_hide_stretches.0.blocked_by.size") == 2

    (ender, verb) = each((lea, "reject"), (ada, "withdraw"))
    expect ender.post("/edits/{held[1].text_at("id")}/{verb}", "").status() == 200
    expect approve(lea, held[2]).status() == 200
    expect lists_runway(lea.get("/hidden"), "hidden_stretches", runs, 61_755)

    expect is_refused(approve(lea, held[1]), 409, "not_held")
  })
}

test "an approval is refused if the edit would now do something else" {
  with_server(() => {
    Team { lea, ada, tom, .. } = open_small_airport()
    held = submit(ada, raise_hangar(30))
    expect submit(tom, set_tower(tower(50), tower(45))).status() == 201
    expect is_refused(approve(lea, held), 409, "stale_review")
    expect lea.get("/hidden").int_at("hidden.size") == 0
    expect approve(lea, lea.get("/edits/{held.text_at("id")}")).status() == 200
  })
}

test "an approval that races with a lowered tower never takes it in unseen" {
  with_server(() => {
    Team { lea, ada, tom, .. } = open_small_airport()
    held = submit(ada, raise_hangar(30))
    statuses = simulate(only: [], () => tasks.map_index(2, i => {
      reply = if i == 0 { approve(lea, held) } else { submit(tom, set_tower(tower(50), tower(45))) }
      reply.status()
    }))

    expect statuses == [200, 202] or statuses == [409, 201]
  })
}

test "an approved release spoils the reviews that counted on the point, and frees it for removal" {
  with_server(() => {
    Team { lea, ada, pat, .. } = open_full_size_with_point()
    (release, held) = (submit(pat, make_optional()), submit(ada, add_hangar()))
    expect approve(lea, release).status() == 200
    expect pat.get("/model").json_at("points.threshold.required") == "false"

    expect is_refused(approve(lea, held), 409, "stale_review")

    optional = Point { ..threshold(), required: false }
    expect submit(pat, set_point("threshold", optional, none)).status() == 201
  })
}

test "an edit that goes in at once spoils the reviews that rest on its item, even if it's undone" {
  with_server(() => {
    Team { lea, ada, .. } = open_small_airport()
    (target, edge) = (point(1000), crossway(1000))
    expect submit(lea, set_stretch("edge", none, edge)).status() == 201

    (other_target, other_edge) =
      (Point { ..target, surface: "Runway 10" }, Stretch { ..edge, surface: "Runway 10" })
    held = submit(ada, raise_hangar(30))
    for (change, undoing) in [
      (raise_hangar(21), set_building("hangar", block(500, 21), block(500, 20))),
      (set_tower(tower(50), tower(51)), set_tower(tower(51), tower(50))),
      (set_point("threshold", target, other_target), set_point("threshold", other_target, target)),
      (set_stretch("edge", edge, other_edge), set_stretch("edge", other_edge, edge)),
    ] {
      shown = look_again(lea, held)
      expect submit(lea, change).status() == 201 and submit(lea, undoing).status() == 201

      kill_and_restart()
      expect is_refused(approve(lea, shown), 409, "stale_review")
    }

    expect approve(lea, look_again(lea, held)).status() == 200
  })
}

test "a raised eye still spoils a box's code, and a refused approval changes nothing" {
  with_server(() => {
    Team { lea, ada, tom, .. } = open_full_size_with_stretch()
    held = hold_pier(ada)
    expect approve(lea, held[0]).status() == 200
    expect submit(tom, set_tower(tower(45_000), tower(46_000))).status() == 201

    before = snapshot(lea)
    expect is_refused(approve(lea, held[1]), 409, "stale_review")
    for code in ["made up", look_again(lea, held[2]).text_at("review_code")] {
      expect is_refused(approve_with_code(lea, held[1], code), 409, "stale_review")
    }

    expect snapshot(lea) == before and not lea.get("/model").contains("pier-2")
    current = look_again(lea, held[1])
    expect current.text_at("status") == "held" and approve(lea, current).status() == 200
  })
}

test "of two held versions of one box, the second conflicts once the first is approved" {
  with_server(() => {
    Team { lea, ada, .. } = open_full_size_with_stretch()
    (held, rival) = (hold_pier(ada), hold(hire(lea, "abe", "architect"), pier(0, 43_000)))
    expect approve(lea, held[0]).status() == 200

    before = snapshot(lea)
    expect is_refused(approve(lea, rival), 409, "conflict")
    expect snapshot(lea) == before and lea.get("/model").int_at("buildings.pier-1.height") == 44_000
  })
}

// The last program that took a handover for no release gave these codes. From the ramp tower, the
// hangar hides the threshold, the exit and the edge, so it held each of these edits.
test "a code from before a handover was a release is stale, unless its review named the release" {
  (target, edge) = (point(1000), crossway(1000))
  exit = Point { ..target, required: false }
  (change, code, is_good) = each(
    (
      set_point("threshold", target, Point { ..target, tower: "ramp" }),
      "dce768ff76959b24a74213daa1a7139234c14dc37e67e44817de6a5a32d4325e",
      false,
    ),
    (
      set_stretch("edge", edge, Stretch { ..edge, tower: "ramp" }),
      "58d4f749574c9426ed4057321c3e9698a7fc2d3c8024cc42e6ac1e25030294ea",
      false,
    ),
    (
      set_point("threshold", target, Point { ..exit, tower: "ramp" }),
      "49e89a9f14755fc3da46ec08ca97e38eb08642822f6bd0afc431aee48aa37ce6",
      true,
    ),
    (
      set_stretch("edge", edge, Stretch { ..edge, tower: "ramp", required: false }),
      "6929bfd6edc9f08cf91b097c6a5d3287ab27a7304af73af7e16d8da3d747140c",
      true,
    ),
    (
      set_stretch("edge", edge, Stretch { ..crossway(900), tower: "ramp" }),
      "d30e0be27c191ccf34d326ef6b5dd5a794e4fa415ef7721ae60caf1f134374cf",
      true,
    ),
    (
      set_point("exit", exit, Point { ..target, tower: "ramp" }),
      "930f5e86031ca31500316b056d6ff111c5025c6b7c4f1320345b3032915208a4",
      true,
    ),
    (raise_hangar(30), "4ca086d011cd2c3c789a67786763983fac3744a46374fc432483bdb75802f644", true),
  )

  with_server(() => {
    Team { lea, pat, tom, .. } = open_small_airport()
    expect submit(tom, set_tower(none, tower(30), "ramp")).status() == 201
    expect submit(pat, set_stretch("edge", none, edge)).status() == 201
    expect submit(pat, set_point("exit", none, exit)).status() == 201

    held = hold(lea, change)
    reply = approve_with_code(lea, held, code)
    expect if is_good { reply.status() == 200 } else { is_refused(reply, 409, "stale_review") }
  })
}
