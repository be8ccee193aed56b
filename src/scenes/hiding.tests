// An edit is held if it hides a required point or stretch further, whichever edit arrives first.
import json
import server/scenarios { TestClient }
import ../full_size { add_core, behind_core, core, threshold }
import ../items { Change, Point }
import ../layout { Stamp }
import ../samples { box, raise_hangar, set_building, set_point, set_tower, tower }
import ./airports {
  open_full_size_with_stretch, open_full_size_with_two_towers, open_small_airport, Team,
}
import ./steps {
  approve, hold, is_refused, kill_and_restart, lists_runway, race, submit, with_server,
}

with scenarios

// Adds a low core, and returns two edits that hide the runway only together.
fn raised_core_and_lowered_eye(team: Team) -> [(TestClient, Change); 2] {
  expect submit(team.ada, set_building("core", none, core(30_000))).status() == 201
  [
    (team.ada, set_building("core", core(30_000), core(33_000))),
    (team.tom, set_tower(tower(45_000), tower(44_000))),
  ]
}

test "an edit that hides a required point is held, with its blockers and the eye height needed" {
  with_server(() => {
    Team { ada, .. } = open_small_airport()
    held = submit(ada, raise_hangar(30))
    expect held.status() == 202 and held.text_at("status") == "held"
    expect held.text_at("would_hide.0.point") == "threshold"
    expect held.text_at("would_hide.0.blocked_by.0.building") == "hangar"
    expect held.int_at("would_hide.0.eye_height_needed") == 61
    expect ada.get("/model").int_at("buildings.hangar.height") == 20
  })
}

test "a core that hides 53 m of runway is held, and once approved is listed as it was reviewed" {
  with_server(() => {
    Team { lea, ada, .. } = open_full_size_with_stretch()
    held = submit(ada, add_core())
    expect held.status() == 202 and held.json_at("would_hide") == "[]"
    expect held.json_at("hid_stretches") == "[]" and held.json_at("would_release_stretches") == "[]"
    expect held.int_at("would_hide_stretches.0.length") == 3_000_000
    expect lists_runway(held, "would_hide_stretches", [behind_core], 59_662)

    approved = approve(lea, held)
    expect approved.status() == 200 and approved.json_at("hid") == "[]"
    expect approved.json_at("hid_stretches") == `["runway"]`

    kill_and_restart()
    listed = lea.get("/hidden")
    expect listed.json_at("hidden_stretches") == held.json_at("would_hide_stretches")
    expect listed.json_at("hidden_stretches.0.blocked_by.0.caused_by")
      == json.encode(Stamp { edit_id: held.text_at("id"), author: "ada" })
  })
}

test "an approved shadow may shrink, but not deepen or move" {
  with_server(() => {
    Team { lea, ada, tom, .. } = open_full_size_with_stretch()
    approved = approve(lea, submit(ada, add_core()))
    lowered = submit(tom, set_tower(tower(45_000), tower(44_999)))
    expect lowered.status() == 202
    expect lists_runway(lowered, "would_hide_stretches", [behind_core], 59_662)

    moved = submit(ada, set_building("core", core(), box(7000, 20_000, 200_000, 210_000, 44_000)))
    expect moved.status() == 202
    expect lists_runway(moved, "would_hide_stretches", [(1_526_667, 1_580_000)], 59_662)

    slim = submit(ada, set_building("core", core(), box(6000, 18_000, 200_000, 210_000, 44_000)))
    expect slim.status() == 201 and slim.json_at("hid_stretches") == "[]"

    listed = lea.get("/hidden")
    expect lists_runway(listed, "hidden_stretches", [(1_522_858, 1_572_000)], 59_662)
    expect listed.text_at("hidden_stretches.0.blocked_by.0.caused_by.edit_id")
      == approved.text_at("id")

    expect is_refused(approve(lea, lowered), 409, "stale_review")
  })
}

test "of a lowered tower and a raised building that arrive at once, exactly one is held" {
  with_server(() => {
    Team { ada, tom, .. } = open_small_airport()
    edits = [(tom, set_tower(tower(50), tower(45))), (ada, raise_hangar(24))]
    statuses = race(edits)
    expect statuses.has(201) and statuses.has(202)
    expect ada.get("/hidden").int_at("hidden.size") == 0
  })
}

test "a raised core and a lowered eye are checked together against a stretch, in either order" {
  with_server(() => {
    edits = raised_core_and_lowered_eye(open_full_size_with_stretch())
    (first, second) = each((edits[0], edits[1]), (edits[1], edits[0]))
    expect submit(first.0, first.1).status() == 201

    held = submit(second.0, second.1)
    expect held.status() == 202
    expect lists_runway(held, "would_hide_stretches", [behind_core], 44_746)
  })
}

test "of a raised core and a lowered eye that arrive at once, exactly one is held" {
  with_server(() => {
    team = open_full_size_with_stretch()
    edits = raised_core_and_lowered_eye(team)
    statuses = race(edits)
    expect statuses.has(201) and statuses.has(202)
    expect team.lea.get("/hidden").json_at("hidden_stretches") == "[]"
  })
}

test "a deck under a point hides it from any height, until the point is raised by 1 mm" {
  with_server(() => {
    Team { lea, ada, pat, .. } = open_full_size_with_two_towers()
    held = hold(ada, set_building("deck", none, box(999_000, 1_001_000, -1000, 1000, 0)))
    expect held.text_at("would_hide.0.point") == "threshold"
    expect held.json_at("would_hide.0.eye_height_needed") == "null"
    expect approve(lea, held).status() == 200

    raised = Point { ..threshold(), height: 1 }
    expect submit(pat, set_point("threshold", threshold(), raised)).status() == 201
    expect pat.get("/hidden").body == `{"hidden":[],"hidden_stretches":[]}`
  })
}
