// An edit is held if it releases a required point or stretch.
import json
import server/scenarios { Reply }
import ../full_size {
  add_hangar, behind_core, centreline, core, hand_over_runway, hand_over_threshold, hangar,
  make_optional, remove_threshold, runway, threshold,
}
import ../geometry { Building, Footprint, Position }
import ../items { Point, Stretch }
import ../samples { line, set_building, set_point, set_stretch, stretch }
import ./airports {
  open_full_size_with_point, open_full_size_with_stretch, open_full_size_with_two_towers, Team,
}
import ./steps {
  approve, hire, hold, is_refused, kill_and_restart, lists_runway, look_again, race, reject, submit,
  with_server, withdraw,
}

with scenarios

fn lists_nothing(reply: Reply, lists: [Str]) -> Bool {
  lists.all(list => reply.json_at(list) == "[]")
}

test "making a point optional is held, and meanwhile other edits are held on its account" {
  with_server(() => {
    Team { ada, pat, .. } = open_full_size_with_point()
    release = submit(pat, make_optional())
    expect release.status() == 202
    expect release.json_at("would_release") == `["threshold"]`
    expect release.json_at("would_hide") == "[]"
    expect pat.get("/model").json_at("points.threshold.required") == "true"

    held = submit(ada, add_hangar())
    expect held.status() == 202 and held.json_at("would_release") == "[]"
    expect held.text_at("would_hide.0.point") == "threshold"
    expect held.int_at("would_hide.0.eye_height_needed") == 60_001
  })
}

test "a point can't be made optional as it's moved out of sight, but can be moved within sight" {
  with_server(() => {
    Team { ada, pat, .. } = open_full_size_with_point()
    footprint = Footprint { ..hangar().footprint, south: 200_000, north: 300_000 }
    shed = Building { footprint, height: 30_000 }
    expect submit(ada, set_building("shed", none, shed)).status() == 201

    behind_shed = Position { x: 1_000_000, y: 500_000 }
    optional = Point { ..threshold(), position: behind_shed, required: false }
    held = submit(pat, set_point("threshold", threshold(), optional))
    expect held.status() == 202 and held.json_at("would_release") == `["threshold"]`
    expect held.text_at("would_hide.0.point") == "threshold"
    expect held.json_at("would_hide.0.required") == "false"
    expect held.text_at("would_hide.0.blocked_by.0.building") == "shed"
    expect held.int_at("would_hide.0.eye_height_needed") == 60_001
    expect withdraw(pat, held).status() == 200

    seen = Point { ..threshold(), position: Position { x: 1_000_000, y: 100_000 } }
    expect submit(pat, set_point("threshold", threshold(), seen)).status() == 201
  })
}

test "removing a required point is held even if it's already hidden" {
  with_server(() => {
    Team { lea, ada, pat, .. } = open_full_size_with_point()
    expect approve(lea, submit(ada, add_hangar())).status() == 200

    held = submit(pat, remove_threshold())
    expect held.status() == 202 and held.json_at("would_release") == `["threshold"]`
    expect held.json_at("would_hide") == "[]"
    expect reject(lea, held).status() == 200

    listed = pat.get("/hidden")
    expect listed.text_at("hidden.0.point") == "threshold"
    expect listed.json_at("hidden.0.required") == "true"
  })
}

test "anyone's removal of a required point is held, and can't be approved once the point is gone" {
  with_server(() => {
    Team { lea, pat, .. } = open_full_size_with_point()
    (first, second) = (submit(pat, remove_threshold()), submit(lea, remove_threshold()))
    for held in [first, second] {
      expect held.status() == 202 and held.json_at("would_release") == `["threshold"]`
    }

    kill_and_restart()
    expect approve(lea, first).status() == 200
    expect lea.get("/model").json_at("points") == "\{}"

    expect is_refused(approve(lea, second), 409, "unknown_item")
    expect look_again(lea, second).text_at("refusal") == "unknown_item"
    expect reject(lea, second).status() == 200
  })
}

test "a removal that races with making its point required never takes a required point" {
  with_server(() => {
    Team { lea, pat, .. } = open_full_size_with_point()
    optional = Point { ..threshold(), required: false }
    expect submit(pat, set_point("exit", none, optional)).status() == 201

    edits = [
      (pat, set_point("exit", optional, none)),
      (lea, set_point("exit", optional, threshold())),
    ]
    statuses = race(edits)
    expect statuses == [201, 409] or statuses == [409, 201]
    expect lea.get("/model").contains("exit") == (statuses[1] == 201)
  })
}

test "a release is judged by the model as it stands, and not by what `from` says" {
  with_server(() => {
    Team { pat, .. } = open_full_size_with_point()
    optional = Point { ..threshold(), required: false }
    expect is_refused(submit(pat, set_point("threshold", optional, none)), 409, "conflict")
    expect is_refused(submit(pat, set_point("threshold", none, optional)), 409, "conflict")

    raised = Point { ..optional, height: 1 }
    expect submit(pat, set_point("threshold", optional, raised)).status() == 201
    expect pat.get("/model").json_at("points.threshold.required") == "true"
  })
}

test "a second release of one point stays held after the first, with nothing left to release" {
  with_server(() => {
    Team { lea, pat, .. } = open_full_size_with_point()
    pia = hire(lea, "pia", "planner")
    (first, second) = (submit(pat, make_optional()), submit(pia, make_optional()))
    expect first.status() == 202 and second.status() == 202
    expect approve(lea, first).status() == 200

    current = look_again(lea, second)
    expect current.text_at("status") == "held" and current.json_at("would_release") == "[]"

    expect is_refused(approve(lea, second), 409, "stale_review")
  })
}

test "a required stretch is released by another line, by being made optional, or by its removal" {
  with_server(() => {
    Team { pat, .. } = open_full_size_with_stretch()
    optional = Stretch { ..runway(), required: false }
    for to in [some(runway(east: 1_400_000)), some(runway(east: 1_600_000)), some(optional), none] {
      held = submit(pat, set_stretch("runway", runway(), to))
      expect held.status() == 202 and held.json_at("would_release_stretches") == `["runway"]`
      expect held.json_at("would_release") == "[]" and held.json_at("would_hide_stretches") == "[]"
    }

    expect pat.get("/model").json_at("stretches.runway") == json.encode(runway())
  })
}

test "swapping a hidden stretch's ends releases it and hides it further, but keeps its cause" {
  with_server(() => {
    Team { lea, ada, pat, .. } = open_full_size_with_two_towers()
    pier = hold(ada, set_building("pier", none, core()))
    expect approve(lea, pier).status() == 200

    swapped = stretch(line((1_500_000, 800_000, 0), (-1_500_000, 800_000, 0)))
    held = hold(pat, set_stretch("runway", runway(), swapped))
    expect held.json_at("would_release_stretches") == `["runway"]`
    expect lists_runway(held, "would_hide_stretches", [(1_424_000, 1_477_142)], 59_662)

    approved = approve(lea, held)
    expect approved.status() == 200 and approved.json_at("hid_stretches") == `["runway"]`
    expect lea.get("/hidden").text_at("hidden_stretches.0.blocked_by.0.caused_by.edit_id")
      == pier.text_at("id")
  })
}

test "a held shortening is merged with a new surface that went in while it waited" {
  with_server(() => {
    Team { lea, pat, .. } = open_full_size_with_stretch()
    held = submit(pat, set_stretch("runway", runway(), runway(east: 1_400_000)))
    renamed = Stretch { ..runway(), surface: "Runway 10" }
    expect submit(pat, set_stretch("runway", runway(), renamed)).status() == 201
    expect is_refused(approve(lea, held), 409, "stale_review")
    expect approve(lea, look_again(lea, held)).status() == 200
    expect pat.get("/model").json_at("stretches.runway")
      == json.encode(Stretch { ..runway(east: 1_400_000), surface: "Runway 10" })
  })
}

test "a stretch's release is judged by the model as it stands, and not by what `from` says" {
  with_server(() => {
    Team { pat, .. } = open_full_size_with_stretch()
    (from, to) =
      (stretch(centreline(), required: false), stretch(centreline(east: 0), required: false))
    expect submit(pat, set_stretch("runway", from, to)).json_at("would_release_stretches")
      == `["runway"]`

    expect submit(pat, set_stretch("edge", none, from)).status() == 201
    expect submit(pat, set_stretch("edge", from, to)).status() == 201
    expect submit(pat, set_stretch("edge", to, none)).status() == 201
  })
}

test "giving a required point to another tower is held, and is merged with a later move" {
  with_server(() => {
    Team { lea, pat, .. } = open_full_size_with_two_towers()
    held = hold(pat, hand_over_threshold())
    expect held.json_at("would_release") == `["threshold"]` and held.json_at("would_hide") == "[]"

    moved = Point { ..threshold(), position: Position { x: 1_000_000, y: 100_000 } }
    expect submit(pat, set_point("threshold", threshold(), moved)).status() == 201
    expect pat.get("/model").text_at("points.threshold.tower") == "main"

    expect approve(lea, look_again(lea, held)).status() == 200
    expect pat.get("/model").json_at("points.threshold")
      == json.encode(Point { ..moved, tower: "apron" })
  })
}

test "giving a required stretch to another tower is held, and meanwhile its own tower keeps it" {
  with_server(() => {
    Team { lea, ada, pat, .. } = open_full_size_with_two_towers()
    handover = hold(pat, hand_over_runway())
    expect handover.json_at("would_release_stretches") == `["runway"]`
    expect lists_nothing(handover, ["would_release", "would_hide", "would_hide_stretches"])

    held = hold(ada, set_building("pier", none, core()))
    expect lists_runway(held, "would_hide_stretches", [behind_core], 59_662)

    kill_and_restart()
    expect approve(lea, handover).status() == 200
    expect lea.get("/model").text_at("stretches.runway.tower") == "apron"
    expect is_refused(approve(lea, held), 409, "stale_review")
    expect lists_nothing(look_again(lea, held), ["would_hide", "would_hide_stretches"])
  })
}

test "an optional point or stretch goes to another tower at once, even as it's made required" {
  with_server(() => {
    Team { pat, .. } = open_full_size_with_two_towers()
    required = each(false, true)
    gate = Point { ..threshold(), position: Position { x: 500_000, y: 600_000 }, required: false }
    edge = Stretch { ..runway(), required: false }
    for change in [
      set_point("gate", none, gate),
      set_point("gate", gate, Point { ..gate, tower: "apron", required }),
      set_stretch("edge", none, edge),
      set_stretch("edge", edge, Stretch { ..edge, tower: "apron", required }),
    ] {
      expect submit(pat, change).status() == 201
    }
  })
}

test "a handover is judged by the model as it stands, and not by what `from` says" {
  with_server(() => {
    Team { pat, .. } = open_full_size_with_two_towers()
    optional = Point { ..threshold(), required: false }
    held = hold(pat, set_point("threshold", optional, Point { ..optional, tower: "apron" }))
    expect held.json_at("would_release") == `["threshold"]`

    elsewhere = Point { ..threshold(), tower: "apron" }
    expect submit(pat, set_point("threshold", elsewhere, threshold())).status() == 201
  })
}

test "a second handover of one stretch stays held after the first, with nothing left to release" {
  with_server(() => {
    Team { lea, pat, .. } = open_full_size_with_two_towers()
    (first, second) = (hold(pat, hand_over_runway()), hold(lea, hand_over_runway()))
    expect approve(lea, first).status() == 200

    current = look_again(lea, second)
    expect current.text_at("status") == "held"
    expect current.json_at("would_release_stretches") == "[]"
  })
}
