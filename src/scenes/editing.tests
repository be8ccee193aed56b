// Which edits are taken, and how they're merged with a colleague's.
import json
import tasks
import server/scenarios
import ../full_size { add_hangar, hangar, remove_threshold, runway, threshold }
import ../items { Stretch }
import ../samples {
  block, line, point, raise_hangar, set_building, set_point, set_stretch, set_tower, stretch, tower,
}
import ./airports {
  open_full_size_with_point, open_full_size_with_stretch, open_small_airport, Team,
}
import ./steps { approve, hire, is_refused, log_in, race, reject, submit, with_server }

with scenarios

test "a stretch is part of the model, and may share its name with a point" {
  with_server(() => {
    Team { pat, .. } = open_full_size_with_stretch()
    expect submit(pat, set_point("runway", none, threshold())).status() == 201

    ends =
      `{"start":{"x":-1500000,"y":800000,"height":0},"end":{"x":1500000,"y":800000,"height":0}}`
    shown = pat.get("/model")
    expect shown.json_at("stretches.runway")
      == `{"surface":"Runway 09","line":` + ends + `,"tower":"main","required":true}`
    expect shown.json_at("points.runway") == json.encode(threshold())
  })
}

test "a malformed edit is refused" {
  with_server(() => {
    lea = log_in("lea")
    valid = json.encode(set_building("shed", none, block(500, 20)))
    for (good, bad) in [
      ("450", "500"),
      ("20", "10000001"),
      ("20", "20.5"),
      ("shed", "A b"),
      (`"to"`, `"too"`),
    ] {
      expect lea.post("/edits", valid.replace(good, bad)).status() == 400
    }
  })
}

test "a removal that forgets its `from` isn't reported as done" {
  with_server(() => {
    reply = open_small_airport().ada.post("/edits", `{"kind":"building","name":"hangar","to":null}`)
    expect is_refused(reply, 400, "empty_change")
  })
}

test "an edit whose `to` is misspelled isn't taken for a removal" {
  with_server(() => {
    Team { ada, .. } = open_small_airport()
    misspelled = json.encode(raise_hangar(21)).replace(`"to"`, `"too"`)
    expect ada.post("/edits", misspelled).status() == 400
    expect ada.get("/model").int_at("buildings.hangar.height") == 20
  })
}

test "a stretch is refused from another team, or if its ends have the same x and y" {
  with_server(() => {
    Team { lea, ada, pat, tom } = open_full_size_with_stretch()
    edge = set_stretch("edge", none, stretch(line((5, 5, 0), (777, 5, 900))))
    for other in [ada, tom] { expect submit(other, edge).status() == 403 }
    expect pat.post("/edits", json.encode(edge).replace("777", "5")).status() == 400
    expect submit(lea, edge).status() == 201
  })
}

test "the refusals for points apply to stretches" {
  with_server(() => {
    Team { lea, .. } = open_full_size_with_stretch()
    for (change, refusal) in [
      (set_stretch("edge", none, Stretch { ..runway(), tower: "ramp" }), "unknown_tower"),
      (set_tower(tower(45_000), none), "tower_in_use"),
      (set_stretch("edge", runway(), none), "unknown_item"),
      (set_stretch("runway", none, Stretch { ..runway(), required: false }), "conflict"),
    ] {
      expect is_refused(submit(lea, change), 409, refusal)
    }
  })
}

test "two architects' changes to one building are merged, and a clash is refused" {
  with_server(() => {
    Team { lea, ada, .. } = open_small_airport()
    abe = hire(lea, "abe", "architect")
    expect submit(ada, raise_hangar(22)).status() == 201
    expect submit(abe, set_building("hangar", block(500, 20), block(400, 20))).status() == 201
    expect is_refused(submit(abe, raise_hangar(21)), 409, "conflict")
    expect abe.get("/model").json_at("buildings.hangar") == json.encode(block(400, 22))
  })
}

test "of three changes to one building that arrive at once, only a clashing one is turned away" {
  with_server(() => {
    Team { lea, ada, .. } = open_small_airport()
    abe = hire(lea, "abe", "architect")
    moved = set_building("hangar", block(500, 20), block(400, 20))
    edits = [(ada, raise_hangar(21)), (abe, raise_hangar(22)), (lea, moved)]
    statuses = race(edits)
    expect statuses == [201, 409, 201] or statuses == [409, 201, 201]

    height = if statuses[0] == 201 { 21 } else { 22 }
    expect lea.get("/model").json_at("buildings.hangar") == json.encode(block(400, height))
  })
}

test "a removal has to name an item that's there, unless it's a retry" {
  with_server(() => {
    Team { lea, ada, pat, .. } = open_full_size_with_point()
    expect approve(lea, submit(ada, add_hangar())).status() == 200
    expect reject(lea, submit(pat, remove_threshold())).status() == 200

    history = ada.get("/edits").body
    expect is_refused(submit(ada, set_building("hanger", hangar(), none)), 409, "unknown_item")
    expect ada.get("/edits").body == history

    removal = set_building("hangar", hangar(), none)
    architect = ada.with_header("idempotency-key", "a")
    (first, retry) = (submit(architect, removal), submit(architect, removal))
    expect first.status() == 201 and retry.status() == 201 and retry.body == first.body
    expect is_refused(submit(ada, removal), 409, "unknown_item")
  })
}

test "removing any kind of item that isn't there is `unknown_item`, and changing it is `conflict`" {
  with_server(() => {
    Team { lea, .. } = open_small_airport()

    // Each name belongs to an item of another kind.
    for (change, refusal) in [
      (set_building("main", block(500, 20), none), "unknown_item"),
      (set_tower(tower(50), none, "threshold"), "unknown_item"),
      (set_point("hangar", point(1000), none), "unknown_item"),
      (set_building("main", block(500, 20), block(500, 21)), "conflict"),
      (set_tower(tower(50), tower(51), "threshold"), "conflict"),
      (set_point("hangar", point(1000), point(900)), "conflict"),
    ] {
      expect is_refused(submit(lea, change), 409, refusal)
    }

    expect lea.get("/edits").int_at("edits.size") == 3
  })
}

test "of two removals of one item that arrive at once, exactly one goes in" {
  with_server(() => {
    Team { lea, ada, .. } = open_small_airport()
    (designers, removal) = ([lea, ada], set_building("hangar", block(500, 20), none))
    replies = simulate(only: [], () => tasks.map_index(2, i => submit(designers[i], removal)))
    expect replies.count(reply => reply.status() == 201) == 1
    expect replies.count(reply => is_refused(reply, 409, "unknown_item")) == 1
    expect lea.get("/edits").int_at("edits.size") == 4
  })
}
