// Showing a held edit, and approving, rejecting or withdrawing it.
import json
import tasks
import server/scenarios
import ../full_size { add_hangar, apron_tower, hand_over_runway, hand_over_threshold }
import ../layout { Stamp }
import ../samples { block, raise_hangar, set_building, set_tower, tower }
import ./airports { open_full_size_with_two_towers, open_small_airport, Team }
import ./steps { approve, hold, is_refused, look_again, submit, with_server, withdraw }

with scenarios

test "a held edit is shown against the model as it stands" {
  with_server(() => {
    Team { lea, ada, tom, .. } = open_small_airport()
    id = submit(ada, raise_hangar(30)).text_at("id")
    expect lea.get("/edits/{id}").int_at("would_hide.size") == 1

    _ = submit(tom, set_tower(tower(50), tower(61)))
    expect lea.get("/edits/{id}").int_at("would_hide.size") == 0

    _ = submit(ada, raise_hangar(21))
    expect lea.get("/edits/{id}").text_at("refusal") == "conflict"
    expect lea.get("/edits/unknown").status() == 404
  })
}

test "only a lead approves an edit, and unrelated work doesn't spoil their review" {
  with_server(() => {
    Team { lea, ada, .. } = open_small_airport()
    held = submit(ada, raise_hangar(30))
    expect approve(ada, held).status() == 403
    expect submit(ada, set_building("shed", none, block(200, 5))).status() == 201

    approved = approve(lea, held)
    expect approved.text_at("status") == "approved" and approved.text_at("decision.by") == "lea"
    expect approved.json_at("hid") == `["threshold"]`
    expect lea.get("/hidden").json_at("hidden") == held.json_at("would_hide")
    expect is_refused(approve(lea, held), 409, "not_held")
  })
}

test "an approval doesn't overwrite a later edit" {
  with_server(() => {
    Team { lea, ada, .. } = open_small_airport()
    held = submit(ada, raise_hangar(30))
    _ = submit(ada, raise_hangar(21))
    expect is_refused(approve(lea, held), 409, "conflict")
    expect lea.get("/model").int_at("buildings.hangar.height") == 21
  })
}

test "a lead's rejection or its author's withdrawal ends a held edit" {
  with_server(() => {
    Team { lea, ada, .. } = open_small_airport()
    for (verb, status, allowed, other) in [
      ("reject", "rejected", lea, ada),
      ("withdraw", "withdrawn", ada, lea),
    ] {
      held = submit(ada, raise_hangar(30))
      path = "/edits/{held.text_at("id")}/{verb}"
      expect other.post(path, "").status() == 403
      expect allowed.post(path, "").text_at("status") == status
      expect is_refused(approve(lea, held), 409, "not_held")
      expect allowed.post("/edits/unknown/{verb}", "").status() == 404
    }

    expect lea.get("/edits?status=held").int_at("edits.size") == 0
    expect lea.get("/model").int_at("buildings.hangar.height") == 20
  })
}

test "of an approval and a withdrawal that arrive at once, exactly one takes effect" {
  with_server(() => {
    Team { lea, ada, .. } = open_small_airport()
    held = submit(ada, raise_hangar(30))
    path = "/edits/{held.text_at("id")}/withdraw"
    statuses = simulate(only: [], () => tasks.map_index(2, i => {
      if i == 0 { approve(lea, held).status() } else { ada.post(path, "").status() }
    }))

    height = lea.get("/model").int_at("buildings.hangar.height")
    expect (statuses == [200, 409] and height == 30) or (statuses == [409, 200] and height == 20)
  })
}

test "an author who has left can't withdraw their edit, and is still named once it's approved" {
  with_server(() => {
    Team { lea, ada, .. } = open_full_size_with_two_towers()
    held = hold(ada, add_hangar())
    expect lea.delete("/team/ada").status() == 204
    expect is_refused(withdraw(ada, held), 403, "not_on_team")
    expect approve(lea, held).status() == 200

    listed = lea.get("/hidden")
    expect listed.text_at("hidden.0.point") == "threshold"
    expect listed.int_at("hidden.0.eye_height_needed") == 60_001
    expect listed.json_at("hidden.0.blocked_by.0.caused_by")
      == json.encode(Stamp { edit_id: held.text_at("id"), author: "ada" })
  })
}

test "a held handover can't be approved once its new tower has been removed, and stays held" {
  with_server(() => {
    Team { lea, pat, tom, .. } = open_full_size_with_two_towers()
    held = hold(pat, hand_over_threshold())
    expect held.text_at("review_code")
      == "a68bc8b5c6bc6e706dc118bad9d64ba797b7a065a0919598b5127cce092eb22e"
    expect hold(pat, hand_over_runway()).text_at("review_code")
      == "23abdc49c7e431cf39f4da642ea5225c1fb3be5ea01f0c15fdd21654b1c220b0"
    expect submit(tom, set_tower(apron_tower(), none, "apron")).status() == 201

    current = look_again(lea, held)
    expect current.text_at("refusal") == "unknown_tower" and not current.contains("review_code")
    expect is_refused(approve(lea, held), 409, "unknown_tower")
    expect look_again(lea, held).text_at("status") == "held"
  })
}
