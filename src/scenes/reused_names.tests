// An edit doesn't change another item that has taken its item's name.
import json
import server/scenarios { TestClient }
import ../full_size { hangar }
import ../geometry { Building, Height }
import ../items { Change, Name }
import ../samples { box, set_building }
import ./airports { open_full_size_with_two_towers, Team }
import ./steps {
  approve, hire, hold, is_refused, kill_and_restart, look_again, race, reject, snapshot, submit,
  with_server,
}

with scenarios

fn first_shed() -> Building { box(-9000, -8000, -9000, -8000, 10_000) }

fn second_shed() -> Building { box(-90_000, -80_000, -90_000, -80_000, 10_000) }

fn raise(name: Name, from: Building, height: Height) -> Change {
  set_building(name, from, Building { ..from, height })
}

// Removes a building, and adds one of the same name.
fn replace_building(architect: TestClient, name: Name, was: Building, now: Building) {
  expect submit(architect, set_building(name, was, none)).status() == 201
  expect submit(architect, set_building(name, none, now)).status() == 201
}

// Ada has added the first shed, and Lea has replaced it with the second.
fn open_with_second_shed() -> Team {
  team = open_full_size_with_two_towers()
  expect submit(team.ada, set_building("shed", none, first_shed())).status() == 201
  replace_building(team.lea, "shed", first_shed(), second_shed())
  team
}

test "an edit of a removed building doesn't change another that has taken its name" {
  with_server(() => {
    Team { ada, .. } = open_with_second_shed()
    before = snapshot(ada)
    expect is_refused(submit(ada, raise("shed", first_shed(), 15_000)), 409, "conflict")
    expect snapshot(ada) == before and ada.get("/model").int_at("buildings.shed.height") == 10_000

    kill_and_restart()
    expect is_refused(submit(ada, raise("shed", first_shed(), 15_000)), 409, "conflict")
  })
}

test "an edit of a reused name is merged if the present item has stood as its `from` has it" {
  with_server(() => {
    Team { lea, ada, .. } = open_with_second_shed()
    wider = box(-95_000, -80_000, -90_000, -80_000, 10_000)
    expect submit(lea, set_building("shed", second_shed(), wider)).status() == 201

    kill_and_restart()
    both = Building { ..wider, height: 15_000 }
    expect submit(ada, raise("shed", second_shed(), 15_000)).status() == 201
    expect ada.get("/model").json_at("buildings.shed") == json.encode(both)

    // The third shed is just like the second as that ended, but has never been as that began.
    replace_building(lea, "shed", both, both)
    expect is_refused(submit(ada, raise("shed", second_shed(), 15_000)), 409, "conflict")
    expect submit(ada, raise("shed", both, 16_000)).status() == 201
  })
}

test "a held edit of a removed building conflicts with another that has taken its name" {
  with_server(() => {
    Team { lea, ada, .. } = open_full_size_with_two_towers()
    low = hangar(10_000)
    expect submit(ada, set_building("hangar", none, low)).status() == 201

    held = hold(ada, raise("hangar", low, 30_000))
    expect held.text_at("would_hide.0.point") == "threshold"
    expect held.int_at("would_hide.0.eye_height_needed") == 60_001

    replace_building(lea, "hangar", low, second_shed())
    expect look_again(lea, held).text_at("refusal") == "conflict"
    expect is_refused(approve(lea, held), 409, "conflict")
    expect reject(lea, held).status() == 200
  })
}

test "a held edit fits again, with a new code, once the new item stands just as the old one did" {
  with_server(() => {
    Team { lea, ada, .. } = open_full_size_with_two_towers()
    (abe, low) = (hire(lea, "abe", "architect"), hangar(10_000))
    expect submit(ada, set_building("hangar", none, low)).status() == 201

    held = hold(ada, raise("hangar", low, 30_000))
    replace_building(abe, "hangar", low, second_shed())
    expect look_again(lea, held).text_at("refusal") == "conflict"
    expect submit(abe, set_building("hangar", second_shed(), low)).status() == 201

    current = look_again(lea, held)
    expect not current.contains("refusal") and current.text_at("would_hide.0.point") == "threshold"
    expect current.int_at("would_hide.0.eye_height_needed") == 60_001
    expect is_refused(approve(lea, held), 409, "stale_review")
    expect approve(lea, current).status() == 200
  })
}

test "an edit that races with its building's replacement never changes the new one" {
  with_server(() => {
    Team { lea, ada, .. } = open_full_size_with_two_towers()
    expect submit(ada, set_building("shed", none, first_shed())).status() == 201

    raised = raise("shed", first_shed(), 15_000)
    edits = [
      (lea, set_building("shed", first_shed(), none)),
      (lea, set_building("shed", none, second_shed())),
      (ada, raised),
    ]
    statuses = race(edits)
    expect statuses == [201, 201, 409] or statuses == [201, 409, 409] or statuses == [409, 409, 201]
  })
}
