// What each role may do.
import server/access_test { Customer }
import server/request_search
import server/scenarios
import ../items { Point }
import ../samples {
  block, crossway, point, raise_hangar, set_building, set_point, set_stretch, set_tower, tower,
}
import ./airports { open_small_airport, Team }
import ./steps { appoint, approve, hire, log_in, reject, sign_up, submit, with_server, withdraw }

with scenarios

// The access test can't make up a stretch, and only copies the set-up's first edit. For that to be
// a stretch, its tower has to be there already.
fn with_tower(scene: fn()) {
  with_server(() => {
    _ = submit(log_in("lea"), set_tower(none, tower(50)))
    scene()
  })
}

// The last two tests find each route by themselves. If one of them can't make a request work, send
// that route one here.
fn set_up_team(name: Str) -> Customer {
  (lead, outsider) = (log_in("lea"), sign_up(name))
  architect = hire(lead, "{name}_architect", "architect")
  _ = submit(lead, set_stretch("{name}-stretch", none, crossway(-1000)))
  _ = submit(architect, set_building("{name}-shed", none, block(200, 5)))
  _ = submit(lead, set_tower(none, tower(50)))
  _ = submit(lead, set_point("{name}-point", none, point(1000)))
  _ = submit(lead, set_point("{name}-apron", none, Point { ..point(210), required: false }))
  _ = submit(architect, set_building("{name}-shed", block(200, 5), block(200, 6)))
  held = List.filled_by(4, i => submit(architect, set_building("{name}-{i}", none, block(500, 30))))
  _ = approve(lead, held[0])
  _ = reject(lead, held[1])
  _ = withdraw(architect, held[2])
  Customer {
    people: [lead, architect, outsider],
    refused: [
      (outsider, "/* except /join /login /logout /healthz"),
      (architect, "PUT DELETE /team/*"),
      (architect, "/edits/:id/approve"),
      (architect, "/edits/:id/reject"),
    ],
  }
}

test "each team edits only its own kind of item" {
  with_server(() => {
    Team { ada, pat, tom, .. } = open_small_airport()
    for other in [pat, tom] { expect submit(other, raise_hangar(21)).status() == 403 }
    for other in [ada, pat] {
      expect submit(other, set_tower(tower(50), tower(51))).status() == 403
    }

    for other in [ada, tom] {
      expect submit(other, set_point("threshold", point(1000), none)).status() == 403
    }
  })
}

test "no colleague but a lead ends someone's held edit, or changes the team" {
  with_server(() => {
    Team { lea, ada, .. } = open_small_airport()
    colleague = hire(lea, "col", each("architect", "planner", "tower_team"))
    held = submit(ada, raise_hangar(30))
    path = "/edits/{held.text_at("id")}"
    expect approve(colleague, held).status() == 403
    expect colleague.post("{path}/reject", "").status() == 403
    expect colleague.post("{path}/withdraw", "").status() == 403
    expect appoint(colleague, "col", "lead").status() == 403
    expect colleague.delete("/team/ada").status() == 403
    expect colleague.get(path).text_at("status") == "held"
  })
}

test "each route refuses those whose role doesn't allow it" {
  set_time_limit(5m)
  access_test.run(with_tower, set_up_team, [:shared("/*")])
}

test "no sequence of requests breaks a rule" (seed: request_search.Seed) {
  request_search.run(with_tower, seed, set_up_team)
}
