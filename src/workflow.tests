import ./geometry { Building, Position }
import ./items { Tower }
import ./samples {
  block, box, by, crossway, edited, Level, point, raise_hangar, set_building, set_point,
  set_stretch, set_tower, small_airport, tower,
}
import ./state { Status }

fn status_of(state: State, author: Str) -> Status? { state.edits.get(by(author).edit_id)?.status }

test "a lowered tower and a raised building are checked together, in either order" {
  var state = State { model: small_airport() }

  // Alone, neither of these hides the threshold. Together they do.
  (lowered, raised) = (set_tower(tower(50), tower(45)), raise_hangar(24))
  (first, second) = each((lowered, raised), (raised, lowered))
  _ = submit(edit state, first, by("first"), Moment.epoch())
  review = submit(edit state, second, by("second"), Moment.epoch())

  expect status_of(state, "first") == :applied and status_of(state, "second") == :held
  expect review is some(found) and found.would_hide[0].eye_height_needed == 49
  expect hidden_points.list(state.model).is_empty()
}

fn by_lead() -> Decision { Decision { by: "lea", at: Moment.epoch() } }

test "two held edits are checked together as the second is approved" {
  // Either hides the threshold, but it takes both to hide the far end.
  var state = State {
    model: edited(small_airport(), "pat", set_point("far-end", none, point(1300))),
  }

  lowered = set_tower(tower(50), tower(40))
  raised = raise_hangar(30)
  _ = submit(edit state, lowered, by("tom"), Moment.epoch())
  _ = submit(edit state, raised, by("ada"), Moment.epoch())
  (first, second) =
    each((by("tom").edit_id, by("ada").edit_id), (by("ada").edit_id, by("tom").edit_id))
  early = review(state, second)
  expect early.would_hide.map(each => each.point) == ["threshold"]

  approve(edit state, first, review(state, first).code(), by_lead())
  expect approve(edit state, second, early.code(), by_lead()) fails :stale_review

  current = review(state, second)
  expect current.would_hide.map(each => each.point) == ["far-end", "threshold"]
  approve(edit state, second, current.code(), by_lead())
  expect hidden_points.list(state.model) == current.would_hide
}

// A held edit's id, and the code that it was given as it was held.
data Reading { id: Text, code: Text }

fn hold(edit state: State, author: Str, change: Change) -> Reading {
  shown = submit(edit state, change, by(author), Moment.epoch()) else panic("it wasn't held")
  Reading { id: by(author).edit_id, code: shown.code() }
}

fn approve_as_read(edit state: State, reading: Reading) {
  approve(edit state, reading.id, reading.code, by_lead())
}

// Holds both edits, approves `other`, and tries to approve `wanted` with its first code.
fn code_outlasts(model: Model, wanted: Change, other: Change) -> Bool {
  var state = State { model: copy model }
  (first, second) = (hold(edit state, "first", other), hold(edit state, "second", wanted))
  approve_as_read(edit state, first)
  approve_as_read(edit state, second) catch :stale_review { return false }
  true
}

fn set_hangar(to: Building) -> Change { set_building("hangar", block(500, 20), to) }

fn with_edge() -> Model {
  edited(small_airport(), "pat", set_stretch("edge", none, crossway(1000)))
}

test "a held tower and a held building can't together hide spots that neither review showed" {
  // The wall needs the same height from either eye, but hides more spots from the lower one.
  (wall, lowered) =
    (set_building("wall", none, box(300, 600, 60, 80, 22)), set_tower(tower(50), tower(40)))
  expect not code_outlasts(with_edge(), wall, lowered)
  expect not code_outlasts(with_edge(), lowered, wall)
}

test "a code doesn't cover a lower eye, a new point or a merged change that was approved since" {
  other = each(
    set_tower(tower(50), tower(40)),
    set_point("exit", none, point(600)),
    set_hangar(block(700, 20)),
  )

  expect not code_outlasts(small_airport(), raise_hangar(30), other)
  expect not code_outlasts(small_airport(), other, raise_hangar(30))
}

test "a code outlasts an approved change to its blocker or tower that leaves its figures alone" {
  // The wider hangar hides the apron, and needs the same height for the exit.
  apron = items.Point { ..point(600), position: Position { x: 600, y: 200 } }
  model = edited(small_airport(), "pat", set_point("apron", none, apron))
  add_exit = set_point("exit", none, point(600))
  expect code_outlasts(model, add_exit, set_hangar(box(450, 500, -50, 200, 20)))

  // From further south, the hangar hides the apron too.
  moved = set_tower(tower(50), Tower { ..tower(50), position: Position { x: 0, y: -500 } })
  expect code_outlasts(model, set_building("wall", none, box(700, 710, -300, 10, 30)), moved)
}

test "a held point's code is spoiled by any edit to its blocker that goes in at once" {
  var state = State { model: small_airport() }
  exit = hold(edit state, "pat", set_point("exit", none, point(600)))
  wider = set_hangar(box(450, 500, -50, 200, 20))
  expect submit(edit state, wider, by("abe"), Moment.epoch()) is none
  expect approve_as_read(edit state, exit) fails :stale_review
}

test "a lowered tower's code outlasts the approval of a blocker that it makes no worse" {
  on_top = set_building("kiosk", none, block(1010, 5))
  expect code_outlasts(small_airport(), set_tower(tower(50), tower(40)), on_top)
}

// A box that's tall enough to hide some of the edge, and its place in the order of approval.
data Slab { west: Level, south: Level, height: Level, turn: u8 }
type Slabs = List<Slab> where it.size <= 12

test "any boxes can be read once and approved in any order, and the same is then listed" (
  slabs: Slabs,
) {
  var state = State { model: with_edge() }, readings = List<(u8, Reading)>()
  for i, slab in slabs {
    (west, south) = (400 + slab.west * 100, slab.south * 20 - 70)
    building = box(west, west + 50, south, south + 30, 50 + slab.height)
    readings.push((slab.turn, hold(edit state, "a{i}", set_building("b{i}", none, building))))
  }

  var reread = copy state
  for (_, reading) in readings {
    approve(edit reread, reading.id, review(reread, reading.id).code(), by_lead())
  }

  for (_, reading) in readings.sorted_by(((turn, _)) => turn) {
    approve_as_read(edit state, reading)
  }

  expect hidden_points.list(state.model) == hidden_points.list(reread.model)
  expect hidden_stretches.list(state.model) == hidden_stretches.list(reread.model)
}
