import ./samples { line, stretch }

fn tower_at(x: geometry.Coordinate, eye_height: Height) -> Tower {
  Tower { position: Position { x, y: 0 }, eye_height }
}

fn merged(from: Tower?, to: Tower?, current: Tower?) -> Tower? {
  Delta { name: "main", from, to }.rebased(current, merge_tower).to
}

test "changes to different fields are both kept" {
  expect merged(tower_at(0, 50), tower_at(0, 60), tower_at(7, 50)) == tower_at(7, 60)
  expect merged(tower_at(0, 50), tower_at(7, 50), tower_at(0, 60)) == tower_at(7, 60)
}

test "changes to one field conflict, unless they agree" {
  expect merged(tower_at(0, 50), tower_at(0, 60), tower_at(0, 55)) fails :conflict
  expect merged(tower_at(0, 50), tower_at(0, 60), tower_at(0, 60)) == tower_at(0, 60)
}

test "adding an item doesn't replace another of that name" {
  expect merged(none, tower_at(0, 50), none) == tower_at(0, 50)
  expect merged(none, tower_at(0, 50), tower_at(7, 50)) fails :conflict
}

test "a removal conflicts with a change, whichever is first" {
  expect merged(tower_at(0, 50), none, tower_at(0, 50)) is none
  expect merged(tower_at(0, 50), none, tower_at(0, 60)) fails :conflict
  expect merged(tower_at(0, 50), tower_at(0, 60), none) fails :conflict
}

test "no change is merged into a removal of nothing" {
  expect merged(tower_at(0, 50), none, none) fails :unknown_item
  expect merged(tower_at(0, 50), tower_at(0, 50), none) fails :unknown_item
}

test "either designer can change every field of a point" (from: Point, to: Point) {
  expect merge_point(from, to, from) == to and merge_point(from, from, to) == to
}

test "either designer can change every field of a building" (from: Building, to: Building) {
  expect merge_building(from, to, from) == to and merge_building(from, from, to) == to
}

test "either designer can change every field of a stretch" (from: Stretch, to: Stretch) {
  expect merge_stretch(from, to, from) == to and merge_stretch(from, from, to) == to
}

test "a line is merged as one field, so changes to its two ends conflict" {
  from = stretch(line((0, 0, 0), (900, 0, 0)))
  (to, current) = (stretch(line((5, 0, 0), (900, 0, 0))), stretch(line((0, 0, 0), (800, 0, 0))))
  expect merge_stretch(from, to, current) fails :conflict
}
