import ./samples { box }

// From an eye above the origin, to a target on the ground 1,000 to the east.
fn eastward(eye_height: Height) -> Sightline {
  Sightline {
    eye: Position { x: 0, y: 0 },
    eye_height,
    target: Position { x: 1000, y: 0 },
    target_height: 0,
  }
}

test "a roof edge halfway to the target needs an eye more than twice as high" {
  hangar = box(400, 500, -50, 50, 30)
  expect obstruction(eastward(each(0, 59, 60)), hangar) == :at(61)
  expect obstruction(eastward(61), hangar) is none
}

test "a building beside the line, behind the eye or beyond the target is no obstruction" {
  expect obstruction(eastward(10), box(400, 500, 1, 50, 900)) is none
  expect obstruction(eastward(10), box(-100, -1, -50, 50, 900)) is none
  expect obstruction(eastward(10), box(1001, 1100, -50, 50, 900)) is none
}

test "a line can't slip between two boxes that share a wall" {
  (south, north) = each((0, 50), (-50, 0))
  expect obstruction(eastward(10), box(400, 500, south, north, 30)) == :at(61)
}

test "a diagonal line is blocked by a corner that it touches, and not by one that it just misses" {
  line = Sightline { ..eastward(10), target: Position { x: 1000, y: 1000 } }
  expect obstruction(line, box(500, 600, 400, 500, 30)) == :at(61)
  expect obstruction(line, box(501, 600, 400, 500, 30)) is none
}

test "no eye height shows a target that's in a building or against its wall" {
  expect obstruction(eastward(9000), box(each(900, 1000), 1100, -50, 50, 5)) == :impossible
}

test "the tower's own base blocks only the lines that touch it" {
  base = box(-100, 100, -100, 100, 45)
  expect obstruction(eastward(each(20, 50)), base) == :at(51)
  expect obstruction(eastward(51), base) is none
}

test "a roof that's lower than the target blocks an eye that's lower still" {
  uphill = Sightline { ..eastward(0), target_height: 100 }
  expect obstruction(uphill, box(500, 1100, -50, 50, 60)) == :at(21)
  expect obstruction(uphill, box(1000, 1100, -50, 50, 60)) is none
}

test "an eye can look straight down" {
  down = Sightline { ..eastward(50), target: Position { x: 0, y: 0 }, target_height: 10 }
  expect obstruction(down, box(-5, 5, -5, 5, 9)) is none
  expect obstruction(down, box(-5, 5, -5, 5, 10)) == :impossible
}

test "the tallest wall, right in front of the farthest target, gets an exact answer" {
  line = Sightline {
    eye: Position { x: -100_000_000, y: -100_000_000 },
    eye_height: 10_000_000,
    target: Position { x: 100_000_000, y: 100_000_000 },
    target_height: -1_000_000,
  }

  wall = box(0, 99_999_999, 0, 100_000_000, 10_000_000)
  expect obstruction(line, wall) == :at(2_199_999_999_000_001)
}

type Small = Int where -3 <= it <= 3
type Width = Int where 1 <= it <= 4

// On this grid a line is at most 6 long on each axis, so it meets each wall at a sixtieth of its
// way.
test "agrees with walking along the line" (
  eye: [Small; 3],
  target: [Small; 3],
  corner: [Small; 3],
  size: [Width; 2],
) {
  line = Sightline {
    eye: Position { x: eye[0], y: eye[1] },
    eye_height: eye[2],
    target: Position { x: target[0], y: target[1] },
    target_height: target[2],
  }

  building = box(corner[0], corner[0] + size[0], corner[1], corner[1] + size[1], corner[2])

  var is_blocked = false
  for top in 0..=60 {
    at = List.filled_by(3, axis => target[axis] * (60 - top) + eye[axis] * top - corner[axis] * 60)
    if 0 <= at[0] <= size[0] * 60 and 0 <= at[1] <= size[1] * 60 and at[2] <= 0 {
      is_blocked = true
    }
  }

  expect (obstruction(line, building) is not none) == is_blocked
}
