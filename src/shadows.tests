import ./full_size { centreline, core }
import ./geometry { Sightline }
import ./plain
import ./samples { box, line }

fn from_main(watched: Line, eye_height: Height = 45_000) -> Fan {
  Fan { eye: Position { x: 0, y: 0 }, eye_height, line: watched }
}

fn hiding(first: Distance, last: Distance, needed: Clearance) -> Shadow {
  Shadow { spots: Part { first, last }, clearance: needed }
}

test "a line's length is as seen from above, and is rounded up" {
  expect line((0, 0, 0), (3, -4, 900)).length() == 5
  expect line((0, 0, 0), (1, 0, 0)).length() == 1
  expect line((0, 0, 0), (1, 1, 0)).length() == 2
  expect line((-100_000_000, 0, 0), (100_000_000, 1, 0)).length() == 200_000_001
}

test "a core that's 13 m wide hides 53 m of runway" {
  expect shadow(from_main(centreline()), core()) == hiding(1_522_858, 1_576_000, :at(59_662))
  expect shadow(from_main(centreline(), 59_661), core()) is not none
  expect shadow(from_main(centreline(), 59_662), core()) is none
}

test "a shadow may be one spot wide, or fall between two spots" {
  // The line only touches the box's south-east corner, halfway along.
  corner = box(-10, 0, 100, 200, 50)
  expect shadow(from_main(line((-3, 96, 0), (3, 104, 0))), corner) == hiding(5, 5, :impossible)
  expect shadow(from_main(line((-1, 99, 0), (1, 101, 0))), corner) is none
}

test "an eye that's in a building sees no spot" {
  base = box(-100, 100, -100, 100, 45_000)
  expect shadow(from_main(centreline()), base) == hiding(0, 3_000_000, :at(45_006))
}

test "a line may point at the tower, or pass right under its eye" {
  under = line((-1000, 0, 0), (2000, 0, 0))
  expect shadow(from_main(under, 60), box(400, 500, -50, 50, 30)) == hiding(1400, 2000, :impossible)
}

test "a height of 10 km may be needed, and one above that is impossible" {
  wall = box(-50, 50, 400, 500, 5_000_000)
  expect shadow(from_main(line((0, 1000, 1), (9, 1000, 1))), wall) == hiding(0, 9, :at(10_000_000))
  expect shadow(from_main(line((0, 1000, 0), (9, 1000, 0))), wall) == hiding(0, 9, :impossible)
}

test "the longest line gets an exact answer" {
  edge = 100_000_000
  diagonal = line((-edge, -edge, -1_000_000), (edge, edge, 10_000_000))
  fan = Fan { eye: Position { x: edge, y: -edge }, eye_height: 10_000_000, line: diagonal }
  expect shadow(fan, box(-edge, edge, 0, edge, 10_000_000))
    == hiding(141_421_357, 282_842_713, :impossible)
}

test "at any size, a line's ends are hidden just as points are" (fan: Fan, building: Building) {
  spots = shadow(fan, building)?.spots
  for (end, is_hidden) in [
    (fan.line.start, spots?.first == 0),
    (fan.line.end, spots?.last == fan.line.length()),
  ] {
    target = Position { x: end.x, y: end.y }
    sight = Sightline {
      eye: fan.eye,
      eye_height: fan.eye_height,
      target,
      target_height: end.height,
    }

    expect (geometry.obstruction(sight, building) is not none) == is_hidden
  }
}

type Small = Int where -6 <= it <= 6
type Width = Int where 1 <= it <= 4

test "agrees with tracing every spot, wherever the building is" (
  eye: [Small; 3],
  start: [Small; 3],
  end: [Small; 3],
  size: [Width; 2],
  roof: Small,
) {
  if start[..2] == end[..2] { return }
  watched = line((start[0], start[1], start[2]), (end[0], end[1], end[2]))
  fan = Fan { eye: Position { x: eye[0], y: eye[1] }, eye_height: eye[2], line: watched }
  for west in -7..=6 {
    for south in -7..=6 {
      building = box(west, west + size[0], south, south + size[1], roof)
      (found, traced) = (shadow(fan, building), plain.trace_spots(fan, building))
      runs = plain.runs_of(traced)
      expect runs.size <= 1 and found?.spots == runs.first()
      expect found?.clearance.height() == plain.highest_need(traced)
    }
  }
}
