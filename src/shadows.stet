// Which spots of a straight line a box hides from an eye, and how high the eye has to be to see
// them all.
//
// A box's shadow is bounded by a few planes, so the spots in it are one unbroken run. That run is
// found by cutting the line with each plane, in exact arithmetic, and no spot is traced by itself.
import json { Json }
import ./geometry {
  Building, Clearance, Coordinate, Fraction, Height, is_between, Position, scaled, Sightline,
}

part specs/shadows, proofs/shadows

const highest_eye = 10_000_000

pub data End is Json, Ordered { x: Coordinate, y: Coordinate, height: Height }

pub data Line { start: End, end: End }
  where start.x != end.x or start.y != end.y, "needs ends that differ in x or y"

pub Line is Json, Ordered

// Along a line, as seen from above. The site's diagonal is the longest.
pub type Distance = Int where 0 <= it <= 282_842_713

// It's rounded up. The line has a spot for each whole number from 0 to this, evenly spaced.
pub fn Line.length(self) -> Distance {
  claim never panics
  claim result > 0
  claim (result - 1) * (result - 1)
    < (@end.x - @start.x) * (@end.x - @start.x) + (@end.y - @start.y) * (@end.y - @start.y)
    <= result * result

  (east, north) = (@end.x - @start.x, @end.y - @start.y)
  (east * east + north * north - 1).isqrt() + 1
}

// An unbroken run of a line's spots, including both its ends.
pub data Part is Json { first: Distance, last: Distance }

// The lines of sight from one eye to all the spots of a line.
pub data Fan { eye: Position, eye_height: Height, line: Line }

// The spots that one building hides. The clearance is impossible if no eye up to 10 km sees them.
pub data Shadow { spots: Part, clearance: Clearance }

// Returns none if the building hides no spot.
pub fn shadow(fan: Fan, building: Building) -> Shadow? {
  claim never panics
  claim terminates
  claim every spot: Int {
    hides(fan, building, spot) == (result is some(found) and found.spots.has(spot))
  }

  // An eye sees every spot from the height that's given, and from no lower one.
  claim if result is some(found) {
    found.spots.first <= found.spots.last and every eye_height: Height {
      sees_past(fan, building, eye_height)
        == (found.clearance is :at(needed) and needed <= eye_height)
    }
  }

  claim if result?.clearance is some(:at(needed)) { fan.eye_height < needed <= 10_000_000 }

  spots = try hidden_spots(fan, building)
  Shadow { spots, clearance: clearance(fan, building) }
}

// So the height that clears a stretch's blockers also clears every other building.
pub proof fn higher_eye_stays_clear(fan: Fan, building: Building, low: Height, high: Height) {
  about sees_past(fan, building, low), sees_past(fan, building, high)
  claim if low <= high and sees_past(fan, building, low) { sees_past(fan, building, high) }

  prove every spot: Int, t: Fraction {
    if low <= high and touches(Fan { ..fan, eye_height: high }, building, spot, t) {
      touches(Fan { ..fan, eye_height: low }, building, spot, t)
    }
  }
}

// Wherever a point could be put on a spot, the two are hidden by the same buildings.
pub proof fn spot_is_hidden_as_a_point_is(
  fan: Fan,
  building: Building,
  spot: Distance,
  point: End,
) {
  spec n = fan.line.length()

  require spot <= n
  require along(fan.line.start.x, fan.line.end.x, n, spot) == point.x * n
  require along(fan.line.start.y, fan.line.end.y, n, spot) == point.y * n
  require along(fan.line.start.height, fan.line.end.height, n, spot) == point.height * n

  spec sight = Sightline {
    eye: fan.eye,
    eye_height: fan.eye_height,
    target: Position { x: point.x, y: point.y },
    target_height: point.height,
  }

  claim hides(fan, building, spot) == (geometry.obstruction(sight, building) is not none)

  prove every t: Fraction {
    touches(fan, building, spot, t) == geometry.touches(sight, building, t)
  } by {
    magnifying_keeps_sides(point.x, fan.eye.x, building.footprint.west, n, t)
    magnifying_keeps_sides(point.x, fan.eye.x, building.footprint.east, n, t)
    magnifying_keeps_sides(point.y, fan.eye.y, building.footprint.south, n, t)
    magnifying_keeps_sides(point.y, fan.eye.y, building.footprint.north, n, t)
    magnifying_keeps_sides(point.height, fan.eye_height, building.height, n, t)
  }
}

// Raising an eye never hides a spot, so the lowest height that's clear can be found by halving.
fn clearance(fan: Fan, building: Building) -> Clearance {
  proved require not sees_past(fan, building, fan.eye_height)
  claim if result is :at(needed) { needed <= highest_eye }
  claim every eye_height: Height {
    sees_past(fan, building, eye_height) == (result is :at(needed) and needed <= eye_height)
  }

  if not is_clear_from(fan, building, highest_eye) { return :impossible }

  var blocked: Height = fan.eye_height, clear: Height = highest_eye
  while clear - blocked > 1 {
    invariant sees_past(fan, building, clear) and not sees_past(fan, building, blocked)

    middle = blocked + (clear - blocked) / 2
    if is_clear_from(fan, building, middle) { clear = middle } else { blocked = middle }
  }

  :at(clear)
}

fn is_clear_from(fan: Fan, building: Building, eye_height: Height) -> Bool {
  claim result == sees_past(fan, building, eye_height)

  hidden_spots(Fan { ..fan, eye_height }, building) is none
}

fn hidden_spots(fan: Fan, building: Building) -> Part? {
  claim if result is some(part) { part.has(part.first) }
  claim every spot: Int { covers(result, spot) == hides(fan, building, spot) } by {
    hidden_is_in_order(fan, building, spot)
  }

  spots_behind(faces_of(fan, building), fan.line.length())
}

type Offset = Int where -200_000_000 <= it <= 200_000_000

// One of the planes that bound a building. These are the offsets from the eye, in the direction
// that the face looks, of the plane and of the line's two ends. So the eye is outside the face if
// `plane` is negative.
data Face { plane: Offset, start: Offset, end: Offset }

// Nothing beyond a spot hides it, as if every line of sight went out by a face at its spot.
const beyond_spot = Face { plane: 1, start: 1, end: 1 }

fn faces_of(fan: Fan, building: Building) -> [Face; 6] {
  Fan { eye, eye_height, line: Line { start, end } } = fan
  area = building.footprint
  [
    face(eye_height, building.height, start.height, end.height),
    face(eye.x, area.east, start.x, end.x),
    face(-eye.x, -area.west, -start.x, -end.x),
    face(eye.y, area.north, start.y, end.y),
    face(-eye.y, -area.south, -start.y, -end.y),
    beyond_spot,
  ]
}

fn face(eye: Coordinate, plane: Coordinate, start: Coordinate, end: Coordinate) -> Face {
  Face { plane: plane - eye, start: start - eye, end: end - eye }
}

// A line of sight touches the building if it comes in by every face that the eye is outside of,
// no later than it goes out by any other.
fn spots_behind(faces: [Face], length: Distance) -> Part? {
  proved require length > 0
  claim if result is some(part) { part.has(part.first) }
  claim every spot: Int {
    covers(result, spot) == (0 <= spot <= length and are_in_order(faces, faces, length, spot))
  }

  var spots = Part { first: 0, last: length }
  for i, entry in faces {
    invariant spots.first <= spots.last <= length
    invariant every spot: Int {
      spots.has(spot) == (0 <= spot <= length and are_in_order(faces[..i], faces, length, spot))
    }

    if entry.plane >= 0 { continue }
    spec earlier = spots
    for j, exit in faces {
      invariant spots.first <= spots.last <= length
      invariant every spot: Int {
        spots.has(spot)
          == (earlier.has(spot) and every k in 0..j { is_in_order(entry, faces[k], length, spot) })
      }

      if exit.plane < 0 { continue }
      at_start = entry.start * exit.plane - exit.start * entry.plane
      at_end = entry.end * exit.plane - exit.end * entry.plane
      prove every spot: Int {
        is_in_order(entry, exit, length, spot) == (along(at_start, at_end, length, spot) <= 0)
      }

      spots = try cut(spots, length, at_start, at_end)
    }
  }

  spots
}

// Keeps the spots where a value that changes evenly along the line is 0 or less.
fn cut(spots: Part, length: Distance, at_start: Int, at_end: Int) -> Part? {
  proved require spots.first <= spots.last <= length and length > 0
  claim if result is some(part) { part.first <= part.last <= length }
  claim every spot: Int {
    covers(result, spot) == (spots.has(spot) and along(at_start, at_end, length, spot) <= 0)
  }

  if at_start <= 0 and at_end <= 0 { return spots }
  if at_start > 0 and at_end > 0 { return none }

  kept = if at_start <= 0 {
    Part { ..spots, last: min(spots.last, steps_to_zero(length, at_start, at_end)) }
  } else {
    Part { ..spots, first: max(spots.first, length - steps_to_zero(length, at_end, at_start)) }
  }

  if kept.first <= kept.last { kept } else { none }
}

// How many whole steps a value can take, of `length` from `low` to `high`, without passing 0.
fn steps_to_zero(length: Distance, low: Int, high: Int) -> Distance {
  require low <= 0 < high
  claim result <= length
  claim every spot: Int { (spot <= result) == (along(low, high, length, spot) <= 0) }

  Int(i128(length) * -low / (high - low))
}
