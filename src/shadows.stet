// Which spots of a straight line a box hides from an eye, and how high the eye has to be to see
// them all.
//
// A box's shadow is bounded by a few planes, so the spots in it are one unbroken run. That run is
// found by cutting the line with each plane, in exact arithmetic, and no spot is traced by itself.
import json { Json }
import ./geometry { Building, Clearance, Coordinate, Height, Position }

const highest_eye = 10_000_000

pub data End is Json { x: Coordinate, y: Coordinate, height: Height }

pub data Line { start: End, end: End }
  where start.x != end.x or start.y != end.y, "needs ends that differ in x or y"

pub Line is Json

// Along a line, as seen from above. The site's diagonal is the longest.
pub type Distance = Int where 0 <= it <= 282_842_713

// It's rounded up. The line has a spot for each whole number from 0 to this, evenly spaced.
pub fn Line.length(self) -> Distance {
  (east, north) = (@end.x - @start.x, @end.y - @start.y)
  (east * east + north * north - 1).isqrt() + 1
}

// An unbroken run of a line's spots, including both its ends.
pub data Part is Json { first: Distance, last: Distance }

// The lines of sight from one eye to all the spots of a line.
pub data Fan { eye: Position, eye_height: Height, line: Line }

// The spots that one building hides. The clearance is impossible if no eye up to 10 km sees them.
pub data Shadow { spots: Part, clearance: Clearance }

// Returns none if the building hides no spot.
pub fn shadow(fan: Fan, building: Building) -> Shadow? {
  spots = try hidden_spots(fan, building)
  Shadow { spots, clearance: clearance(fan, building) }
}

// Raising an eye never hides a spot, so the lowest height that's clear can be found by halving.
fn clearance(fan: Fan, building: Building) -> Clearance {
  if not is_clear_from(fan, building, highest_eye) { return :impossible }

  var blocked: Height = fan.eye_height, clear: Height = highest_eye
  while clear - blocked > 1 {
    middle = blocked + (clear - blocked) / 2
    if is_clear_from(fan, building, middle) { clear = middle } else { blocked = middle }
  }

  :at(clear)
}

fn is_clear_from(fan: Fan, building: Building, eye_height: Height) -> Bool {
  hidden_spots(Fan { ..fan, eye_height }, building) is none
}

fn hidden_spots(fan: Fan, building: Building) -> Part? {
  spots_behind(faces_of(fan, building), fan.line.length())
}

type Offset = Int where -200_000_000 <= it <= 200_000_000

// One of the planes that bound a building. These are the offsets from the eye, in the direction
// that the face looks, of the plane and of the line's two ends. So the eye is outside the face if
// `plane` is negative.
data Face { plane: Offset, start: Offset, end: Offset }

fn faces_of(fan: Fan, building: Building) -> [Face; 6] {
  Fan { eye, eye_height, line: Line { start, end } } = fan
  area = building.footprint
  [
    face(eye_height, building.height, start.height, end.height),
    face(eye.x, area.east, start.x, end.x),
    face(-eye.x, -area.west, -start.x, -end.x),
    face(eye.y, area.north, start.y, end.y),
    face(-eye.y, -area.south, -start.y, -end.y),
    // Nothing beyond a spot hides it, as if a face were there.
    Face { plane: 1, start: 1, end: 1 },
  ]
}

fn face(eye: Coordinate, plane: Coordinate, start: Coordinate, end: Coordinate) -> Face {
  Face { plane: plane - eye, start: start - eye, end: end - eye }
}

// A line of sight touches the building if it comes in by every face that the eye is outside of,
// no later than it goes out by any other.
fn spots_behind(faces: [Face], length: Distance) -> Part? {
  var spots = Part { first: 0, last: length }
  for entry in faces {
    if entry.plane >= 0 { continue }
    for exit in faces {
      if exit.plane < 0 { continue }
      at_start = entry.start * exit.plane - exit.start * entry.plane
      at_end = entry.end * exit.plane - exit.end * entry.plane
      spots = try cut(spots, length, at_start, at_end)
    }
  }

  spots
}

// Keeps the spots where a value that changes evenly along the line is 0 or less.
fn cut(spots: Part, length: Distance, at_start: Int, at_end: Int) -> Part? {
  if at_start <= 0 and at_end <= 0 { return spots }
  if at_start > 0 and at_end > 0 { return none }

  kept = if at_start <= 0 {
    Part { ..spots, last: min(spots.last, steps_to_zero(length, at_start, at_end)) }
  } else {
    Part { ..spots, first: max(spots.first, length - steps_to_zero(length, at_end, at_start)) }
  }

  if kept.first <= kept.last { kept } else { none }
}

// How many whole steps a value can take, of `length` from `low` to `high`, without passing 0.
fn steps_to_zero(length: Distance, low: Int, high: Int) -> Distance {
  require low <= 0 < high

  Int(i128(length) * -low / (high - low))
}
