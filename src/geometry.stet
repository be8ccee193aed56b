// Whether a box blocks a line of sight, and how high the eye has to be to see over it.
//
// Lengths are whole millimetres, and places along a line are exact fractions, so nothing is
// rounded. A line that only touches a box is blocked. Otherwise it could slip between two boxes
// that share a wall.
import json { Json }

part proofs/geometry

// On the site's grid, where x runs east and y north, within 100 km of its origin.
pub type Coordinate = Int where -100_000_000 <= it <= 100_000_000

// Above the site's datum, from -1 km to 10 km.
pub type Height = Int where -1_000_000 <= it <= 10_000_000

pub data Position is Json, Ordered { x: Coordinate, y: Coordinate }

pub data Footprint { west: Coordinate, east: Coordinate, south: Coordinate, north: Coordinate }
  where west < east and south < north, "needs west < east and south < north"

pub Footprint is Json, Ordered

// A box, which is solid from its roof down.
pub data Building is Json, Ordered { footprint: Footprint, height: Height }

pub data Sightline { eye: Position, eye_height: Height, target: Position, target_height: Height }

// The lowest eye height that sees the target. There's none if the target is in the building.
pub type Clearance = at(Int) | impossible

pub fn Clearance.height(self) -> Int? {
  if self is :at(height) { height } else { none }
}

// A place on a sightline, from 0 at the target to 1 at the eye.
pub data Fraction { top: Int, bottom: Int } where 0 <= top <= bottom and bottom > 0

// What it means to be blocked: the line's place `t` is in the building, or on its surface.
pub spec fn touches(line: Sightline, building: Building, t: Fraction) -> Bool {
  is_over(line.target, line.eye, building.footprint, t)
    and scaled(line.target_height, line.eye_height, t) <= building.height * t.bottom
}

pub spec fn is_over(from: Position, to: Position, area: Footprint, t: Fraction) -> Bool {
  is_between(from.x, to.x, area.west, area.east, t)
    and is_between(from.y, to.y, area.south, area.north, t)
}

pub spec fn is_between(from: Int, to: Int, low: Int, high: Int, t: Fraction) -> Bool {
  low * t.bottom <= scaled(from, to, t) <= high * t.bottom
}

// The value that's `t` of the way from `from` to `to`, multiplied by `t.bottom`.
pub spec fn scaled(from: Int, to: Int, t: Fraction) -> Int { from * t.bottom + (to - from) * t.top }

// Returns what it would take to see over the building, or none if it isn't in the way.
pub fn obstruction(line: Sightline, building: Building) -> Clearance? {
  claim never panics
  claim if result is none {
    every t: Fraction { not touches(line, building, t) }
  }

  claim if result is not none {
    any t: Fraction { touches(line, building, t) }
  }

  span = try crossing(line.target, line.eye, building.footprint)
  rise = building.height - line.target_height

  // A roof that's above the target hides it with its near edge, and one below it with its far edge.
  edge = if rise >= 0 { span.near } else { span.far }
  prove span.has(edge)
  prove every t: Fraction {
    if touches(line, building, t) { touches(line, building, edge) }
  } by {
    edge_is_blocked_too(line.eye_height - line.target_height, rise, t, edge)
  }

  if edge.top == 0 {
    return if rise >= 0 { :impossible } else { none }
  }

  grazing_height = line.target_height + (rise * edge.bottom).floor_div(edge.top)
  if line.eye_height <= grazing_height { :at(grazing_height + 1) } else { none }
}

// An eye sees over a building from the height that `obstruction` gives, and from no lower one.
pub proof fn clearance_is_exact(line: Sightline, building: Building, eye_height: Height) {
  claim if obstruction(line, building) is some(clearance) {
    (obstruction(Sightline { ..line, eye_height }, building) is none)
      == (clearance is :at(needed) and needed <= eye_height)
  }
}

// So the height that clears a point's blockers also clears every other building.
pub proof fn higher_eye_stays_clear(line: Sightline, building: Building, eye_height: Height) {
  require eye_height >= line.eye_height
  claim if obstruction(line, building) is none {
    obstruction(Sightline { ..line, eye_height }, building) is none
  }
}

// A part of a line, including both its ends. `near` is the end that's nearer the target.
data Span { near: Fraction, far: Fraction }

fn Fraction.is_before(self, other: Fraction) -> Bool { @top * other.bottom < other.top * @bottom }

// The part of a line that's over a footprint, as seen from above.
fn crossing(from: Position, to: Position, area: Footprint) -> Span? {
  claim if result is some(span) { is_in_order(span.near, span.far) }
  claim every t: Fraction {
    is_over(from, to, area, t) == (result is some(span) and span.has(t))
  }

  x = try axis_crossing(from.x, to.x, area.west, area.east)
  y = try axis_crossing(from.y, to.y, area.south, area.north)
  near = if x.near.is_before(y.near) { y.near } else { x.near }
  far = if x.far.is_before(y.far) { x.far } else { y.far }
  if far.is_before(near) { none } else { Span { near, far } }
}

// The part of a line that's between two walls, along one axis.
fn axis_crossing(from: Coordinate, to: Coordinate, low: Coordinate, high: Coordinate) -> Span? {
  require low < high
  claim every t: Fraction {
    is_between(from, to, low, high, t) == (result is some(span) and span.has(t))
  }

  if max(from, to) < low or high < min(from, to) { return none }
  if from == to {
    return Span { near: Fraction { top: 0, bottom: 1 }, far: Fraction { top: 1, bottom: 1 } }
  }

  length = (to - from).abs()
  (enter, leave) = if from < to { (low - from, high - from) } else { (from - high, from - low) }
  Span {
    near: Fraction { top: max(enter, 0), bottom: length },
    far: Fraction { top: min(leave, length), bottom: length },
  }
}
