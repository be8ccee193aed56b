// What it means for a spot to be hidden. Only claims use these.
part of shadows

// Some place on the line of sight to the spot is in the building, or on its surface.
pub spec fn hides(fan: Fan, building: Building, spot: Int) -> Bool {
  opaque
  0 <= spot <= fan.line.length() and any t: Fraction { touches(fan, building, spot, t) }
}

// This is `geometry.touches`, with everything multiplied by the length, so that no spot is rounded.
pub spec fn touches(fan: Fan, building: Building, spot: Int, t: Fraction) -> Bool {
  (n, area, Line { start, end }) = (fan.line.length(), building.footprint, fan.line)
  is_between(along(start.x, end.x, n, spot), fan.eye.x * n, area.west * n, area.east * n, t)
    and is_between(along(start.y, end.y, n, spot), fan.eye.y * n, area.south * n, area.north * n, t)
    and scaled(along(start.height, end.height, n, spot), fan.eye_height * n, t)
      <= building.height * n * t.bottom
}

// The value that's `spot / length` of the way from `start` to `end`, multiplied by `length`.
pub spec fn along(start: Int, end: Int, length: Int, spot: Int) -> Int {
  start * length + (end - start) * spot
}

pub spec fn Part.has(self, spot: Int) -> Bool { @first <= spot <= @last }

// With the eye at this height, the building hides no spot.
pub spec fn sees_past(fan: Fan, building: Building, eye_height: Height) -> Bool {
  every spot: Int { not hides(Fan { ..fan, eye_height }, building, spot) }
}
