// Why cutting a line with a few planes finds just the spots that are hidden.
part of shadows

// The place `t` on the line of sight to the spot is on the building's side of the face.
spec fn is_inside(face: Face, length: Int, spot: Int, t: Fraction) -> Bool {
  reach(face, length, spot) * (t.bottom - t.top) <= face.plane * length * t.bottom
}

// The spot's offset from the eye, multiplied by the length.
spec fn reach(face: Face, length: Int, spot: Int) -> Int {
  along(face.start, face.end, length, spot)
}

spec fn is_inside_all(faces: [Face], length: Int, spot: Int, t: Fraction) -> Bool {
  every each in faces { is_inside(each, length, spot, t) }
}

// The line of sight comes in by `entry` no later than it goes out by `exit`.
spec fn is_in_order(entry: Face, exit: Face, length: Int, spot: Int) -> Bool {
  opaque
  entry.plane >= 0
    or exit.plane < 0
    or reach(entry, length, spot) * exit.plane <= reach(exit, length, spot) * entry.plane
}

spec fn are_in_order(entries: [Face], exits: [Face], length: Int, spot: Int) -> Bool {
  every entry in entries {
    every exit in exits { is_in_order(entry, exit, length, spot) }
  }
}

spec fn covers(spots: Part?, spot: Int) -> Bool { spots is some(part) and part.has(spot) }

proof fn faces_bound_the_building(fan: Fan, building: Building, spot: Int, t: Fraction) {
  claim touches(fan, building, spot, t)
    == is_inside_all(faces_of(fan, building), fan.line.length(), spot, t)
}

// Where the line of sight comes in by a face.
spec fn entrance(entry: Face, length: Distance, spot: Distance) -> Fraction {
  require spot <= length and reach(entry, length, spot) <= entry.plane * length < 0

  Fraction {
    top: entry.plane * length - reach(entry, length, spot),
    bottom: -reach(entry, length, spot),
  }
}

// Moving on from `t` to a later entrance doesn't take the line of sight outside any face.
proof fn entrance_stays_inside(
  entry: Face,
  other: Face,
  length: Distance,
  spot: Distance,
  t: Fraction,
) {
  require spot <= length and reach(entry, length, spot) <= entry.plane * length < 0
  require is_in_order(entry, other, length, spot) and not is_inside(entry, length, spot, t)
  claim if other.plane >= 0 or other == entry or is_inside(other, length, spot, t) {
    is_inside(other, length, spot, entrance(entry, length, spot))
  }
}

// The place by which the line of sight has come in by all of the first `count` faces.
spec fn last_entrance(faces: [Face], count: Int, length: Distance, spot: Distance) -> Fraction {
  require 0 <= count <= faces.size and spot <= length and length > 0
  require faces.has(beyond_spot) and are_in_order(faces, faces, length, spot)
  claim every i, each in faces {
    if i < count or each.plane >= 0 { is_inside(each, length, spot, result) }
  }

  if count == 0 { return Fraction { top: 1, bottom: 1 } }
  (t, entry) = (last_entrance(faces, count - 1, length, spot), faces[count - 1])
  if is_inside(entry, length, spot, t) { return t }

  prove entry.plane < 0 and is_in_order(entry, beyond_spot, length, spot)
  prove reach(entry, length, spot) <= entry.plane * length < 0
  prove every i, each in faces {
    if i < count or each.plane >= 0 { is_inside(each, length, spot, entrance(entry, length, spot)) }
  } by {
    entrance_stays_inside(entry, each, length, spot, t)
  }

  entrance(entry, length, spot)
}

proof fn hidden_is_in_order(fan: Fan, building: Building, spot: Int) {
  spec faces = faces_of(fan, building)
  spec length = fan.line.length()
  claim hides(fan, building, spot)
    == (0 <= spot <= length and are_in_order(faces, faces, length, spot))

  // A line of sight that touches the building is inside every face at that place.
  prove every t: Fraction {
    if touches(fan, building, spot, t) { are_in_order(faces, faces, length, spot) }
  } by {
    faces_bound_the_building(fan, building, spot, t)
    inside_all_is_in_order(faces, length, spot, t)
  }

  // One whose faces are in order touches the building as it comes in by the last of them.
  if 0 <= spot <= length and are_in_order(faces, faces, length, spot) {
    faces_bound_the_building(fan, building, spot, last_entrance(faces, 6, length, spot))
  }
}

proof fn inside_all_is_in_order(faces: [Face], length: Int, spot: Int, t: Fraction) {
  require length > 0 and is_inside_all(faces, length, spot, t)
  claim are_in_order(faces, faces, length, spot)
}

proof fn magnifying_keeps_sides(from: Int, to: Int, plane: Int, n: Int, t: Fraction) {
  require n > 0
  claim (scaled(from * n, to * n, t) <= plane * n * t.bottom)
    == (scaled(from, to, t) <= plane * t.bottom)
  claim (scaled(from * n, to * n, t) >= plane * n * t.bottom)
    == (scaled(from, to, t) >= plane * t.bottom)
}
