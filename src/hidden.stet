// What's the same in describing a hidden point and a hidden stretch.

pub trait Blocker {
  // The lowest eye height that sees past this building, if any does.
  need(self) -> Int?
}

// Raising an eye never hides anything, so the highest of the blockers' needs is enough.
pub fn height_to_clear<T: Blocker>(blockers: [T]) -> Int? {
  claim result is none or blockers.any(each => each.need() == result)
  claim blockers.is_empty() or every eye: Int {
    (result is some(height) and height <= eye)
      == blockers.all(each => each.need() is some(needed) and needed <= eye)
  }

  if blockers.any(each => each.need() is none) { return none }
  blockers.filter_map(each => each.need()).max()
}

// The names of the points, or of the stretches, that these obstructions hide.
pub fn targets_of(obstructions: [(Text, Text)]) -> List<Text> {
  claim every key in obstructions { result.has(key.0) }
  claim every target in result { obstructions.any(key => key.0 == target) }

  Set.of(obstructions.map(((target, _)) => target)).keys()
}
