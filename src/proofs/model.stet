// Terms for the proof that retracing agrees with a complete recheck.
part of model

// Each pair of these points and buildings whose answer has changed is stored with its new one, and
// keeps its cause if it had one. All other pairs are as they were.
spec fn points_retraced(
  was: Obstructions,
  now: Obstructions,
  before: Layout,
  after: Layout,
  points: [Text],
  buildings: [Text],
  stamp: Stamp,
) -> Bool {
  every point: Text, building: Text {
    answer = rechecked_point(after, point, building)
    is_updated = points.has(point)
      and buildings.has(building)
      and answer != rechecked_point(before, point, building)
    (row, old_row) = (now.row((point, building)), was.row((point, building)))
    if is_updated {
      row?.clearance == answer and (row is none or row?.cause == (old_row?.cause else stamp))
    } else {
      row == old_row
    }
  }
}

// The same for stretches.
spec fn stretches_retraced(
  was: StretchObstructions,
  now: StretchObstructions,
  before: Layout,
  after: Layout,
  stretches: [Text],
  buildings: [Text],
  stamp: Stamp,
) -> Bool {
  every stretch: Text, building: Text {
    answer = rechecked_stretch(after, stretch, building)
    is_updated = stretches.has(stretch)
      and buildings.has(building)
      and answer != rechecked_stretch(before, stretch, building)
    (row, old_row) = (now.row((stretch, building)), was.row((stretch, building)))
    if is_updated {
      row?.shadow == answer and (row is none or row?.cause == (old_row?.cause else stamp))
    } else {
      row == old_row
    }
  }
}

spec fn names(boxes: [Versions]) -> [Text] { boxes.map(box => box.name) }
