// Terms for the proof that retracing agrees with a complete recheck.
part of model

// Each pair of these points and buildings whose answer has changed is stored with its new one, and
// all other pairs are as they were.
spec fn is_retraced(
  was: Obstructions,
  now: Obstructions,
  before: Layout,
  after: Layout,
  points: [Text],
  buildings: [Text],
) -> Bool {
  every point: Text, building: Text {
    answer = rechecked(after, point, building)
    is_updated =
      points.has(point) and buildings.has(building) and answer != rechecked(before, point, building)
    stored(now, point, building) == if is_updated { answer } else { stored(was, point, building) }
  }
}

spec fn names(boxes: [Versions]) -> [Text] { boxes.map(box => box.name) }
