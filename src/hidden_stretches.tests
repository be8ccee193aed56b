import ./full_size { centreline, core }
import ./samples { box, edited, set_building, set_stretch, set_tower, stretch, tower }

type Spot = Int where 0 <= it <= 20
type Extra = Int where 0 <= it <= 6

test "the parts are the unbroken runs of hidden spots" (runs: List<(Spot, Extra)>) {
  blockers = runs.map(((first, extra)) => StretchBlocker {
    building: "hangar",
    building_changed_by: samples.by("ada"),
    caused_by: samples.by("ada"),
    first,
    last: first + extra,
    eye_height_needed: none,
  })

  var expected = List<Part>(), first: Distance = 0
  for spot in 0..30 {
    if blockers.any(each => each.first <= spot <= each.last) { continue }
    if first < spot { expected.push(Part { first, last: spot - 1 }) }
    first = spot + 1
  }

  expect parts_hidden_by(blockers) == expected
}

test "no height clears a stretch that one of its blockers stands on" {
  var model = edited(Model(), "tom", set_tower(none, tower(45_000)))
  model = edited(model, "pat", set_stretch("runway", none, stretch(centreline())))
  model = edited(model, "ada", set_building("core", none, core()))
  model = edited(model, "abe", set_building("hut", none, box(0, 10, 800_000, 800_010, 10)))
  [listed] = list(model) else panic("one stretch should be hidden")
  expect listed.blocked_by.map(each => each.eye_height_needed) == [59_662, none]
  expect listed.eye_height_needed is none
}
