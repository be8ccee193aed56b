import ./samples {
  block, by, edited, point, set_building, set_point, set_tower, small_airport, tower,
}

test "a hidden point names every blocker, the people involved and the height that clears them all" {
  var model = small_airport()
  model = edited(model, "abe", set_building("terminal", none, block(200, 36)))
  expect list(model).is_empty()

  model = edited(model, "tia", set_tower(tower(50), tower(40)))
  [hidden] = list(model) else panic("one point should be hidden")
  expect (hidden.point, hidden.surface) == ("threshold", "Runway 09")
  expect hidden.eye_height == 40 and hidden.eye_height_needed == 46
  expect hidden.point_changed_by == by("pat") and hidden.tower_changed_by == by("tia")
  expect hidden.blocked_by == [
    PointBlocker {
      building: "hangar",
      building_changed_by: by("ada"),
      caused_by: by("tia"),
      eye_height_needed: 41,
    },
    PointBlocker {
      building: "terminal",
      building_changed_by: by("abe"),
      caused_by: by("tia"),
      eye_height_needed: 46,
    },
  ]

  expect list(edited(model, "tia", set_tower(tower(40), tower(45)))).size == 1
  expect list(edited(model, "tia", set_tower(tower(40), tower(46)))).is_empty()
}

test "no height clears a point that one of its blockers stands on" {
  var model = edited(small_airport(), "abe", set_building("terminal", none, block(200, 48)))
  model = edited(model, "pat", set_point("indoors", none, point(480)))
  expect list(model).map(hidden => hidden.point) == ["indoors", "threshold"]
  expect list(model)[0].blocked_by.size == 2 and list(model)[0].eye_height_needed is none
  expect list(model)[1].eye_height_needed == 61
}
