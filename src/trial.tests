import ./items { Point }
import ./samples {
  block, box, by, crossway, edited, point, raise_hangar, set_building, set_point, set_stretch,
  set_tower, small_airport, tower,
}

fn is_held(model: Model, change: Change) -> Bool { run(model, change, by("ada")).needs_approval() }

// The hangar hides the threshold, which needs an eye at 61.
fn with_approved_hangar() -> Model { edited(small_airport(), "ada", raise_hangar(30)) }

test "any kind of edit is held if it hides a required point" {
  model = small_airport()
  expect not is_held(model, raise_hangar(24))
  expect is_held(model, raise_hangar(25))
  expect not is_held(model, set_tower(tower(50), tower(41)))
  expect is_held(model, set_tower(tower(50), tower(40)))
  expect not is_held(model, set_point("threshold", point(1000), point(900)))
  expect is_held(model, set_point("threshold", point(1000), point(600)))
  expect is_held(model, set_point("exit", none, point(600)))
}

test "an optional point may be hidden, but can't then be made required" {
  optional = Point { ..point(600), required: false }
  expect not is_held(small_airport(), set_point("exit", none, optional))

  model = edited(small_airport(), "pat", set_point("exit", none, optional))
  expect is_held(model, set_point("exit", optional, point(600)))
}

test "an approval doesn't cover more than was approved" {
  model = with_approved_hangar()
  expect is_held(model, set_building("hangar", block(500, 30), block(500, 31)))
  expect is_held(model, set_building("hangar", block(500, 30), block(1010, 30)))
  expect is_held(model, set_building("annex", none, block(500, 26)))
  expect is_held(model, set_tower(tower(50), tower(49)))
  expect is_held(model, set_point("threshold", point(1000), point(1010)))
}

test "an approved obstruction doesn't hold up edits that ease it or leave it alone" {
  model = with_approved_hangar()
  expect not is_held(model, set_building("hangar", block(500, 30), block(500, 29)))
  expect not is_held(model, set_building("shed", none, block(200, 5)))
  expect not is_held(model, set_tower(tower(50), tower(51)))
  expect not is_held(model, set_point("threshold", point(1000), Point {
    ..point(1000),
    surface: "Runway 10",
  }))
}

// There's no point, and the hangar hides some of a required stretch.
fn with_hidden_stretch(hangar: geometry.Building) -> Model {
  var model = edited(Model(), "tom", set_tower(none, tower(50)))
  model = edited(model, "pat", set_stretch("edge", none, crossway(1000)))
  edited(model, "ada", set_building("hangar", none, hangar))
}

test "an approved shadow can't gain a spot at either end, even as it loses more at the other" {
  model = with_hidden_stretch(block(500, 30))
  for (south, north, is_further) in [
    (-51, 0, true),
    (0, 51, true),
    (-50, 0, false),
    (0, 50, false),
  ] {
    narrower = box(450, 500, south, north, 30)
    expect is_held(model, set_building("hangar", block(500, 30), narrower)) == is_further
  }
}

test "a building is held for spots that another already hides" {
  model = with_hidden_stretch(block(500, 30))
  expect is_held(model, set_building("annex", none, box(450, 500, -5, 5, 26)))
}

test "once no height clears a stretch, only another hidden spot is held" {
  on_top = block(1000, 30)
  expect is_held(
    with_hidden_stretch(block(500, 30)),
    set_building("hangar", block(500, 30), on_top),
  )

  model = with_hidden_stretch(on_top)
  expect not is_held(model, set_tower(tower(50), tower(49)))
  expect not is_held(model, set_building("hangar", on_top, block(1000, 31)))
  expect not is_held(model, set_building("hangar", on_top, box(450, 500, -5, 5, 90)))
  expect is_held(model, set_building("hangar", on_top, block(500, 30)))
}

test "a new line hides a stretch further, even if it has the same hidden spots and needs less" {
  (was, now) = (crossway(1000, required: false), crossway(1001, required: false))
  model = edited(with_approved_hangar(), "pat", set_stretch("edge", none, was))
  tried = run(model, set_stretch("edge", was, now), by("pat"))
  expect tried.worsened_stretches == [("edge", "hangar")] and not tried.needs_approval()
}
