import ./items { Point }
import ./samples {
  block, by, edited, point, set_building, set_point, set_tower, small_airport, tower,
}

fn is_held(model: Model, change: Change) -> Bool { run(model, change, by("ada")).needs_approval() }

// The hangar hides the threshold, which needs an eye at 61.
fn with_approved_hangar() -> Model {
  edited(small_airport(), "ada", set_building("hangar", block(500, 20), block(500, 30)))
}

test "any kind of edit is held if it hides a required point" {
  model = small_airport()
  expect not is_held(model, set_building("hangar", block(500, 20), block(500, 24)))
  expect is_held(model, set_building("hangar", block(500, 20), block(500, 25)))
  expect not is_held(model, set_tower(tower(50), tower(41)))
  expect is_held(model, set_tower(tower(50), tower(40)))
  expect not is_held(model, set_point("threshold", point(1000), point(900)))
  expect is_held(model, set_point("threshold", point(1000), point(600)))
  expect is_held(model, set_point("exit", none, point(600)))
}

test "an optional point may be hidden, but can't then be made required" {
  optional = Point { ..point(600), required: false }
  expect not is_held(small_airport(), set_point("exit", none, optional))

  model = edited(small_airport(), "pat", set_point("exit", none, optional))
  expect is_held(model, set_point("exit", optional, point(600)))
}

test "an approval doesn't cover more than was approved" {
  model = with_approved_hangar()
  expect is_held(model, set_building("hangar", block(500, 30), block(500, 31)))
  expect is_held(model, set_building("hangar", block(500, 30), block(1010, 30)))
  expect is_held(model, set_building("annex", none, block(500, 26)))
  expect is_held(model, set_tower(tower(50), tower(49)))
  expect is_held(model, set_point("threshold", point(1000), point(1010)))
}

test "an approved obstruction doesn't hold up edits that ease it or leave it alone" {
  model = with_approved_hangar()
  expect not is_held(model, set_building("hangar", block(500, 30), block(500, 29)))
  expect not is_held(model, set_building("shed", none, block(200, 5)))
  expect not is_held(model, set_tower(tower(50), tower(51)))
  expect not is_held(model, set_point("threshold", point(1000), Point {
    ..point(1000),
    surface: "Runway 10",
  }))
}
