import ./hidden_points
import ./hidden_stretches
import ./plain { PlainAirport, Tweak }
import ./samples {
  block, by, crossway, edited, point, set_building, set_point, set_stretch, set_tower, tower,
}

fn Model.clearances(self) -> List<(Text, Text, Clearance)> {
  @obstructions.all().to_list().map(((key, row)) => (key.0, key.1, row.clearance))
}

test "buildings behind the first are found, each with the edit that put it in the way" {
  var model = Model()
  model = edited(model, "tom", set_tower(none, tower(50)))
  model = edited(model, "pat", set_point("p", none, point(1000)))
  model = edited(model, "ada", set_building("hangar", none, block(500, 20)))
  model = edited(model, "abe", set_building("terminal", none, block(200, 48)))
  expect model.clearances() == [("p", "terminal", :at(61))]

  model = edited(model, "tom", set_tower(tower(50), tower(40)))
  model = edited(model, "ada", set_building("terminal", block(200, 48), block(200, 40)))
  expect model.clearances() == [("p", "hangar", :at(41)), ("p", "terminal", :at(51))]
  expect model.obstructions.all().values().map(row => row.cause.author) == ["tom", "abe"]

  model = edited(model, "ada", set_building("terminal", block(200, 40), none))
  expect model.clearances() == [("p", "hangar", :at(41))]
}

// Makes a change in both, and expects the same refusal or the same obstructions.
fn edit_both(edit model: Model, edit airport: PlainAirport, author: Str, change: Change) {
  expected = airport.try_edit(change, by(author)) catch refusal {
    expect edited(model, author, change) fails given and given == refusal
    return
  }

  model = edited(model, author, change)
  airport = expected.airport
  expect hidden_points.list(model) == airport.hidden
  expect hidden_stretches.list(model) == airport.hidden_stretches
}

test "after any edits, the obstructions are those of a complete recheck" (
  tweaks: List<(Tweak, Bool)>,
) {
  var model = Model(), airport = PlainAirport {}

  // These go beyond the heights and places that a tweak sets, and add a third item of their kinds.
  for change in [
    set_tower(none, tower(each(0, 50, 120))),
    set_building("hangar", none, block(100, 0)),
    set_building("terminal", none, block(250, 60)),
    set_point("far-end", none, point(1300)),
  ] {
    edit_both(edit model, edit airport, "lea", change)
  }

  for i, (tweak, is_first) in tweaks {
    change = airport.change_for(tweak, is_first)
    edit_both(edit model, edit airport, "designer {i}", change)
  }
}

test "an edit is refused if it would leave more than 25,000 obstructions" {
  var model = Model()
  model = edited(model, "tom", set_tower(none, tower(50)))
  for i in 0..250 {
    model = edited(model, "pat", set_point("p{i}", none, point(1000)))
  }

  for i in 0..100 {
    model = edited(model, "ada", set_building("b{i}", none, block(500, 30)))
  }

  expect model.obstructions.size() == 25_000
  expect edited(
    model,
    "ada",
    set_building("more", none, block(500, 30)),
  ) fails :too_many_obstructions

  model = edited(model, "tom", set_tower(tower(50), tower(61)))
  expect model.obstructions.size() == 0
}

test "a tower's move may swap 25,000 obstructions for as many others" {
  var model = Model()
  model = edited(model, "tom", set_tower(none, tower(50)))

  // Points are retraced by name, so all the new obstructions are found before any old one clears.
  for i in 0..250 {
    model = edited(model, "pat", set_point("a{i}", none, point(0)))
    model = edited(model, "pat", set_point("z{i}", none, point(1000)))
  }

  for i in 0..100 {
    model = edited(model, "ada", set_building("b{i}", none, block(500, 30)))
  }

  expect model.clearances().count(each => each.0.starts_with("z")) == 25_000

  moved = items.Tower { ..tower(50), position: point(1000).position }
  model = edited(model, "tom", set_tower(tower(50), moved))
  expect model.clearances().count(each => each.0.starts_with("a")) == 25_000
  expect model.obstructions.size() == 25_000
}

test "a building's cause stays the same for as long as it hides any of a stretch" {
  var model = Model()
  key: (Text, Text) = ("s", "hangar")
  model = edited(model, "tom", set_tower(none, tower(50)))
  model = edited(model, "pat", set_stretch("s", none, crossway(1000)))
  model = edited(model, "ada", set_building("hangar", none, block(500, 30)))
  model = edited(model, "tom", set_tower(tower(50), tower(60)))
  expect model.stretch_obstructions.get(key)?.shadow
    == Shadow { spots: shadows.Part { first: 100, last: 300 }, clearance: :at(61) }

  model = edited(model, "pat", set_stretch("s", crossway(1000), crossway(900)))
  expect model.stretch_obstructions.get(key)?.cause == by("ada")

  model = edited(model, "tom", set_tower(tower(60), tower(90)))
  expect model.stretch_obstructions.size() == 0

  model = edited(model, "tia", set_tower(tower(90), tower(60)))
  expect model.stretch_obstructions.get(key)?.cause == by("tia")

  model = edited(model, "pat", set_stretch("s", crossway(900), none))
  expect model.stretch_obstructions.size() == 0
}

test "points and stretches share the 25,000 obstructions" {
  var model = Model()
  model = edited(model, "tom", set_tower(none, tower(50)))
  for i in 0..125 {
    model = edited(model, "pat", set_point("p{i}", none, point(1000)))
    model = edited(model, "pat", set_stretch("p{i}", none, crossway(1000)))
  }

  for i in 0..100 {
    model = edited(model, "ada", set_building("b{i}", none, block(500, 30)))
  }

  expect model.obstructions.size() == 12_500 and model.stretch_obstructions.size() == 12_500

  // Only the shed is in the way of these.
  model = edited(model, "ada", set_building("shed", none, block(-500, 30)))
  for change in [
    set_point("more", none, point(-1000)),
    set_stretch("more", none, crossway(-1000)),
  ] {
    expect edited(model, "pat", change) fails :too_many_obstructions
  }
}
