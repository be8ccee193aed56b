import ./samples { by, centreline, point, set_point, set_stretch, set_tower, stretch, tower }

test "a point's tower has to exist for as long as the point does" {
  var layout = Layout()
  expect layout.apply(set_point("p", none, point(1000)), by("pat")) fails Refusal.unknown_tower

  _ = layout.apply(set_tower(none, tower(50)), by("tom"))
  _ = layout.apply(set_point("p", none, point(1000)), by("pat"))
  expect layout.apply(set_tower(tower(50), none), by("tom")) fails Refusal.tower_in_use

  _ = layout.apply(set_point("p", point(1000), none), by("pat"))
  _ = layout.apply(set_tower(tower(50), none), by("tom"))
  expect layout.towers.size() == 0
}

test "repeating a colleague's change leaves their name on the item" {
  var layout = Layout()
  for author in ["tom", "tia"] { _ = layout.apply(set_tower(none, tower(50)), by(author)) }
  expect layout.towers.get("main")?.last_change == by("tom")
}

test "a full table takes no new item, but its items can still be changed" {
  var layout = Layout()
  for i in 0..100 {
    _ = layout.apply(set_tower(none, tower(50), "t{i}"), by("tom"))
  }

  expect layout.apply(set_tower(none, tower(50)), by("tom")) fails Refusal.too_many_items

  _ = layout.apply(set_tower(tower(50), tower(60), "t0"), by("tom"))
  expect layout.towers.get("t0")?.item == tower(60)
}

test "there's room for 500 stretches" {
  var layout = Layout()
  runway = stretch(centreline())
  _ = layout.apply(set_tower(none, tower(50)), by("tom"))
  for i in 0..500 {
    _ = layout.apply(set_stretch("s{i}", none, runway), by("pat"))
  }

  expect layout.apply(set_stretch("more", none, runway), by("pat")) fails Refusal.too_many_items
}
