import ./full_size { runway }
import ./items { Kind, Name }
import ./plain { PlainAirport }
import ./samples {
  block, by, crossway, point, set_building, set_point, set_stretch, set_tower, tower,
}

test "a point's tower has to exist for as long as the point does" {
  var layout = Layout()
  expect layout.apply(set_point("p", none, point(1000)), by("pat")) fails Refusal.unknown_tower

  _ = layout.apply(set_tower(none, tower(50)), by("tom"))
  _ = layout.apply(set_point("p", none, point(1000)), by("pat"))
  expect layout.apply(set_tower(tower(50), none), by("tom")) fails Refusal.tower_in_use

  _ = layout.apply(set_point("p", point(1000), none), by("pat"))
  _ = layout.apply(set_tower(tower(50), none), by("tom"))
  expect layout.towers.size() == 0
}

test "repeating a colleague's change leaves their name on the item" {
  var layout = Layout()
  for author in ["tom", "tia"] { _ = layout.apply(set_tower(none, tower(50)), by(author)) }
  expect layout.towers.get("main")?.last_change == by("tom")
}

test "a full table takes no new item, but its items can still be changed" {
  var layout = Layout()
  for i in 0..100 {
    _ = layout.apply(set_tower(none, tower(50), "t{i}"), by("tom"))
  }

  expect layout.apply(set_tower(none, tower(50)), by("tom")) fails Refusal.too_many_items

  _ = layout.apply(set_tower(tower(50), tower(60), "t0"), by("tom"))
  expect layout.towers.get("t0")?.item == tower(60)
}

test "there's room for 500 stretches" {
  var layout = Layout()
  _ = layout.apply(set_tower(none, tower(50)), by("tom"))
  for i in 0..500 {
    _ = layout.apply(set_stretch("s{i}", none, runway()), by("pat"))
  }

  expect layout.apply(set_stretch("more", none, runway()), by("pat")) fails Refusal.too_many_items
}

// One of four ways that an item can stand. Each Bool sets a field, so that edits can be merged.
type Version = (Bool, Bool)

fn change_of(kind: Kind, name: Name, from: Version?, to: Version?) -> Change {
  match kind {
    :building => set_building(name, from.map(building_in), to.map(building_in))
    :tower => set_tower(from.map(tower_in), to.map(tower_in), name)
    :point => set_point(name, from.map(point_in), to.map(point_in))
    :stretch => set_stretch(name, from.map(stretch_in), to.map(stretch_in))
  }
}

fn building_in(version: Version) -> Building {
  block(if version.0 { -400 } else { -500 }, if version.1 { 20 } else { 30 })
}

fn tower_in(version: Version) -> Tower {
  Tower {
    position: point(if version.0 { 0 } else { 5 }).position,
    eye_height: if version.1 { 50 } else { 60 },
  }
}

fn point_in(version: Version) -> Point {
  Point { ..point(if version.0 { 900 } else { 1000 }), required: version.1 }
}

fn stretch_in(version: Version) -> Stretch {
  crossway(if version.0 { 900 } else { 1000 }, required: version.1)
}

data Twins { layout: Layout = Layout(), plain: PlainAirport = PlainAirport {} }

fn Twins.send(edit self, change: Change) {
  expected = @plain.try_edit(change, by("ada")) catch refusal {
    _ = @layout.apply(change, by("ada")) catch given {
      expect given == refusal
      return
    }

    panic("it should have been refused")
  }

  expect @layout.apply(change, by("ada")) == expected.change
  @plain = expected.airport
}

// Every edit that anyone could send of this name is merged or refused as in the plain airport.
fn Twins.expect_same_merges(self, kind: Kind, name: Name) {
  versions: List<Version?> = [none, (false, false), (false, true), (true, false), (true, true)]
  for from in versions {
    for to in versions {
      var tried = copy self
      if from != to { tried.send(change_of(kind, name, from, to)) }
    }
  }
}

type Versions = List<Version?> where it.size <= 10

test "whatever a name has been through, an edit is merged only into the item that it's of" (
  life: Versions,
) {
  kind = each(Kind.all)
  var twins = Twins {}, current: Version? = none
  twins.send(set_tower(none, tower(50)))

  // These are never removed. Three of them are namesakes of another kind.
  bystanders = Kind.all.map(other => (other, if other == kind { "xx" } else { "x" }))
  for (other, name) in bystanders { twins.send(change_of(other, name, none, (true, true))) }

  for next in life {
    if next != current { twins.send(change_of(kind, "x", current, next)) }
    current = next
    twins.expect_same_merges(kind, "x")
  }

  for (other, name) in bystanders { twins.expect_same_merges(other, name) }
}
