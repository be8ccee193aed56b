// A slow, plain airport, written from NOTES.md, for main.tests to compare the server with. It
// rechecks everything after each edit. Of the real code, it uses only the tracing of one line past
// one box.
import ./geometry { Building, Position, Sightline }
import ./hidden { Blocker, HiddenPoint }
import ./items { Change, Delta, Name, Point, Refusal, Stretch, Tower }
import ./layout { Stamp }
import ./samples { block, Few, Level, point, set_building, set_point, set_tower, tower }

pub data PlainAirport {
  buildings: Map<Text, Building> = Map(),
  towers: Map<Text, Tower> = Map(),
  points: Map<Text, Point> = Map(),
  stretches: Map<Text, Stretch> = Map(),
  changed_by: Map<Text, Stamp> = Map(),  // The tests give no two items the same name.
  hidden: List<HiddenPoint> = [],
}

pub data Outcome {
  airport: PlainAirport,
  change: Change,
  would_hide: List<HiddenPoint>,
  would_release: List<Text>,
}

fn pick<T: Equal + Copy>(from: T, to: T, current: T) -> T {
  if to == from { return current }
  if current != from and current != to { fail Refusal.conflict }
  to
}

fn put<T: Equal + Copy + Owned>(
  edit rows: Map<Text, T>,
  edit changed_by: Map<Text, Stamp>,
  wanted: Delta<T>,
  stamp: Stamp,
  pick_fields: fn(T, T, T) -> T fails Refusal,
) -> Delta<T> {
  current: T? = copy rows.get(wanted.name)
  if wanted.to is none and current is none { fail Refusal.unknown_item }
  merged: T? = if (wanted.from, wanted.to, current) is (some(from), some(to), some(now)) {
    pick_fields(from, to, now)
  } else {
    pick(wanted.from, wanted.to, current)
  }

  if merged != current { changed_by[wanted.name] = stamp }
  if merged is some(item) { rows[wanted.name] = item } else { _ = rows.swap_remove(wanted.name) }
  Delta { name: wanted.name, from: current, to: merged }
}

pub fn PlainAirport.try_edit(self, wanted: Change, stamp: Stamp) -> Outcome {
  var next = copy self
  change: Change = match wanted {
    :building(delta) => :building(
      put(edit next.buildings, edit next.changed_by, delta, stamp, (a, b, c) => Building {
        footprint: pick(a.footprint, b.footprint, c.footprint),
        height: pick(a.height, b.height, c.height),
      })
    )
    :tower(delta) => :tower(
      put(edit next.towers, edit next.changed_by, delta, stamp, (a, b, c) => Tower {
        position: pick(a.position, b.position, c.position),
        eye_height: pick(a.eye_height, b.eye_height, c.eye_height),
      })
    )
    :point(delta) => :point(
      put(edit next.points, edit next.changed_by, delta, stamp, (a, b, c) => Point {
        surface: pick(a.surface, b.surface, c.surface),
        position: pick(a.position, b.position, c.position),
        height: pick(a.height, b.height, c.height),
        tower: pick(a.tower, b.tower, c.tower),
        required: pick(a.required, b.required, c.required),
      })
    )
    :stretch(delta) => :stretch(
      put(edit next.stretches, edit next.changed_by, delta, stamp, (a, b, c) => Stretch {
        surface: pick(a.surface, b.surface, c.surface),
        line: pick(a.line, b.line, c.line),
        tower: pick(a.tower, b.tower, c.tower),
        required: pick(a.required, b.required, c.required),
      })
    )
  }

  if next.points.any((_, each) => not next.towers.has(each.tower))
      or next.stretches.any((_, each) => not next.towers.has(each.tower)) {
    fail if wanted is :tower(_) { Refusal.tower_in_use } else { Refusal.unknown_tower }
  }

  next.hidden = next.points.keys().sorted().filter_map(name => next.recheck(name, stamp))
  would_hide = next.hidden.filter(now => @is_worse(now, next.points[now.point]))
  would_release = @required_points().filter(name => not next.required_points().has(name))
  Outcome { airport: next, change, would_hide, would_release }
}

fn PlainAirport.required_points(self) -> List<Text> {
  @points.keys().filter(name => @points[name].required)
}

// `@hidden` is still the list from before the edit `stamp`, so it has the causes to keep.
fn PlainAirport.recheck(self, name: Text, stamp: Stamp) -> HiddenPoint? {
  target = @points[name]
  Tower { position, eye_height } = @towers[target.tower]
  line = Sightline {
    eye: position,
    eye_height,
    target: target.position,
    target_height: target.height,
  }

  blocked_by = @buildings.keys().sorted().filter_map(building => some(Blocker {
    building,
    building_changed_by: @changed_by[building],
    caused_by: @blocker(name, building)?.caused_by else stamp,
    eye_height_needed: (try geometry.obstruction(line, @buildings[building])).height(),
  }))

  highest = try blocked_by.max_by(each => each.eye_height_needed else Int.max_value())
  HiddenPoint {
    point: name,
    surface: target.surface,
    position: target.position,
    required: target.required,
    point_changed_by: @changed_by[name],
    tower: target.tower,
    tower_changed_by: @changed_by[target.tower],
    eye_height,
    eye_height_needed: highest.eye_height_needed,
    blocked_by,
  }
}

fn PlainAirport.blocker(self, point_name: Str, building: Str) -> Blocker? {
  listed = try @hidden.first_where(each => each.point == point_name)
  try listed.blocked_by.first_where(each => each.building == building)
}

fn PlainAirport.is_worse(self, now: HiddenPoint, target: Point) -> Bool {
  was = @hidden.first_where(each => each.point == now.point) else return true
  (now.required and not was.required)
    or (target.position, target.height) != (was.position, @points[now.point].height)
    or now.blocked_by.any(each => {
      earlier = @blocker(now.point, each.building) else return true
      shortfall(each, now.eye_height) > shortfall(earlier, was.eye_height)
    })
}

fn shortfall(blocker: Blocker, eye_height: Int) -> Int {
  blocker.eye_height_needed.map(needed => needed - eye_height) else Int.max_value()
}

// A generated edit. It sets one field, so that it can often be merged with another.
pub type Tweak =
  | roof(Level)
  | walls(Level)
  | eye(Level)
  | mast(Few)
  | spot(Level)
  | ground(Few)
  | other_tower
  | other_requirement
  | remove_building
  | remove_tower
  | remove_point

// The tweak to the first or second item of its kind, by someone who last saw this airport.
pub fn PlainAirport.change_for(self, tweak: Tweak, is_first: Bool) -> Change {
  (b, t, p): (Name, Name, Name) = if is_first {
    ("hangar", "main", "threshold")
  } else {
    ("shed", "ramp", "exit")
  }

  (building, watcher, target) = (@buildings.get(b), @towers.get(t), @points.get(p))
  (box, eye, spot) = (building else block(500, 20), watcher else tower(50), target else point(1000))
  match tweak {
    :roof(level) => set_building(b, building, Building { ..box, height: 10 + level * 5 })
    :walls(level) => set_building(b, building, block(400 + level * 100, box.height))
    :eye(level) => set_tower(watcher, Tower { ..eye, eye_height: 20 + level * 10 }, t)
    :mast(north) =>
      set_tower(watcher, Tower { ..eye, position: Position { x: 0, y: north * 80 } }, t)
    :spot(level) =>
      set_point(p, target, Point { ..spot, position: point(500 + level * 100).position })
    :ground(level) => set_point(p, target, Point { ..spot, height: level * 5 })
    :other_tower => set_point(p, target, Point {
      ..spot,
      tower: if spot.tower == "main" { "ramp" } else { "main" },
    })
    :other_requirement => set_point(p, target, Point { ..spot, required: not spot.required })
    :remove_building => set_building(b, building, none)
    :remove_tower => set_tower(watcher, none, t)
    :remove_point => set_point(p, target, none)
  }
}
