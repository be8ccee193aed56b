// A slow, plain airport, written from README.md and NOTES.md, for tests to compare the real one
// with. It rechecks everything after each edit. Of the real code, it uses only the tracing of one
// line past one box.
import json
import ./geometry { Building, Position, Sightline }
import ./hidden_points { PointBlocker, HiddenPoint }
import ./hidden_stretches { HiddenStretch, StretchBlocker }
import ./items { Change, Delta, Name, Point, Refusal, Stretch, Tower }
import ./layout { Stamp }
import ./samples {
  block, Few, Level, point, set_building, set_point, set_stretch, set_tower, stretch, tower,
}
import ./shadows { Distance, Fan, Line, Part }

pub data PlainAirport {
  buildings: Map<Text, Building> = Map(),
  towers: Map<Text, Tower> = Map(),
  points: Map<Text, Point> = Map(),
  stretches: Map<Text, Stretch> = Map(),
  changed_by: Map<Text, Stamp> = Map(),  // The tests give no two items the same name.
  history: List<Change> = [],            // every change that has gone in, as it was made
  hidden: List<HiddenPoint> = [],
  hidden_stretches: List<HiddenStretch> = [],
}

pub data Outcome {
  airport: PlainAirport,
  change: Change,
  would_hide: List<HiddenPoint>,
  would_release: List<Text>,
  would_hide_stretches: List<HiddenStretch>,
  would_release_stretches: List<Text>,
  harms: List<Harm>,
}

// One building that an edit hides one point or stretch further behind, as its review shows that.
pub data Harm { target: Text, tower: Text, building: Text, figures: Text }

pub fn Outcome.rests_on(self, name: Text) -> Bool {
  @change.item().1 == name or @harms.any(each => [each.target, each.tower, each.building].has(name))
}

fn pick<T: Equal + Copy>(from: T, to: T, current: T) -> T {
  if to == from { return current }
  if current != from and current != to { fail Refusal.conflict }
  to
}

fn put<T: Equal + Copy + Owned>(
  edit rows: Map<Text, T>,
  edit changed_by: Map<Text, Stamp>,
  wanted: Delta<T>,
  stamp: Stamp,
  pick_fields: fn(T, T, T) -> T fails Refusal,
) -> Delta<T> {
  current: T? = copy rows.get(wanted.name)
  if wanted.to is none and current is none { fail Refusal.unknown_item }
  merged: T? = if (wanted.from, wanted.to, current) is (some(from), some(to), some(now)) {
    pick_fields(from, to, now)
  } else {
    pick(wanted.from, wanted.to, current)
  }

  if merged != current { changed_by[wanted.name] = stamp }
  if merged is some(item) { rows[wanted.name] = item } else { _ = rows.swap_remove(wanted.name) }
  Delta { name: wanted.name, from: current, to: merged }
}

// A change's `from` and `to`, in a form that's the same for every kind of item.
fn ends_of(change: Change) -> (Text?, Text?) {
  match change {
    :building(delta) =>
      (delta.from.map(each => json.encode(each)), delta.to.map(each => json.encode(each)))
    :tower(delta) =>
      (delta.from.map(each => json.encode(each)), delta.to.map(each => json.encode(each)))
    :point(delta) =>
      (delta.from.map(each => json.encode(each)), delta.to.map(each => json.encode(each)))
    :stretch(delta) =>
      (delta.from.map(each => json.encode(each)), delta.to.map(each => json.encode(each)))
  }
}

// The name has been removed and used again, and its present item has never been as `from` has it.
fn PlainAirport.is_of_another_item(self, wanted: Change) -> Bool {
  from = ends_of(wanted).0 else return false
  versions = @history.filter(each => each.item() == wanted.item()).map(each => ends_of(each).1)
  removal = versions.find_last_where(each => each is none) else return false
  since = versions[removal + 1..]
  not since.is_empty() and not since.has(from)
}

pub fn PlainAirport.try_edit(self, wanted: Change, stamp: Stamp) -> Outcome {
  if @is_of_another_item(wanted) { fail Refusal.conflict }

  var next = copy self
  change: Change = match wanted {
    :building(delta) => :building(
      put(edit next.buildings, edit next.changed_by, delta, stamp, (a, b, c) => Building {
        footprint: pick(a.footprint, b.footprint, c.footprint),
        height: pick(a.height, b.height, c.height),
      })
    )
    :tower(delta) => :tower(
      put(edit next.towers, edit next.changed_by, delta, stamp, (a, b, c) => Tower {
        position: pick(a.position, b.position, c.position),
        eye_height: pick(a.eye_height, b.eye_height, c.eye_height),
      })
    )
    :point(delta) => :point(
      put(edit next.points, edit next.changed_by, delta, stamp, (a, b, c) => Point {
        surface: pick(a.surface, b.surface, c.surface),
        position: pick(a.position, b.position, c.position),
        height: pick(a.height, b.height, c.height),
        tower: pick(a.tower, b.tower, c.tower),
        required: pick(a.required, b.required, c.required),
      })
    )
    :stretch(delta) => :stretch(
      put(edit next.stretches, edit next.changed_by, delta, stamp, (a, b, c) => Stretch {
        surface: pick(a.surface, b.surface, c.surface),
        line: pick(a.line, b.line, c.line),
        tower: pick(a.tower, b.tower, c.tower),
        required: pick(a.required, b.required, c.required),
      })
    )
  }

  if next.points.any((_, each) => not next.towers.has(each.tower))
      or next.stretches.any((_, each) => not next.towers.has(each.tower)) {
    fail if wanted is :tower(_) { Refusal.tower_in_use } else { Refusal.unknown_tower }
  }

  next.history.push(change)
  next.hidden = next.points.keys().sorted().filter_map(name => next.recheck_point(name, stamp))
  would_release =
    @required_points().filter(each => not next.required_points().has(each)).map(((name, _)) => name)

  next.hidden_stretches =
    next.stretches.keys().sorted().filter_map(name => next.recheck_stretch(name, stamp))
  harms = next.hidden.flat_map(now => @harms_to_point(now, next.points[now.point]))
    + next.hidden_stretches.flat_map(now => @harms_to_stretch(now))
  harmed = harms.map(each => each.target)
  Outcome {
    airport: next,
    change,
    would_hide: next.hidden.filter(now => harmed.has(now.point)),
    would_release,
    would_hide_stretches: next.hidden_stretches.filter(now => harmed.has(now.stretch)),
    would_release_stretches: @required_stretches()
      .filter(each => not next.required_stretches().has(each))
      .map(((name, _, _)) => name),
    harms,
  }
}

// Each with the tower that has to see it.
fn PlainAirport.required_points(self) -> List<(Text, Name)> {
  @points.keys().filter(name => @points[name].required).map(name => (name, @points[name].tower))
}

// `@hidden` is still the list from before the edit `stamp`, so it has the causes to keep.
fn PlainAirport.recheck_point(self, name: Text, stamp: Stamp) -> HiddenPoint? {
  target = @points[name]
  Tower { position, eye_height } = @towers[target.tower]
  line = Sightline {
    eye: position,
    eye_height,
    target: target.position,
    target_height: target.height,
  }

  blocked_by = @buildings.keys().sorted().filter_map(building => some(PointBlocker {
    building,
    building_changed_by: @changed_by[building],
    caused_by: @point_blocker(name, building)?.caused_by else stamp,
    eye_height_needed: (try geometry.obstruction(line, @buildings[building])).height(),
  }))

  highest = try blocked_by.max_by(each => each.eye_height_needed else Int.max_value())
  HiddenPoint {
    point: name,
    surface: target.surface,
    position: target.position,
    required: target.required,
    point_changed_by: @changed_by[name],
    tower: target.tower,
    tower_changed_by: @changed_by[target.tower],
    eye_height,
    eye_height_needed: highest.eye_height_needed,
    blocked_by,
  }
}

fn PlainAirport.point_blocker(self, point_name: Str, building: Str) -> PointBlocker? {
  listed = try @hidden.first_where(each => each.point == point_name)
  try listed.blocked_by.first_where(each => each.building == building)
}

fn PlainAirport.harms_to_point(self, now: HiddenPoint, target: Point) -> List<Harm> {
  view = json.encode((now.surface, now.position, now.required, now.eye_height))
  now.blocked_by.filter(each => @is_point_worse(now, target, each)).map(each => Harm {
    target: now.point,
    tower: now.tower,
    building: each.building,
    figures: view + json.encode(each.eye_height_needed),
  })
}

fn PlainAirport.is_point_worse(
  self,
  now: HiddenPoint,
  target: Point,
  blocker: PointBlocker,
) -> Bool {
  was = @hidden.first_where(each => each.point == now.point) else return true
  earlier = @point_blocker(now.point, blocker.building) else return true
  (now.required and not was.required)
    or (target.position, target.height) != (was.position, @points[now.point].height)
    or shortfall(blocker.eye_height_needed, now.eye_height)
      > shortfall(earlier.eye_height_needed, was.eye_height)
}

fn shortfall(eye_height_needed: Int?, eye_height: Int) -> Int {
  eye_height_needed.map(needed => needed - eye_height) else Int.max_value()
}

fn PlainAirport.required_stretches(self) -> List<(Text, Name, Line)> {
  @stretches.keys()
    .filter(name => @stretches[name].required)
    .map(name => (name, @stretches[name].tower, @stretches[name].line))
}

fn length_of(line: Line) -> Distance {
  var length: Distance = 0
  while length * length < (line.end.x - line.start.x).pow(2) + (line.end.y - line.start.y).pow(2) {
    length += 1
  }

  length
}

// A hidden spot, and the lowest eye height that sees it, if any up to 10 km does.
pub data HiddenSpot { at: Distance, needed: Int? }

// Traces each spot as a point, in a world that's magnified until every spot is on its grid.
pub fn trace_spots(fan: Fan, building: Building) -> List<HiddenSpot> {
  (n, area, Line { start, end }) = (length_of(fan.line), building.footprint, fan.line)
  large =
    samples.box(area.west * n, area.east * n, area.south * n, area.north * n, building.height * n)
  var spots = List<HiddenSpot>()
  for at in 0..=n {
    line = Sightline {
      eye: Position { x: fan.eye.x * n, y: fan.eye.y * n },
      eye_height: fan.eye_height * n,
      target: Position { x: start.x * (n - at) + end.x * at, y: start.y * (n - at) + end.y * at },
      target_height: start.height * (n - at) + end.height * at,
    }

    clearance = geometry.obstruction(line, large) else continue
    needed: Int? = if clearance is :at(height) and height <= 10_000_000 * n {
      height.ceil_div(n)
    } else {
      none
    }

    spots.push(HiddenSpot { at, needed })
  }

  spots
}

pub fn highest_need(spots: [HiddenSpot]) -> Int? {
  spots.max_by(spot => spot.needed else Int.max_value())?.needed
}

pub fn runs_of(spots: [HiddenSpot]) -> List<Part> {
  hidden = Set.of(spots.map(spot => Int(spot.at)))
  firsts = hidden.keys().sorted().filter(at => not hidden.has(at - 1))
  lasts = hidden.keys().sorted().filter(at => not hidden.has(at + 1))
  List.filled_by(firsts.size, i => Part { first: firsts[i], last: lasts[i] })
}

fn PlainAirport.recheck_stretch(self, name: Text, stamp: Stamp) -> HiddenStretch? {
  target = @stretches[name]
  Tower { position, eye_height } = @towers[target.tower]
  var all_spots = List<HiddenSpot>(), blocked_by = List<StretchBlocker>()
  for building in @buildings.keys().sorted() {
    spots = trace_spots(Fan { eye: position, eye_height, line: target.line }, @buildings[building])
    if spots.is_empty() { continue }

    all_spots.extend(spots)
    blocked_by.push(StretchBlocker {
      building,
      building_changed_by: @changed_by[building],
      caused_by: @stretch_blocker(name, building)?.caused_by else stamp,
      first: spots[0].at,
      last: spots[spots.size - 1].at,
      eye_height_needed: highest_need(spots),
    })
  }

  if blocked_by.is_empty() { return none }
  HiddenStretch {
    stretch: name,
    surface: target.surface,
    line: target.line,
    length: length_of(target.line),
    required: target.required,
    stretch_changed_by: @changed_by[name],
    tower: target.tower,
    tower_changed_by: @changed_by[target.tower],
    eye_height,
    parts: runs_of(all_spots),
    eye_height_needed: highest_need(all_spots),
    blocked_by,
  }
}

fn PlainAirport.stretch_blocker(self, name: Str, building: Str) -> StretchBlocker? {
  listed = try @hidden_stretches.first_where(each => each.stretch == name)
  try listed.blocked_by.first_where(each => each.building == building)
}

fn PlainAirport.harms_to_stretch(self, now: HiddenStretch) -> List<Harm> {
  view = json.encode((now.surface, now.line, now.required, now.eye_height))
  now.blocked_by.filter(each => @is_stretch_worse(now, each)).map(each => Harm {
    target: now.stretch,
    tower: now.tower,
    building: each.building,
    figures: view + json.encode((each.first, each.last, each.eye_height_needed)),
  })
}

fn PlainAirport.is_stretch_worse(self, now: HiddenStretch, blocker: StretchBlocker) -> Bool {
  was = @hidden_stretches.first_where(each => each.stretch == now.stretch) else return true
  earlier = @stretch_blocker(now.stretch, blocker.building) else return true
  (now.required and not was.required)
    or now.line != was.line
    or not (earlier.first <= blocker.first and blocker.last <= earlier.last)
    or shortfall(blocker.eye_height_needed, now.eye_height)
      > shortfall(earlier.eye_height_needed, was.eye_height)
}

// A line that rises as it runs north-east, so that its spots aren't on the grid.
pub fn slant(x: geometry.Coordinate) -> Line { samples.line((x, -70, 0), (x + 30, 110, 3)) }

// A generated edit. It sets one field, so that it can often be merged with another.
pub type Tweak =
  | roof(Level)
  | walls(Level)
  | eye(Level)
  | mast(Few)
  | spot(Level)
  | ground(Few)
  | other_tower
  | other_requirement
  | remove_building
  | remove_tower
  | remove_point
  | course(Level)
  | stretch_tower
  | stretch_requirement
  | remove_stretch

// The tweak to the first or second item of its kind, by someone who last saw this airport.
pub fn PlainAirport.change_for(self, tweak: Tweak, is_first: Bool) -> Change {
  (b, t, p, s): (Name, Name, Name, Name) = if is_first {
    ("hangar", "main", "threshold", "edge")
  } else {
    ("shed", "ramp", "exit", "verge")
  }

  (building, watcher, target) = (@buildings.get(b), @towers.get(t), @points.get(p))
  (box, eye, spot) = (building else block(500, 20), watcher else tower(50), target else point(1000))
  (watched, edge) = (@stretches.get(s), @stretches.get(s) else stretch(slant(1000)))
  match tweak {
    :roof(level) => set_building(b, building, Building { ..box, height: 10 + level * 5 })
    :walls(level) => set_building(b, building, block(400 + level * 100, box.height))
    :eye(level) => set_tower(watcher, Tower { ..eye, eye_height: 20 + level * 10 }, t)
    :mast(north) =>
      set_tower(watcher, Tower { ..eye, position: Position { x: 0, y: north * 80 } }, t)
    :spot(level) =>
      set_point(p, target, Point { ..spot, position: point(500 + level * 100).position })
    :ground(level) => set_point(p, target, Point { ..spot, height: level * 5 })
    :other_tower => set_point(p, target, Point {
      ..spot,
      tower: if spot.tower == "main" { "ramp" } else { "main" },
    })
    :other_requirement => set_point(p, target, Point { ..spot, required: not spot.required })
    :remove_building => set_building(b, building, none)
    :remove_tower => set_tower(watcher, none, t)
    :remove_point => set_point(p, target, none)
    :course(level) => set_stretch(s, watched, Stretch { ..edge, line: slant(500 + level * 100) })
    :stretch_tower => set_stretch(s, watched, Stretch {
      ..edge,
      tower: if edge.tower == "main" { "ramp" } else { "main" },
    })
    :stretch_requirement => set_stretch(s, watched, Stretch { ..edge, required: not edge.required })
    :remove_stretch => set_stretch(s, watched, none)
  }
}
