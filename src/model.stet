// The layout, together with every obstruction in it. An edit retraces only the sightlines that it
// can affect.
import server/store
import ./geometry { Building, Clearance, Sightline }
import ./items { Change, Delta, Refusal }
import ./layout { Layout, Stamp }
import ./shadows { Fan, Shadow }

part specs/model, proofs/model

pub const max_obstructions = 25_000  // of points and stretches together

// Partway through a retrace, a table may still hold old obstructions that are about to be cleared.
// Past this size it would be over the limit even if they all were, so the retrace gives up early.
const max_while_retracing = 2 * max_obstructions

// A building that's in the way of a point. `cause` is the edit that put it in the way.
pub data Obstruction { clearance: Clearance, cause: Stamp }

// By the point's name, and then the building's.
pub type Obstructions = store.Table<(Text, Text), Obstruction>

// A building that hides some of a stretch. `cause` is the edit since which it has hidden any.
pub data StretchObstruction { shadow: Shadow, cause: Stamp }

// By the stretch's name, and then the building's.
pub type StretchObstructions = store.Table<(Text, Text), StretchObstruction>

// `obstructions` and `Obstruction` are just for points. They keep those names since they're saved.
pub type Model {
  pub readonly layout: Layout = Layout(),
  pub readonly obstructions: Obstructions = store.Table(),
  pub readonly stretch_obstructions: StretchObstructions = store.Table(),
}

pub Model is store.Tables

pub fn Model.new() -> Model {
  claim result.is_current()

  Model {}
}

// Returns the model as a change would leave it, and the change as it was merged. This model stays
// as it is, so the caller can compare the two. Copies of a table share their rows.
pub fn Model.with_change(self, change: Change, stamp: Stamp) -> (Model, Change) {
  claim if succeeds and @is_current() { result.0.is_current() }
  claim if succeeds {
    @layout.merges(change, result.1) and result.0.layout.follows(@layout, result.1, stamp)
  }

  claim if @layout.rules_out(change) { fails Refusal.conflict }
  claim if succeeds and @is_current() { result.0.layout.past.follows(@layout.past, result.1) }
  claim if succeeds { result.0.layout.honors_removal(@layout, result.1) }
  claim if succeeds and @is_current() { result.0.blames_fairly_for_points(self, stamp) }
  claim if succeeds and @is_current() { result.0.blames_fairly_for_stretches(self, stamp) }
  claim if @is_current() {
    if fails refusal {
      refusal is :too_many_obstructions or @layout.has_grounds(change, refusal)
    }
  }

  var layout = copy @layout, obstructions = copy @obstructions
  var stretch_obstructions = copy @stretch_obstructions
  made = layout.apply(change, stamp)
  (points, stretches, buildings) = affected(layout, made)
  prove every point: Text, building: Text {
    (points.has(point) and buildings.has(building))
      or rechecked_point(layout, point, building) == rechecked_point(@layout, point, building)
  }

  prove every stretch: Text, building: Text {
    (stretches.has(stretch) and buildings.has(building))
      or rechecked_stretch(layout, stretch, building)
        == rechecked_stretch(@layout, stretch, building)
  }

  retrace_points(edit obstructions, @layout, layout, points, buildings, stamp)
  retrace_stretches(edit stretch_obstructions, @layout, layout, stretches, buildings, stamp)
  if obstructions.size() + stretch_obstructions.size() > max_obstructions {
    fail Refusal.too_many_obstructions
  }

  (Model { layout, obstructions, stretch_obstructions }, made)
}

// The points and the stretches that a change can affect, and the buildings to trace them against.
fn affected(layout: Layout, change: Change) -> (List<Text>, List<Text>, List<Text>) {
  match change {
    :building(building) =>
      (layout.points.all().keys(), layout.stretches.all().keys(), [building.name])
    :tower(tower) => (
      layout.points_watched_by(tower.name),
      layout.stretches_watched_by(tower.name),
      layout.buildings.all().keys(),
    )
    :point(point) => ([point.name], [], layout.buildings.all().keys())
    :stretch(stretch) => ([], [stretch.name], layout.buildings.all().keys())
  }
}

// A building before and after a change.
data Versions { name: Text, was: Building?, now: Building? }

fn versions(before: Layout, after: Layout, buildings: [Text]) -> List<Versions> {
  buildings.map(name => Versions { name, was: before.building(name), now: after.building(name) })
}

fn retrace_points(
  edit obstructions: Obstructions,
  before: Layout,
  after: Layout,
  points: [Text],
  buildings: [Text],
  stamp: Stamp,
) {
  claim if fails refusal { refusal is :too_many_obstructions }
  claim if succeeds {
    points_retraced(old obstructions, obstructions, before, after, points, buildings, stamp)
  }

  boxes = versions(before, after, buildings)
  prove names(boxes) == buildings
  for done, point in points {
    invariant points_retraced(
      old obstructions,
      obstructions,
      before,
      after,
      points[..done],
      buildings,
      stamp,
    )

    retrace_point(edit obstructions, before, after, point, boxes, stamp)
    if obstructions.size() > max_while_retracing { fail Refusal.too_many_obstructions }
  }
}

fn retrace_point(
  edit obstructions: Obstructions,
  before: Layout,
  after: Layout,
  point: Text,
  boxes: [Versions],
  stamp: Stamp,
) {
  proved require every box in boxes {
    box.was == before.building(box.name) and box.now == after.building(box.name)
  }

  claim points_retraced(old obstructions, obstructions, before, after, [point], names(boxes), stamp)

  (was, now) = (before.sightline(point), after.sightline(point))
  for done, box in boxes {
    invariant points_retraced(
      old obstructions,
      obstructions,
      before,
      after,
      [point],
      names(boxes)[..done],
      stamp,
    )

    // Tracing the old line again is much quicker than looking its answer up.
    found = trace_line(now, box.now)
    if found == trace_line(was, box.was) { continue }

    key: (Text, Text) = (point, box.name)
    if found is some(clearance) {
      cause = obstructions.get(key)?.cause else stamp
      obstructions.put(key, Obstruction { clearance, cause })
    } else {
      obstructions.remove(key)
    }
  }
}

fn trace_line(line: Sightline?, building: Building?) -> Clearance? {
  geometry.obstruction(try line, try building)
}

fn retrace_stretches(
  edit obstructions: StretchObstructions,
  before: Layout,
  after: Layout,
  stretches: [Text],
  buildings: [Text],
  stamp: Stamp,
) {
  claim if fails refusal { refusal is :too_many_obstructions }
  claim if succeeds {
    stretches_retraced(old obstructions, obstructions, before, after, stretches, buildings, stamp)
  }

  if stretches.is_empty() { return }  // so that a point's edit doesn't look up every building again

  boxes = versions(before, after, buildings)
  prove names(boxes) == buildings
  for done, stretch in stretches {
    invariant stretches_retraced(
      old obstructions,
      obstructions,
      before,
      after,
      stretches[..done],
      buildings,
      stamp,
    )

    retrace_stretch(edit obstructions, before, after, stretch, boxes, stamp)
    if obstructions.size() > max_while_retracing { fail Refusal.too_many_obstructions }
  }
}

fn retrace_stretch(
  edit obstructions: StretchObstructions,
  before: Layout,
  after: Layout,
  stretch: Text,
  boxes: [Versions],
  stamp: Stamp,
) {
  proved require every box in boxes {
    box.was == before.building(box.name) and box.now == after.building(box.name)
  }

  claim stretches_retraced(
    old obstructions,
    obstructions,
    before,
    after,
    [stretch],
    names(boxes),
    stamp,
  )

  (was, now) = (before.fan(stretch), after.fan(stretch))
  for done, box in boxes {
    invariant stretches_retraced(
      old obstructions,
      obstructions,
      before,
      after,
      [stretch],
      names(boxes)[..done],
      stamp,
    )

    found = trace_fan(now, box.now)
    if found == trace_fan(was, box.was) { continue }

    key: (Text, Text) = (stretch, box.name)
    if found is some(shadow) {
      cause = obstructions.get(key)?.cause else stamp
      obstructions.put(key, StretchObstruction { shadow, cause })
    } else {
      obstructions.remove(key)
    }
  }
}

fn trace_fan(fan: Fan?, building: Building?) -> Shadow? { shadows.shadow(try fan, try building) }
