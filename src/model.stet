// The layout, together with every obstruction in it. An edit retraces only the sightlines that it
// can affect.
import server/store
import ./geometry { Building, Clearance, Sightline }
import ./items { Change, Refusal }
import ./layout { Layout, Stamp }

part specs/model, proofs/model

pub const max_obstructions = 25_000

// A building that's in the way of a point. `cause` is the edit that put it in the way.
pub data Obstruction { clearance: Clearance, cause: Stamp }

// By the point's name, and then the building's.
pub type Obstructions = store.Table<(Text, Text), Obstruction>

pub type Model {
  pub readonly layout: Layout = Layout(),
  pub readonly obstructions: Obstructions = store.Table(),
}

pub Model is store.Tables

pub fn Model.new() -> Model {
  claim result.is_current()

  Model {}
}

// Returns the model as a change would leave it, and the change as it was merged. This model stays
// as it is, so the caller can compare the two. Copies of a table share their rows.
pub fn Model.with_change(self, change: Change, stamp: Stamp) -> (Model, Change) {
  claim if succeeds and @is_current() { result.0.is_current() }
  claim if succeeds {
    @layout.merges(change, result.1) and result.0.layout.follows(@layout, result.1, stamp)
  }

  claim if succeeds { result.0.layout.honors_removal(@layout, result.1) }
  claim if succeeds and @is_current() { result.0.blames_fairly(self, stamp) }
  claim if @is_current() {
    if fails refusal {
      refusal is :too_many_obstructions or @layout.has_grounds(change, refusal)
    }
  }

  var layout = copy @layout, obstructions = copy @obstructions
  made = layout.apply(change, stamp)
  (points, buildings) = affected(layout, made)
  prove every point: Text, building: Text {
    (points.has(point) and buildings.has(building))
      or rechecked(layout, point, building) == rechecked(@layout, point, building)
  }

  retrace(edit obstructions, @layout, layout, points, buildings, stamp)
  if obstructions.size() > max_obstructions { fail Refusal.too_many_obstructions }
  (Model { layout, obstructions }, made)
}

// The points whose sightlines a change can affect, and the buildings to trace them against.
fn affected(layout: Layout, change: Change) -> (List<Text>, List<Text>) {
  match change {
    :building(building) => (layout.points.all().keys(), [building.name])
    :tower(tower) => (layout.watched_by(tower.name), layout.buildings.all().keys())
    :point(point) => ([point.name], layout.buildings.all().keys())
    :stretch(_) => ([], [])
  }
}

// A building before and after a change.
data Versions { name: Text, was: Building?, now: Building? }

fn retrace(
  edit obstructions: Obstructions,
  before: Layout,
  after: Layout,
  points: [Text],
  buildings: [Text],
  stamp: Stamp,
) {
  claim if succeeds {
    is_retraced(old obstructions, obstructions, before, after, points, buildings, stamp)
  }

  boxes =
    buildings.map(name => Versions { name, was: before.building(name), now: after.building(name) })
  prove names(boxes) == buildings
  for done, point in points {
    invariant is_retraced(
      old obstructions,
      obstructions,
      before,
      after,
      points[..done],
      buildings,
      stamp,
    )

    retrace_point(edit obstructions, before, after, point, boxes, stamp)

    // Give up early once it would be over the limit even if every old obstruction were cleared.
    if obstructions.size() > 2 * max_obstructions { fail Refusal.too_many_obstructions }
  }
}

fn retrace_point(
  edit obstructions: Obstructions,
  before: Layout,
  after: Layout,
  point: Text,
  boxes: [Versions],
  stamp: Stamp,
) {
  proved require every box in boxes {
    box.was == before.building(box.name) and box.now == after.building(box.name)
  }

  claim is_retraced(old obstructions, obstructions, before, after, [point], names(boxes), stamp)

  (was, now) = (before.sightline(point), after.sightline(point))
  for done, box in boxes {
    invariant is_retraced(
      old obstructions,
      obstructions,
      before,
      after,
      [point],
      names(boxes)[..done],
      stamp,
    )

    // Tracing the old line again is much quicker than looking its answer up.
    found = trace_line(now, box.now)
    if found == trace_line(was, box.was) { continue }

    key: (Text, Text) = (point, box.name)
    if found is some(clearance) {
      cause = obstructions.get(key)?.cause else stamp
      obstructions.put(key, Obstruction { clearance, cause })
    } else {
      obstructions.remove(key)
    }
  }
}

fn trace_line(line: Sightline?, building: Building?) -> Clearance? {
  geometry.obstruction(try line, try building)
}
