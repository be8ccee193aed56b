// What a complete recheck would find. Only claims use these. They read the stored rows themselves,
// and not through the layout's methods, so that a slip in one of those can't hide in both.
part of model

// Every point and stretch has its tower, what's remembered of removed names is sound, and the
// stored obstructions are just those that a complete recheck would find.
pub spec fn Model.is_current(self) -> Bool {
  for_points = every point: Text, building: Text {
    @obstructions.row((point, building))?.clearance == rechecked_point(@layout, point, building)
  }

  for_stretches = every stretch: Text, building: Text {
    @stretch_obstructions.row((stretch, building))?.shadow
      == rechecked_stretch(@layout, stretch, building)
  }

  @layout.has_every_tower() and @layout.past.is_sound() and for_points and for_stretches
}

pub spec fn Model.hides_required_point(self, point: Text, building: Text) -> Bool {
  @layout.points.row(point)?.item.required == true
    and rechecked_point(@layout, point, building) is not none
}

pub spec fn rechecked_point(layout: Layout, point: Text, building: Text) -> Clearance? {
  geometry.obstruction(try line_to(layout, point), try layout.buildings.row(building)?.item)
}

// From the eye in the tower that the point names, to the point itself.
pub spec fn line_to(layout: Layout, point: Text) -> Sightline? {
  target = try layout.points.row(point)?.item
  watcher = try layout.towers.row(target.tower)?.item
  Sightline {
    eye: watcher.position,
    eye_height: watcher.eye_height,
    target: target.position,
    target_height: target.height,
  }
}

pub spec fn rechecked_stretch(layout: Layout, stretch: Text, building: Text) -> Shadow? {
  shadows.shadow(try fan_to(layout, stretch), try layout.buildings.row(building)?.item)
}

pub spec fn fan_to(layout: Layout, stretch: Text) -> Fan? {
  target = try layout.stretches.row(stretch)?.item
  watcher = try layout.towers.row(target.tower)?.item
  Fan { eye: watcher.position, eye_height: watcher.eye_height, line: target.line }
}

// The line of sight to this one spot of the stretch touches the building.
pub spec fn hides_spot(layout: Layout, stretch: Text, building: Text, spot: Int) -> Bool {
  fan = fan_to(layout, stretch) else return false
  layout.buildings.row(building) is some(row) and shadows.hides(fan, row.item, spot)
}

// After the edit `stamp`, an obstruction that was there before keeps its cause, and a new one has
// that edit as its cause. So that nobody is blamed for someone else's work, the edit that's named
// also has to be the one that just changed the building, the point or the point's tower.
pub spec fn Model.blames_fairly_for_points(self, before: Model, stamp: Stamp) -> Bool {
  every point: Text, building: Text {
    match (before.obstructions.row((point, building)), @obstructions.row((point, building))) {
      (_, none) => true
      (some(was), some(now)) => now.cause == was.cause
      (none, some(now)) =>
        now.cause == stamp and is_involved_in_point(@layout, point, building, stamp)
    }
  }
}

spec fn is_involved_in_point(layout: Layout, point: Text, building: Text, stamp: Stamp) -> Bool {
  target = layout.points.row(point) else return false
  target.last_change == stamp
    or layout.towers.row(target.item.tower)?.last_change == stamp
    or layout.buildings.row(building)?.last_change == stamp
}

// The same as `blames_fairly_for_points`, for the stretches' obstructions.
pub spec fn Model.blames_fairly_for_stretches(self, before: Model, stamp: Stamp) -> Bool {
  every stretch: Text, building: Text {
    match (
      before.stretch_obstructions.row((stretch, building)),
      @stretch_obstructions.row((stretch, building)),
    ) {
      (_, none) => true
      (some(was), some(now)) => now.cause == was.cause
      (none, some(now)) =>
        now.cause == stamp and is_involved_in_stretch(@layout, stretch, building, stamp)
    }
  }
}

spec fn is_involved_in_stretch(
  layout: Layout,
  stretch: Text,
  building: Text,
  stamp: Stamp,
) -> Bool {
  target = layout.stretches.row(stretch) else return false
  target.last_change == stamp
    or layout.towers.row(target.item.tower)?.last_change == stamp
    or layout.buildings.row(building)?.last_change == stamp
}

// Whichever of two buildings' edits goes in first, each building ends up hiding the same.
pub proof fn order_of_buildings_is_ignored(
  start: Model,
  a: Delta<Building>,
  b: Delta<Building>,
  by_a: Stamp,
  by_b: Stamp,
) {
  require a.name != b.name
  claim if start.with_change(:building(a), by_a) returns (with_a, _)
      and start.with_change(:building(b), by_b) returns (with_b, _)
      and with_a.with_change(:building(b), by_b) returns (a_first, _)
      and with_b.with_change(:building(a), by_a) returns (b_first, _) {
    every target: Text, building: Text {
      rechecked_point(a_first.layout, target, building)
          == rechecked_point(b_first.layout, target, building)
        and rechecked_stretch(a_first.layout, target, building)
          == rechecked_stretch(b_first.layout, target, building)
    }
  }
}
