// What a complete recheck would find. Only claims use these. They read the stored rows themselves,
// and not through the layout's methods, so that a slip in one of those can't hide in both.
part of model

// Every point has its tower, and the stored obstructions are just those that a complete recheck
// would find.
pub spec fn Model.is_current(self) -> Bool {
  @layout.has_every_tower() and every point: Text, building: Text {
    stored(@obstructions, point, building) == rechecked(@layout, point, building)
  }
}

pub spec fn Model.hides_required(self, point: Text, building: Text) -> Bool {
  @layout.points.row(point)?.item.required == true
    and rechecked(@layout, point, building) is not none
}

pub spec fn stored(obstructions: Obstructions, point: Text, building: Text) -> Clearance? {
  obstructions.row((point, building))?.clearance
}

pub spec fn rechecked(layout: Layout, point: Text, building: Text) -> Clearance? {
  geometry.obstruction(try line_to(layout, point), try layout.buildings.row(building)?.item)
}

// From the eye in the tower that the point names, to the point itself.
pub spec fn line_to(layout: Layout, point: Text) -> Sightline? {
  target = try layout.points.row(point)?.item
  watcher = try layout.towers.row(target.tower)?.item
  Sightline {
    eye: watcher.position,
    eye_height: watcher.eye_height,
    target: target.position,
    target_height: target.height,
  }
}
