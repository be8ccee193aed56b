// What it means for a hidden point's description to be true. Only claims use these.
part of hidden_points

// It shows the point and its tower as the model has them, names just the buildings that are in the
// way, and gives the lowest eye height that clears them all.
pub spec fn HiddenPoint.is_accurate(self, model: Model) -> Bool {
  names_all = every building: Text {
    if model.obstructions.row((@point, building)) is not none {
      @blocked_by.any(each => each.building == building)
    }
  }

  names_no_others = every each in @blocked_by { each.is_accurate(model, @point) }

  @shows_its_rows(model)
    and names_all
    and names_no_others
    and not @blocked_by.is_empty()
    and @eye_height_needed == height_to_clear(@blocked_by)
}

pub spec fn HiddenPoint.shows_its_rows(self, model: Model) -> Bool {
  point = model.layout.points.row(@point) else return false
  tower = model.layout.towers.row(point.item.tower) else return false
  @surface == point.item.surface
    and @position == point.item.position
    and @required == point.item.required
    and @point_changed_by == point.last_change
    and @tower == point.item.tower
    and @tower_changed_by == tower.last_change
    and @eye_height == tower.item.eye_height
}

pub spec fn PointBlocker.is_accurate(self, model: Model, point: Text) -> Bool {
  obstruction = model.obstructions.row((point, @building)) else return false
  building = model.layout.buildings.row(@building) else return false
  @building_changed_by == building.last_change
    and @caused_by == obstruction.cause
    and match obstruction.clearance {
      :at(height) => @eye_height_needed == height
      :impossible => @eye_height_needed is none
    }
}

// Whether the point's tower would see it past every building, with its eye at this height.
pub spec fn is_seen_from(model: Model, point: Text, eye_height: Height) -> Bool {
  line = line_to(model.layout, point) else return false
  every name: Text {
    if model.layout.buildings.row(name) is some(building) {
      geometry.obstruction(Sightline { ..line, eye_height }, building.item) is none
    }
  }
}

// A tower team that sets the eye to the height that it was told sees the point, and one that stops
// short of it doesn't. If it was told that no height will do, none does.
pub proof fn needed_height_is_exact(model: Model, shown: HiddenPoint, eye_height: Height) {
  require model.is_current() and shown.is_accurate(model)
  claim is_seen_from(model, shown.point, eye_height)
    == (shown.eye_height_needed is some(needed) and needed <= eye_height)

  line = line_to(model.layout, shown.point) else return

  // Each blocker is cleared from its own height, which is above the eye. No other building comes
  // into the way as the eye goes up.
  prove every name: Text {
    if model.layout.buildings.row(name) is some(building) {
      raised = geometry.obstruction(Sightline { ..line, eye_height }, building.item)
      if model.obstructions.row((shown.point, name)) is some(row) {
        (raised is none) == (row.clearance is :at(needed) and needed <= eye_height)
          and (row.clearance is :impossible
            or row.clearance is :at(least) and least > line.eye_height)
      } else {
        raised is none or eye_height < line.eye_height
      }
    }
  }

  is_high_enough =
    shown.blocked_by.all(each => each.eye_height_needed is some(needed) and needed <= eye_height)

  // The height that's shown is the highest of the blockers' own.
  prove is_high_enough == (shown.eye_height_needed is some(needed) and needed <= eye_height)
}
