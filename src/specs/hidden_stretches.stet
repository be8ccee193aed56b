// What it means for a hidden stretch's description to be true. Only claims use these.
part of hidden_stretches

// It shows the stretch and its tower as the model has them, and names just the buildings that are
// in the way. Its parts and the height that it needs follow from theirs.
pub spec fn HiddenStretch.is_accurate(self, model: Model) -> Bool {
  names_all = every building: Text {
    if model.stretch_obstructions.row((@stretch, building)) is not none {
      @blocked_by.any(each => each.building == building)
    }
  }

  names_no_others = every each in @blocked_by { each.is_accurate(model, @stretch) }

  @shows_its_rows(model)
    and names_all
    and names_no_others
    and not @blocked_by.is_empty()
    and are_runs_of(@parts, @blocked_by)
    and @eye_height_needed == height_to_clear(@blocked_by)
}

pub spec fn HiddenStretch.shows_its_rows(self, model: Model) -> Bool {
  stretch = model.layout.stretches.row(@stretch) else return false
  tower = model.layout.towers.row(stretch.item.tower) else return false
  @surface == stretch.item.surface
    and @line == stretch.item.line
    and @length == stretch.item.line.length()
    and @required == stretch.item.required
    and @stretch_changed_by == stretch.last_change
    and @tower == stretch.item.tower
    and @tower_changed_by == tower.last_change
    and @eye_height == tower.item.eye_height
}

pub spec fn StretchBlocker.is_accurate(self, model: Model, stretch: Text) -> Bool {
  obstruction = model.stretch_obstructions.row((stretch, @building)) else return false
  building = model.layout.buildings.row(@building) else return false
  @building_changed_by == building.last_change
    and @caused_by == obstruction.cause
    and @first == obstruction.shadow.spots.first
    and @last == obstruction.shadow.spots.last
    and match obstruction.shadow.clearance {
      :at(height) => @eye_height_needed == height
      :impossible => @eye_height_needed is none
    }
}

// The parts have just the spots that these blockers hide.
pub spec fn are_runs_of(parts: [Part], blockers: [StretchBlocker]) -> Bool {
  opaque
  are_apart(parts) and every spot: Int { is_in_a_part(parts, spot) == is_blocked(blockers, spot) }
}

// None is empty, and each ends at least one seen spot before the next begins.
pub spec fn are_apart(parts: [Part]) -> Bool {
  every i in 0..parts.size {
    parts[i].first <= parts[i].last and (i == 0 or parts[i - 1].last + 1 < parts[i].first)
  }
}

pub spec fn is_in_a_part(parts: [Part], spot: Int) -> Bool {
  any each in parts { each.first <= spot <= each.last }
}

pub spec fn is_blocked(blockers: [StretchBlocker], spot: Int) -> Bool {
  any each in blockers { each.first <= spot <= each.last }
}

// A spot is in a listed part exactly when it's hidden, and each building that hides it is named.
pub proof fn parts_are_exact(model: Model, shown: HiddenStretch, spot: Int) {
  require model.is_current() and shown.is_accurate(model)
  claim is_in_a_part(shown.parts, spot)
    == any building: Text { hides_spot(model.layout, shown.stretch, building, spot) }
  claim every building: Text {
    hides_spot(model.layout, shown.stretch, building, spot)
      == shown.blocked_by.any(each => each.building == building and each.first <= spot <= each.last)
  }

  prove every building: Text {
    hides_spot(model.layout, shown.stretch, building, spot)
      == (model.stretch_obstructions.row((shown.stretch, building)) is some(row)
        and row.shadow.spots.has(spot))
  }

  prove every each in shown.blocked_by {
    hides_spot(model.layout, shown.stretch, each.building, spot)
      == (each.first <= spot <= each.last)
  }
}

// However narrow the shadow, one hidden spot gets its stretch listed.
pub proof fn no_hidden_spot_is_missed(model: Model, stretch: Text, building: Text, spot: Int) {
  require model.is_current() and hides_spot(model.layout, stretch, building, spot)
  claim if list(model) returns listed { listed.any(each => each.stretch == stretch) }
}

// Whether the stretch's tower would see every spot past every building, with its eye at this
// height.
pub spec fn is_seen_from(model: Model, stretch: Text, eye_height: Height) -> Bool {
  fan = fan_to(model.layout, stretch) else return false
  every name: Text {
    if model.layout.buildings.row(name) is some(building) {
      shadows.sees_past(fan, building.item, eye_height)
    }
  }
}

// A tower team that sets the eye to the height that it was told sees the whole stretch, and one
// that stops short of it doesn't. If it was told that no height will do, none that it can set does.
pub proof fn needed_height_is_exact(model: Model, shown: HiddenStretch, eye_height: Height) {
  require model.is_current() and shown.is_accurate(model)
  claim is_seen_from(model, shown.stretch, eye_height)
    == (shown.eye_height_needed is some(needed) and needed <= eye_height)
  claim if shown.eye_height_needed is some(needed) { needed <= 10_000_000 }

  fan = fan_to(model.layout, shown.stretch) else return

  // Each blocker is cleared from its own height, which is above the eye. No other building comes
  // into the way as the eye goes up.
  prove every name: Text {
    if model.layout.buildings.row(name) is some(building) {
      is_clear = shadows.sees_past(fan, building.item, eye_height)
      if model.stretch_obstructions.row((shown.stretch, name)) is some(row) {
        is_clear == (row.shadow.clearance is :at(needed) and needed <= eye_height)
          and (row.shadow.clearance is :impossible
            or row.shadow.clearance is :at(least) and fan.eye_height < least <= 10_000_000)
      } else {
        is_clear or eye_height < fan.eye_height
      }
    }
  } by {
    if model.layout.buildings.row(name) is some(box) {
      shadows.higher_eye_stays_clear(fan, box.item, fan.eye_height, eye_height)
    }
  }
}
