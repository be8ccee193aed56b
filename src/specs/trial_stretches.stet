// Which changes need the lead on a stretch's account, in terms of a complete recheck of the layout
// before and after. Only claims use these.
part of trial

// The building hides a spot that it didn't before, or it still hides some and the stretch has
// become required, has another line, or has its eye further below what the building needs.
pub spec fn hides_stretch_further(
  before: Layout,
  after: Layout,
  stretch: Text,
  building: Text,
) -> Bool {
  shadow = rechecked_stretch(after, stretch, building) else return false
  old_shadow = rechecked_stretch(before, stretch, building) else return true
  (some(was), some(now)) = (fan_to(before, stretch), fan_to(after, stretch)) else return true
  falls_further_short = old_shadow.clearance is :at(was_needed) and match shadow.clearance {
    :at(needed) => needed - now.eye_height > was_needed - was.eye_height
    :impossible => true
  }

  not (old_shadow.spots.first <= shadow.spots.first and shadow.spots.last <= old_shadow.spots.last)
    or falls_further_short
    or now.line != was.line
    or (requires_stretch(after, stretch) and not requires_stretch(before, stretch))
}

pub spec fn requires_stretch(layout: Layout, stretch: Text) -> Bool {
  layout.stretches.row(stretch)?.item.required == true
}

// The tower that has to see the stretch, if any does, and the line that it has to see.
pub spec fn stretch_requirement(layout: Layout, stretch: Text) -> (Name, Line)? {
  watched = try layout.stretches.row(stretch)?.item
  if watched.required { (watched.tower, watched.line) } else { none }
}

// A tower had to see the stretch's line, and that tower no longer has to see that line.
pub spec fn releases_stretch(before: Layout, after: Layout, stretch: Text) -> Bool {
  requires_stretch(before, stretch)
    and stretch_requirement(after, stretch) != stretch_requirement(before, stretch)
}

pub spec fn hides_required_stretch_further(before: Layout, after: Layout) -> Bool {
  any stretch: Text, building: Text {
    requires_stretch(after, stretch) and hides_stretch_further(before, after, stretch, building)
  }
}

pub spec fn stretch_needs_lead(before: Layout, after: Layout) -> Bool {
  hides_required_stretch_further(before, after)
    or any stretch: Text { releases_stretch(before, after, stretch) }
}

// These are all the stretches that are released, and no others.
pub spec fn lists_released_stretches(stretches: [Text], before: Model, after: Model) -> Bool {
  every stretch: Text {
    stretches.has(stretch) == releases_stretch(before.layout, after.layout, stretch)
  }
}

// These are all the pairs of a stretch and a building that hides it further, and no others.
pub spec fn lists_worsened_stretches(keys: [(Text, Text)], before: Model, after: Model) -> Bool {
  every stretch: Text, building: Text {
    keys.has((stretch, building))
      == hides_stretch_further(before.layout, after.layout, stretch, building)
  }
}

// These are all the stretches that are hidden further, required or not, and no others.
pub spec fn lists_stretches_hidden_further(stretches: [Text], before: Model, after: Model) -> Bool {
  has_all = every stretch: Text, building: Text {
    if hides_stretch_further(before.layout, after.layout, stretch, building) {
      stretches.has(stretch)
    }
  }

  has_all and every stretch in stretches {
    any building: Text {
      hides_stretch_further(before.layout, after.layout, stretch, building)
    }
  }
}

// The harm that the rule is there to prevent, spot by spot. After a change that needs no lead, a
// building hides a required spot only if it already hid that very spot, which was already required.
pub proof fn no_spot_is_lost(
  before: Layout,
  after: Layout,
  stretch: Text,
  building: Text,
  spot: Int,
) {
  require not stretch_needs_lead(before, after)
  require requires_stretch(before, stretch) or requires_stretch(after, stretch)
  claim if hides_spot(after, stretch, building, spot) {
    requires_stretch(before, stretch)
      and fan_to(before, stretch)?.line == fan_to(after, stretch)?.line
      and hides_spot(before, stretch, building, spot)
  }

  prove not hides_stretch_further(before, after, stretch, building)
}

// Nor does such a change cost the tower team any height. If raising the eye by some amount would
// have cleared a building before, it still does.
pub proof fn no_remedy_is_lost(
  before: Layout,
  after: Layout,
  stretch: Text,
  building: Text,
  old_eye: Height,
  eye: Height,
) {
  require requires_stretch(after, stretch) and not stretch_needs_lead(before, after)
  claim if (fan_to(before, stretch), fan_to(after, stretch)) is (some(was), some(now))
      and (before.buildings.row(building), after.buildings.row(building))
        is (some(old_box), some(box))
      and eye >= now.eye_height
      and old_eye - was.eye_height == eye - now.eye_height
      and shadows.sees_past(was, old_box.item, old_eye) {
    shadows.sees_past(now, box.item, eye)
  }

  if fan_to(after, stretch) is some(now) and after.buildings.row(building) is some(box) {
    shadows.higher_eye_stays_clear(now, box.item, now.eye_height, eye)
  }
}
