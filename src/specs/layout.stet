// What a change has to do to the layout, and when it may be refused. Only claims use these.
part of layout

// `made` is the change `wanted`, merged with its item as this layout has it.
pub spec fn Layout.merges(self, wanted: Change, made: Change) -> Bool {
  match wanted {
    :building(asked) => made is :building(delta)
      and delta.is_merge_of(asked, @buildings.row(asked.name)?.item, items.building_keeps_both)
    :tower(asked) => made is :tower(delta)
      and delta.is_merge_of(asked, @towers.row(asked.name)?.item, items.tower_keeps_both)
    :point(asked) => made is :point(delta)
      and delta.is_merge_of(asked, @points.row(asked.name)?.item, items.point_keeps_both)
    :stretch(asked) => made is :stretch(delta)
      and delta.is_merge_of(asked, @stretches.row(asked.name)?.item, items.stretch_keeps_both)
  }
}

// This layout is `before` with one change made to it, and no other item touched.
pub spec fn Layout.follows(self, before: Layout, made: Change, stamp: Stamp) -> Bool {
  match made {
    :building(delta) => is_saved(before.buildings, @buildings, delta, stamp)
      and identical(self, Layout { ..before, buildings: @buildings, past: @past })
    :tower(delta) => is_saved(before.towers, @towers, delta, stamp)
      and identical(self, Layout { ..before, towers: @towers, past: @past })
    :point(delta) => is_saved(before.points, @points, delta, stamp)
      and identical(self, Layout { ..before, points: @points, past: @past })
    :stretch(delta) => is_saved(before.stretches, @stretches, delta, stamp)
      and identical(self, Layout { ..before, stretches: @stretches, past: @past })
  }
}

// Only the delta's row differs. It has the new item, and the stamp unless the item was already so.
spec fn is_saved<T: Equal + Copy + Owned>(
  was: store.Table<Text, Stamped<T>>,
  now: store.Table<Text, Stamped<T>>,
  delta: Delta<T>,
  stamp: Stamp,
) -> Bool {
  was.row(delta.name)?.item == delta.from and every name: Text {
    if name == delta.name and delta.to != delta.from {
      now.row(name)?.item == delta.to
        and (now.row(name) is none or now.row(name)?.last_change == stamp)
    } else {
      now.row(name) == was.row(name)
    }
  }
}

pub spec fn Past.is_sound(self) -> Bool {
  @buildings.is_sound() and @towers.is_sound() and @points.is_sound() and @stretches.is_sound()
}

// It's `before` with one more change remembered.
pub spec fn Past.follows(self, before: Past, made: Change) -> Bool {
  match made {
    :building(delta) => @buildings.follows(before.buildings, delta)
      and identical(self, Past { ..before, buildings: @buildings })
    :tower(delta) =>
      @towers.follows(before.towers, delta) and identical(self, Past { ..before, towers: @towers })
    :point(delta) =>
      @points.follows(before.points, delta) and identical(self, Past { ..before, points: @points })
    :stretch(delta) => @stretches.follows(before.stretches, delta)
      and identical(self, Past { ..before, stretches: @stretches })
  }
}

// The change's name now belongs to an item that has never been as its `from` has it.
pub spec fn Layout.rules_out(self, wanted: Change) -> Bool {
  match wanted {
    :building(asked) => @past.buildings.rules_out(asked, @buildings.row(asked.name)?.item)
    :tower(asked) => @past.towers.rules_out(asked, @towers.row(asked.name)?.item)
    :point(asked) => @past.points.rules_out(asked, @points.row(asked.name)?.item)
    :stretch(asked) => @past.stretches.rules_out(asked, @stretches.row(asked.name)?.item)
  }
}

// If the change is a removal, its item was in `before`, and isn't in this layout.
pub spec fn Layout.honors_removal(self, before: Layout, change: Change) -> Bool {
  match change {
    :building(delta) => delta.to is not none or is_removed(before.buildings, @buildings, delta.name)
    :tower(delta) => delta.to is not none or is_removed(before.towers, @towers, delta.name)
    :point(delta) => delta.to is not none or is_removed(before.points, @points, delta.name)
    :stretch(delta) => delta.to is not none or is_removed(before.stretches, @stretches, delta.name)
  }
}

spec fn is_removed<T: Copy + Owned>(
  was: store.Table<Text, Stamped<T>>,
  now: store.Table<Text, Stamped<T>>,
  name: Text,
) -> Bool {
  was.row(name) is not none and now.row(name) is none
}

// The only grounds on which a layout refuses a change.
pub spec fn Layout.has_grounds(self, wanted: Change, refusal: Refusal) -> Bool {
  match (wanted, refusal) {
    (_, :conflict) if @rules_out(wanted) => true
    (:building(asked), :conflict) =>
      asked.conflicts(@buildings.row(asked.name)?.item, items.buildings_clash)
    (:tower(asked), :conflict) => asked.conflicts(@towers.row(asked.name)?.item, items.towers_clash)
    (:point(asked), :conflict) => asked.conflicts(@points.row(asked.name)?.item, items.points_clash)
    (:stretch(asked), :conflict) =>
      asked.conflicts(@stretches.row(asked.name)?.item, items.stretches_clash)
    (:building(asked), :unknown_item) => lacks_item(@buildings, asked)
    (:tower(asked), :unknown_item) => lacks_item(@towers, asked)
    (:point(asked), :unknown_item) => lacks_item(@points, asked)
    (:stretch(asked), :unknown_item) => lacks_item(@stretches, asked)
    (_, :too_many_items) => @is_too_full_for(wanted)
    (:tower(asked), :tower_in_use) => asked.to is none and @uses_tower(asked.name)
    (:point(asked), :unknown_tower) => asked.to is some(point) and @towers.row(point.tower) is none
    (:stretch(asked), :unknown_tower) =>
      asked.to is some(stretch) and @towers.row(stretch.tower) is none
    else => false
  }
}

spec fn Layout.uses_tower(self, tower: Text) -> Bool {
  any name: Text {
    (@points.row(name) is some(point) and point.item.tower == tower)
      or (@stretches.row(name) is some(stretch) and stretch.item.tower == tower)
  }
}

// The item isn't there, and the change asks for no new version of it.
spec fn lacks_item<T: Equal + Copy + Owned>(
  rows: store.Table<Text, Stamped<T>>,
  asked: Delta<T>,
) -> Bool {
  rows.row(asked.name) is none and (asked.to is none or asked.to == asked.from)
}

// The limits are README.md's, written out so that a slip in the code's constants is caught.
pub spec fn Layout.is_too_full_for(self, change: Change) -> Bool {
  match change {
    :building(asked) => lacks_room(@buildings, asked, 2_000)
    :tower(asked) => lacks_room(@towers, asked, 100)
    :point(asked) => lacks_room(@points, asked, 5_000)
    :stretch(asked) => lacks_room(@stretches, asked, 500)
  }
}

spec fn lacks_room<T: Copy + Owned>(
  rows: store.Table<Text, Stamped<T>>,
  asked: Delta<T>,
  limit: Int,
) -> Bool {
  asked.to is not none and rows.row(asked.name) is none and rows.size() >= limit
}

// Every point and stretch has its tower. Otherwise it would have no sightline, and never be hidden.
pub spec fn Layout.has_every_tower(self) -> Bool {
  for_points = every point: Text {
    if @points.row(point) is some(row) { @towers.row(row.item.tower) is not none }
  }

  for_points and every stretch: Text {
    if @stretches.row(stretch) is some(row) { @towers.row(row.item.tower) is not none }
  }
}
