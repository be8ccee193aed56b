// The airport's buildings, towers, points and stretches, each with the edit that last changed it.
import json { Json }
import server/store
import ./geometry { Building, Sightline }
import ./items { Change, Delta, Point, Refusal, Stretch, Tower }
import ./lives { Lives }
import ./shadows { Fan }

part specs/layout

pub const max_buildings = 2_000
pub const max_towers = 100
pub const max_points = 5_000
pub const max_stretches = 500

// An edit's id, and the name of the designer who made it.
pub data Stamp is Json { edit_id: Text, author: Text }

pub data Stamped<T> { item: T, last_change: Stamp }

pub data Past {
  buildings: Lives<Building> = Lives(),
  towers: Lives<Tower> = Lives(),
  points: Lives<Point> = Lives(),
  stretches: Lives<Stretch> = Lives(),
}

pub Past is store.Tables

// Each table is by name.
pub type Layout {
  pub readonly buildings: store.Table<Text, Stamped<Building>> = store.Table(),
  pub readonly towers: store.Table<Text, Stamped<Tower>> = store.Table(),
  pub readonly points: store.Table<Text, Stamped<Point>> = store.Table(),
  pub readonly stretches: store.Table<Text, Stamped<Stretch>> = store.Table(),
  pub readonly past: Past = Past {},
}

pub Layout is store.Tables

pub fn Layout.new() -> Layout { Layout {} }

pub fn Layout.building(self, name: Str) -> Building? { @buildings.get(name)?.item }
pub fn Layout.tower(self, name: Str) -> Tower? { @towers.get(name)?.item }
pub fn Layout.point(self, name: Str) -> Point? { @points.get(name)?.item }
pub fn Layout.stretch(self, name: Str) -> Stretch? { @stretches.get(name)?.item }

pub fn Layout.is_point_required(self, point_name: Str) -> Bool {
  @point(point_name)?.required == true
}

pub fn Layout.is_stretch_required(self, name: Str) -> Bool { @stretch(name)?.required == true }

// The line to a point from the eye in its tower.
pub fn Layout.sightline(self, point_name: Str) -> Sightline? {
  point = try @point(point_name)
  tower = try @tower(point.tower)
  Sightline {
    eye: tower.position,
    eye_height: tower.eye_height,
    target: point.position,
    target_height: point.height,
  }
}

// The lines to all of a stretch's spots from the eye in its tower.
pub fn Layout.fan(self, stretch_name: Str) -> Fan? {
  stretch = try @stretch(stretch_name)
  tower = try @tower(stretch.tower)
  Fan { eye: tower.position, eye_height: tower.eye_height, line: stretch.line }
}

// Merges a change with what others have done since its author looked. Returns the change as it was
// made, which is from the item as it stood.
pub fn Layout.apply(edit self, change: Change, stamp: Stamp) -> Change {
  claim if succeeds {
    (old self).merges(change, result) and @follows(old self, result, stamp)
  }

  claim if (old self).rules_out(change) { fails Refusal.conflict }
  claim if succeeds and (old @past).is_sound() {
    @past.is_sound() and @past.follows(old @past, result)
  }

  claim if succeeds { @honors_removal(old self, result) }
  claim if succeeds { not (old self).is_too_full_for(result) }
  claim if succeeds and (old self).has_every_tower() { @has_every_tower() }
  claim if (old self).has_every_tower() {
    if fails refusal { (old self).has_grounds(change, refusal) }
  }

  if @is_of_another_item(change) { fail Refusal.conflict }
  match change {
    :building(wanted) => {
      made = wanted.rebased(@building(wanted.name), items.merge_building)
      save(edit @buildings, made, stamp, max_buildings)
      @past.buildings.record(made)
      :building(made)
    }
    :tower(wanted) => {
      made = wanted.rebased(@tower(wanted.name), items.merge_tower)
      if made.to is none and @is_watching(made.name) { fail Refusal.tower_in_use }
      save(edit @towers, made, stamp, max_towers)
      @past.towers.record(made)
      :tower(made)
    }
    :point(wanted) => {
      made = wanted.rebased(@point(wanted.name), items.merge_point)
      if made.to is some(point) and not @towers.has(point.tower) { fail Refusal.unknown_tower }
      save(edit @points, made, stamp, max_points)
      @past.points.record(made)
      :point(made)
    }
    :stretch(wanted) => {
      made = wanted.rebased(@stretch(wanted.name), items.merge_stretch)
      if made.to is some(stretch) and not @towers.has(stretch.tower) { fail Refusal.unknown_tower }
      save(edit @stretches, made, stamp, max_stretches)
      @past.stretches.record(made)
      :stretch(made)
    }
  }
}

fn Layout.is_of_another_item(self, change: Change) -> Bool {
  match change {
    :building(wanted) => @past.buildings.is_of_another_item(wanted, @building(wanted.name))
    :tower(wanted) => @past.towers.is_of_another_item(wanted, @tower(wanted.name))
    :point(wanted) => @past.points.is_of_another_item(wanted, @point(wanted.name))
    :stretch(wanted) => @past.stretches.is_of_another_item(wanted, @stretch(wanted.name))
  }
}

fn save<T: Equal + Copy + Owned>(
  edit rows: store.Table<Text, Stamped<T>>,
  made: Delta<T>,
  stamp: Stamp,
  limit: Int,
) {
  if made.to == made.from { return }  // Repeating a colleague's change doesn't make it yours.
  item = made.to else return rows.remove(made.name)
  if made.from is none and rows.size() >= limit { fail Refusal.too_many_items }
  rows.put(made.name, Stamped { item, last_change: stamp })
}

// The names of the points that a tower watches.
pub fn Layout.points_watched_by(self, tower: Str) -> List<Text> {
  @points.all().keys().filter(name => @point(name) is some(point) and point.tower == tower)
}

pub fn Layout.stretches_watched_by(self, tower: Str) -> List<Text> {
  @stretches.all().keys().filter(name => @stretch(name) is some(each) and each.tower == tower)
}

fn Layout.is_watching(self, tower: Str) -> Bool {
  not @points_watched_by(tower).is_empty() or not @stretches_watched_by(tower).is_empty()
}
