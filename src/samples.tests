// Short ways for tests to make items and changes, and a small airport along one line, whose tower
// is at 0 and whose runway is to its east. full_size.tests has the items of a real-sized one.
import ./geometry { Building, Coordinate, Footprint, Height, Position }
import ./items { Change, Delta, Name, Point, Stretch, Tower }
import ./layout { Stamp }
import ./model { Model }
import ./shadows { End, Line }

pub fn tower(eye_height: Height) -> Tower {
  Tower { position: Position { x: 0, y: 0 }, eye_height }
}

pub fn point(x: Coordinate) -> Point {
  Point {
    surface: "Runway 09",
    position: Position { x, y: 0 },
    height: 0,
    tower: "main",
    required: true,
  }
}

// With its east wall at 500, this hides a point at 1,000 from an eye of up to twice its height.
pub fn block(east: Coordinate, height: Height) -> Building {
  Building { footprint: Footprint { west: east - 50, east, south: -50, north: 50 }, height }
}

pub fn box(
  west: Coordinate,
  east: Coordinate,
  south: Coordinate,
  north: Coordinate,
  height: Height,
) -> Building {
  Building { footprint: Footprint { west, east, south, north }, height }
}

pub type Place = (Coordinate, Coordinate, Height)

pub fn line(start: Place, end: Place) -> Line {
  Line {
    start: End { x: start.0, y: start.1, height: start.2 },
    end: End { x: end.0, y: end.1, height: end.2 },
  }
}

pub fn stretch(watched: Line, required: Bool = true) -> Stretch {
  Stretch { surface: "Runway 09", line: watched, tower: "main", required }
}

// At right angles to the small airport's line. Its spot 200 is where `point(x)` is.
pub fn crossway(x: Coordinate, required: Bool = true) -> Stretch {
  stretch(line((x, -200, 0), (x, 200, 0)), required)
}

pub fn set_tower(from: Tower?, to: Tower?, name: Name = "main") -> Change {
  :tower(Delta { name, from, to })
}

pub fn set_point(name: Name, from: Point?, to: Point?) -> Change {
  :point(Delta { name, from, to })
}

pub fn set_stretch(name: Name, from: Stretch?, to: Stretch?) -> Change {
  :stretch(Delta { name, from, to })
}

pub fn set_building(name: Name, from: Building?, to: Building?) -> Change {
  :building(Delta { name, from, to })
}

pub fn by(author: Str) -> Stamp { Stamp { edit_id: "edit of {author}", author } }

pub fn edited(model: Model, author: Str, change: Change) -> Model {
  model.with_change(change, by(author)).0
}

// An eye at 50 sees the threshold over a hangar of 20, and would down to 41.
pub fn small_airport() -> Model {
  var model = edited(Model(), "tom", set_tower(none, tower(50)))
  model = edited(model, "pat", set_point("threshold", none, point(1000)))
  edited(model, "ada", set_building("hangar", none, block(500, 20)))
}

// From 25 up, it hides the small airport's threshold.
pub fn raise_hangar(height: Height) -> Change {
  set_building("hangar", block(500, 20), block(500, height))
}

// Generated edits have few values to choose from, so that they meet each other.
pub type Few = Int where 0 <= it <= 2
pub type Level = Int where 0 <= it <= 6
