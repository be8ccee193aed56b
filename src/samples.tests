// A small airport for tests, along one line. The tower is at 0, and the runway is to its east.
import ./geometry { Building, Coordinate, Footprint, Height, Position }
import ./items { Change, Delta, Name, Point, Tower }
import ./layout { Stamp }

pub fn tower(eye_height: Height) -> Tower {
  Tower { position: Position { x: 0, y: 0 }, eye_height }
}

pub fn point(x: Coordinate) -> Point {
  Point {
    surface: "Runway 09",
    position: Position { x, y: 0 },
    height: 0,
    tower: "main",
    required: true,
  }
}

// With its east wall at 500, this hides a point at 1,000 from an eye of up to twice its height.
pub fn block(east: Coordinate, height: Height) -> Building {
  Building { footprint: Footprint { west: east - 50, east, south: -50, north: 50 }, height }
}

pub fn set_tower(from: Tower?, to: Tower?, name: Name = "main") -> Change {
  :tower(Delta { name, from, to })
}

pub fn set_point(name: Name, from: Point?, to: Point?) -> Change {
  :point(Delta { name, from, to })
}

pub fn set_building(name: Name, from: Building?, to: Building?) -> Change {
  :building(Delta { name, from, to })
}

pub fn by(author: Str) -> Stamp { Stamp { edit_id: "edit of {author}", author } }
