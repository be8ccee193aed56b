// The items of an airport of a real size, for the tests whose figures are the owner's.
import ./geometry { Building, Coordinate, Height, Position }
import ./items { Change, Point, Stretch, Tower }
import ./samples { box, line, point, set_building, set_point, set_stretch, stretch }
import ./shadows { Line }

// It's 1 km east of the tower.
pub fn threshold() -> Point { point(1_000_000) }

// At its usual height, this hides the threshold from an eye of up to 60 m.
pub fn hangar(height: Height = 30_000) -> Building {
  box(400_000, 500_000, -50_000, 50_000, height)
}

pub fn add_hangar() -> Change { set_building("hangar", none, hangar()) }
pub fn remove_threshold() -> Change { set_point("threshold", threshold(), none) }

pub fn make_optional() -> Change {
  set_point("threshold", threshold(), Point { ..threshold(), required: false })
}

// It passes 800 m north of the tower.
pub fn centreline(east: Coordinate = 1_500_000) -> Line {
  line((-1_500_000, 800_000, 0), (east, 800_000, 0))
}

pub fn runway(east: Coordinate = 1_500_000) -> Stretch { stretch(centreline(east)) }

// At its usual height, this hides the runway's spots `behind_core` from an eye at 45 m.
pub fn core(height: Height = 44_000) -> Building { box(6000, 19_000, 200_000, 210_000, height) }

pub const behind_core: (Int, Int) = (1_522_858, 1_576_000)

pub fn add_core() -> Change { set_building("core", none, core()) }

// A second tower, 100 m from the runway.
pub fn apron_tower() -> Tower {
  Tower { position: Position { x: 0, y: 700_000 }, eye_height: 20_000 }
}

pub fn hand_over_threshold() -> Change {
  set_point("threshold", threshold(), Point { ..threshold(), tower: "apron" })
}

pub fn hand_over_runway() -> Change {
  set_stretch("runway", runway(), Stretch { ..runway(), tower: "apron" })
}
