// The team, and the airports that scenes start from.
import server/scenarios { TestClient }
import ../full_size { apron_tower, runway, threshold }
import ../samples { block, point, set_building, set_point, set_stretch, set_tower, tower }
import ./steps { hire, log_in, submit }

// Lea is the lead, Ada an architect, Pat a planner, and Tom is on the tower team.
pub data Team { lea: TestClient, ada: TestClient, pat: TestClient, tom: TestClient }

pub fn hire_team() -> Team {
  lea = log_in("lea")
  ada = hire(lea, "ada", "architect")
  pat = hire(lea, "pat", "planner")
  tom = hire(lea, "tom", "tower_team")
  Team { lea, ada, pat, tom }
}

// It has a tower, a required point and a building. The eye at 50 sees the threshold over a hangar
// of 20, and would down to 41.
pub fn open_small_airport() -> Team {
  team = hire_team()
  expect submit(team.tom, set_tower(none, tower(50))).status() == 201
  expect submit(team.pat, set_point("threshold", none, point(1000))).status() == 201
  expect submit(team.ada, set_building("hangar", none, block(500, 20))).status() == 201
  team
}

// It has just a tower whose eye is at 50 m, and the required point `threshold`.
pub fn open_full_size_with_point() -> Team {
  team = hire_team()
  expect submit(team.tom, set_tower(none, tower(50_000))).status() == 201
  expect submit(team.pat, set_point("threshold", none, threshold())).status() == 201
  team
}

// It has just a tower whose eye is at 45 m, and the required stretch `runway`.
pub fn open_full_size_with_stretch() -> Team {
  team = hire_team()
  expect submit(team.tom, set_tower(none, tower(45_000))).status() == 201
  expect submit(team.pat, set_stretch("runway", none, runway())).status() == 201
  team
}

// The tower `main` watches the runway and the threshold from 45 m, and `apron` sees both too.
pub fn open_full_size_with_two_towers() -> Team {
  team = open_full_size_with_stretch()
  expect submit(team.tom, set_tower(none, apron_tower(), "apron")).status() == 201
  expect submit(team.pat, set_point("threshold", none, threshold())).status() == 201
  team
}
