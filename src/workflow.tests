import ./samples { block, by, set_building, set_tower, small_airport, tower }
import ./state { Status }

// Alone, neither of these hides the threshold. Together they do.
fn lower_tower() -> Change { set_tower(tower(50), tower(45)) }
fn raise_hangar() -> Change { set_building("hangar", block(500, 20), block(500, 24)) }

fn status_of(state: State, author: Str) -> Status? { state.edits.get(by(author).edit_id)?.status }

test "a lowered tower and a raised building are checked together, in either order" {
  var state = State { model: small_airport() }
  (first, second) = each((lower_tower(), raise_hangar()), (raise_hangar(), lower_tower()))
  _ = submit(edit state, first, by("first"), Moment.epoch())
  review = submit(edit state, second, by("second"), Moment.epoch())

  expect status_of(state, "first") == :applied and status_of(state, "second") == :held
  expect review is some(found) and found.would_hide[0].eye_height_needed == 49
  expect hidden.list(state.model).is_empty()
}
