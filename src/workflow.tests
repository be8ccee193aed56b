import ./samples {
  block, by, edited, point, set_building, set_point, set_tower, small_airport, tower,
}
import ./state { Status }

// Alone, neither of these hides the threshold. Together they do.
fn lower_tower() -> Change { set_tower(tower(50), tower(45)) }
fn raise_hangar() -> Change { set_building("hangar", block(500, 20), block(500, 24)) }

fn status_of(state: State, author: Str) -> Status? { state.edits.get(by(author).edit_id)?.status }

test "a lowered tower and a raised building are checked together, in either order" {
  var state = State { model: small_airport() }
  (first, second) = each((lower_tower(), raise_hangar()), (raise_hangar(), lower_tower()))
  _ = submit(edit state, first, by("first"), Moment.epoch())
  review = submit(edit state, second, by("second"), Moment.epoch())

  expect status_of(state, "first") == :applied and status_of(state, "second") == :held
  expect review is some(found) and found.would_hide[0].eye_height_needed == 49
  expect hidden.list(state.model).is_empty()
}

fn by_lead() -> Decision { Decision { by: "lea", at: Moment.epoch() } }

test "two held edits are checked together as the second is approved" {
  // Either hides the threshold, but it takes both to hide the far end.
  var state = State {
    model: edited(small_airport(), "pat", set_point("far-end", none, point(1300))),
  }

  lowered = set_tower(tower(50), tower(40))
  raised = set_building("hangar", block(500, 20), block(500, 30))
  _ = submit(edit state, lowered, by("tom"), Moment.epoch())
  _ = submit(edit state, raised, by("ada"), Moment.epoch())
  (first, second) =
    each((by("tom").edit_id, by("ada").edit_id), (by("ada").edit_id, by("tom").edit_id))
  early = review(state, second)
  expect early.would_hide.map(each => each.point) == ["threshold"]

  approve(edit state, first, review(state, first).code(), by_lead())
  expect approve(edit state, second, early.code(), by_lead()) fails :stale_review

  current = review(state, second)
  expect current.would_hide.map(each => each.point) == ["far-end", "threshold"]
  approve(edit state, second, current.code(), by_lead())
  expect hidden.list(state.model) == current.would_hide
}
