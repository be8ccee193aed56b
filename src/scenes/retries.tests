// Repeating a request with its idempotency key, and what's kept through faults.
import server/scenarios
import ../samples { block, raise_hangar, set_building }
import ./airports { open_small_airport, Team }
import ./steps { approve, submit, with_server }

with scenarios

test "whatever fails, acknowledged work is kept, and a retry doesn't repeat it" {
  with_server(() => {
    Team { lea, ada, .. } = open_small_airport()
    held = submit(ada, raise_hangar(30))
    (lead, architect) =
      (lea.with_header("idempotency-key", "a"), ada.with_header("idempotency-key", "b"))
    shed = set_building("shed", none, block(200, 5))
    (approved, added) = simulate(() => (approve(lead, held), submit(architect, shed)))

    // The edit's status, the layout and the hidden points are saved together.
    is_approved = lea.get("/edits/{held.text_at("id")}").text_at("status") == "approved"
    expect is_approved == (lea.get("/model").int_at("buildings.hangar.height") == 30)
    expect is_approved == (lea.get("/hidden").int_at("hidden.size") == 1)
    if approved.end is :status(200) { expect is_approved }
    if added.end is :status(201) { expect lea.get("/model").contains("shed") }

    expect approve(lead, held).status() == 200 and submit(architect, shed).status() == 201
    expect lea.get("/edits").int_at("edits.size") == 5
  })
}

test "someone who has left the team can't see a review again by repeating their edit" {
  with_server(() => {
    Team { lea, ada, .. } = open_small_airport()
    architect = ada.with_header("idempotency-key", "a")
    expect submit(architect, raise_hangar(30)).contains("threshold")
    expect lea.delete("/team/ada").status() == 204

    repeated = submit(architect, raise_hangar(30))
    expect repeated.status() == 409 and not repeated.contains("threshold")
  })
}
