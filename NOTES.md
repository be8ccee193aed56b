# Notes

## Open questions for the owner
None.

## Rules that must always hold
README.md says what it means to hide something *further*, and to *release* it.

1. No required point or stretch is hidden further or released without the lead designer's approval, and the review that they approve names it.
2. Edits are always checked together, such as a lowered tower and a raised building, whichever arrives first.
3. What's listed as hidden is what a complete recheck would give. A spot of a stretch is in a listed part exactly when it's hidden, however narrow the shadow.
4. Every building that hides a point or a spot is named, including ones behind the first, and no other is.
5. The eye height that's given for a point or a stretch clears all of it, and nothing lower does.
6. The lead never approves something other than what they were shown.
7. The lead can read the reviews of a new building's boxes once and approve them in any order, and the same parts of the runway end up listed. Rule 6 outranks this one.
8. An approval that's refused changes nothing, and the edit stays held.
9. Nobody's edit is lost, whether to a colleague's edit or to a crash.
10. When a designer is told that their removal went in, the item was there and now it's gone.
11. If the item that a designer read is replaced by one that has never been just like it, their edit doesn't change that one.

## Other rules that a user would notice
- A point is a spot on a runway or a taxiway, and names one tower. A spot that two towers have to see is entered as two points.
- Buildings are boxes along the site's grid, and are solid from the roof down. An angled building is entered as several boxes that cover it. Terrain and the earth's curve are left out.
- A point that lies on a roof is hidden from any height, so a taxiway's points have to be at least 1 mm above its deck.
- A line of sight that only grazes a roof, a wall or a corner is blocked. A tower blocks nothing unless it's also entered as a building.
- A point's `eye_height_needed` is null if the point is in a building or on its surface, since no height would do. It may be higher than a tower can be set.
- Positions are within 100 km of the origin on each axis, and heights are from -1 km to 10 km. An item's name is 1 to 64 of a-z, 0-9, - and _.
- A lead's own edits are held like anyone's, and they may approve them.
- Adding or moving a required point to a hidden spot is held, and so is making a hidden point required.
- An edit that releases a point is held whether the point is seen or already hidden. Until it's approved the point stays required, and other edits are held on its account.
- Moving a required point to a spot that's seen, and removing an optional point, go in at once.
- Giving a required point or stretch to another tower releases it, whether or not that tower sees it. One that's optional as the model stands isn't released, even if the same edit makes it required.
- After an approval, an edit is held again if it adds a blocker to that point, moves it to another hidden spot, or leaves the eye further below what a blocker needs.
- Once a point is approved as in a building or on its roof or walls, no eye height or change to that building can be worse for it, so none is held on that account.
- A held edit's `would_hide`, and an edit's `hid`, also list the optional points that it hides or hides further.
- A stretch is straight, and names one tower. It may share its name with a point. Ends with the same x and y get 400.
- Only a stretch's spots are watched, and each is hidden by the same rule as a point. A shadow that falls wholly between two spots hides nothing, and isn't an obstruction.
- For a stretch, and for each of its blockers, `eye_height_needed` is null if no eye up to and including 10 km would do. Null is further than any number, and no further than null. So once that's approved, a lower eye or a change to that building is held on its account only if it hides another spot.
- Each building is judged by itself. An edit is held if a building comes to hide a spot of a required stretch, even if another building already hides that spot, or fewer spots are hidden in all.
- Any change to a required stretch's `line` releases it, even one that lengthens it, raises it or swaps its ends. Changing its `surface` goes in at once.
- `would_hide_stretches` and `hid_stretches` also list optional stretches. An edit from before there were stretches has `hid_stretches` `[]`.
- A stretch's blocker keeps its `caused_by` for as long as it hides any of the stretch, even if the stretch gets another `line` or tower.
- A held edit isn't part of the model, so later edits aren't checked against it. It's checked against them whenever it's shown or approved. It stays held until someone decides, even if it would no longer hide or release anything, or its author has left.
- A review code stands for what its own edit does: the change, each point and stretch that it hides further, and the buildings that it hides them further behind. Another approval makes it stale only by changing what the review shows of those, other than who edited them. Rule 6 outranks rule 7, so that includes the eye height shown, and holds even if the edit would now hide less.
- An edit that goes in at once makes a code stale if it alters one of those items or their towers, even if it's then undone. A review's other blockers never do, whatever kind of edit is held.
- `caused_by` is the edit that first put that building in that point's way, and names its author, not its approver. The latest edits of the building, the tower and the point are shown beside it.
- A footprint, a position or a `line` is merged as one field. A removal conflicts with any change that its author hadn't seen. An edit whose `from` and `to` are the same gets 400.
- A held edit's `from` is the item as it stood when the edit was held, and that's what is compared with an item that has since taken its name. Its `conflict` ends if that item comes to be just so.
- Removing an item that isn't in the model gets 409 `unknown_item` and leaves no record, even if a colleague has just removed it. A held removal whose item has gone shows that as its `refusal`, and can't be approved. Changing an item that isn't there gets `conflict`.
- An old record whose `change` has neither `from` nor `to` is of a removal that removed nothing. It stays as it is.
- A tower can't be removed while it watches a point or a stretch.
- An edit that would go over one of the model's limits gets 409, and isn't held. That includes the limit of 25,000 obstructions, which points and stretches share, and which counts those of optional ones too.
- Every edit is kept for good, with no quota, since the lead chooses who has a role.
- Anyone can make an account, but it shows nothing until a lead gives it a role. Names that look alike are allowed. Accounts can't be renamed or deleted, and passwords can't be changed.
- Signing up with an @ in the name gets 400, since the service can't confirm whose email address that is.
- The last lead can't step down. A lost lead is replaced by starting the server with a new `LEAD_NAME` and `LEAD_PASSWORD`. If any account already has that name, in any case of letters, the server adds no lead. It warns that `LEAD_PASSWORD` changed nothing, even if that's unset or is the account's own.
