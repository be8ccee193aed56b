# Notes

## Open questions for the owner
None.

## Rules that must always hold
README.md says what it means to hide something *further*, and to *release* it.

1. No required point or stretch is hidden further or released without the lead designer's approval, and the review that they approve names it.
2. Edits are always checked together, such as a lowered tower and a raised building, whichever arrives first.
3. What's listed as hidden is what a complete recheck would give. A spot of a stretch is in a listed part exactly when it's hidden, however narrow the shadow.
4. Every building that hides a point or a spot is named, including ones behind the first, and no other is.
5. The eye height that's given for a point or a stretch clears all of it, and nothing lower does.
6. The lead never approves something other than what they were shown.
7. The lead can read the reviews of a new building's boxes once and approve them in any order, and the same parts of the runway end up listed. Rule 6 outranks this one.
8. An approval that's refused changes nothing, and the edit stays held.
9. Nobody's edit is lost, whether to a colleague's edit or to a crash.
10. When a designer is told that their removal went in, the item was there and now it's gone.
11. If the item that a designer read is replaced by one that has never been just like it, their edit doesn't change that one.

## Other rules that a user would notice

Lines of sight:
- Buildings are boxes along the site's grid, and are solid from the roof down. An angled building is entered as several boxes that cover it. Terrain and the earth's curve are left out, and a tower blocks nothing unless it's also entered as a building.
- A line of sight that only grazes a roof, a wall or a corner is blocked. A point that's in a building or on its surface is hidden from any height, so a taxiway's points have to be at least 1 mm above its deck.
- A point's `eye_height_needed` may be higher than a tower can be set.
- Only a stretch's spots are watched. A shadow that falls wholly between two spots hides nothing, and isn't an obstruction.
- `caused_by` names the edit's author, not its approver. A blocker keeps it for as long as it hides any of the stretch, even if the stretch gets another `line` or tower.

Items and edits:
- Positions are within 100 km of the origin on each axis, and heights are from -1 km to 10 km. A stretch whose ends have the same x and y gets 400.
- An item's name is 1 to 64 of a-z, 0-9, - and _. Items of different kinds may share one.
- A place that two towers have to see is entered twice. A tower can't be removed while it watches a point or a stretch.
- A footprint, a position or a `line` is merged as one field. A removal conflicts with any change that its author hadn't seen. An edit whose `from` and `to` are the same gets 400.
- Removing an item that isn't in the model gets 409 `unknown_item` and leaves no record, even if a colleague has just removed it. Changing an item that isn't there gets `conflict`.
- An edit that would go over one of the model's limits gets 409, and isn't held. The obstructions of optional points and stretches count too.
- There's no quota of edits, since the lead chooses who has a role.

Holding and approving:
- A lead's own edits are held like anyone's, and they may approve them.
- A release is held whether the point or stretch is seen or already hidden, and whether or not its new tower sees it.
- Each building is judged by itself. An edit is held if a building comes to hide a spot of a required stretch, even if another building already hides that spot, or fewer spots are hidden in all.
- A stretch's blocker needs null if no eye up to and including 10 km would clear it. Null is further than any number, and no further than null. So once that's approved, a lower eye or a change to that building is held on its account only if it hides another spot.
- `would_hide` and `hid`, and their twins for stretches, also list the optional ones that an edit hides further.
- A held edit isn't part of the model, so later edits aren't checked against it, and what it would release stays required. It stays held until someone decides, even if it would no longer hide or release anything, or its author has left.
- A held edit's `from` is the item as it stood when the edit was held, and that's what is compared with an item that has since taken its name. Its `conflict` ends if that item comes to be just so.
- A code doesn't go stale because its review shows another editor for an item, or because of an edit to a blocker that the held edit hides nothing further behind.

Accounts:
- Accounts can't be renamed or deleted, and their names may look alike. Signing up with an @ in the name gets 400, since the service can't confirm whose email address that is.
- The last lead can't step down.
- If any account has the name in `LEAD_NAME`, in any case of letters, the server adds no lead. It warns even if `LEAD_PASSWORD` is unset or is the account's own.
