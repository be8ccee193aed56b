# Notes

## Open questions for the owner
- **What is an "observation point"?** Here it's a spot on a runway or a taxiway that a tower watches. Planners move those, and the tower team moves towers and sets their eye height.
- **With several towers, which has to see a point?** Here each point names one. A spot that two towers have to see is entered as two points.
- **Should it take the lead to drop a requirement?** Here a planner may remove a point or make it optional at once, since that hides nothing. A building can then hide that spot without being held.
- **Are boxes along the site's grid enough?** Here they can't be rotated, and are solid from the roof down. An angled building is entered as several boxes that cover it, and nothing is seen under a bridge. Terrain and the earth's curve are left out.

## Rules that must always hold
1. Nobody hides a required point without the lead designer's approval.
2. A lowered tower and a raised building are always checked together, whichever edit arrives first.
3. The list of hidden points is what a complete recheck would give.
4. Every building that blocks a point is named, including ones behind the first, and no other is.
5. The eye height that we're told will clear a point does clear it, and nothing lower does.
6. The lead never approves something other than what they were shown.
7. Nobody's edit is lost, whether to a colleague's edit or to a crash.
