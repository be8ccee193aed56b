# Reviews

## 2027-01-08, of cda15a6

**No bug was found.**

### What was tried
All of it went to the built program, over HTTP.
- About 63,000 random steps of edits, approvals with old codes, and restarts, on a grid so small that grazes and ties are common. A separate model in exact fractions agreed on every merge, hold, blocker, hidden spot and needed height, and codes went stale just when README.md says.
- The pier's boxes approved by two leads at once across a crash, 30 boxes approved at once with their first codes, and six crashes during concurrent edits.
- Strangers, wrong roles, a dismissed designer, repeated and reused idempotency keys, misspelled and doubled JSON fields, odd numbers, names and surfaces, and the site's far corners.
- 2,000 buildings, 5,000 points, 500 stretches and 25,000 obstructions, with 64-character names. Sending, reviewing or approving a tower's edit took at most 0.6 s.
- Filling 512 MB with history. The 507 came after 771 large edits, paging still gave every edit in order, and a restart with more memory took the edit.
- Each data file cut short, altered or missing, a linked data folder, and a second server on one folder. The server either had every edit that was checked, or refused to start.
- Data saved by 335cf2e and 96ddd30. It opened with the same history, and its held edits could be read again and approved.

### For the owner to decide
Each was seen, and the program's rules allow it. Tower `main` is at (0, 0) with its eye at 45000, and `threshold` is a required point at (1000000, 0), height 0. A building is (west, east, south, north, height).

1. **Should moving a required point take the lead?** A planner moves `threshold` to (1000, 0): 201. An architect adds `hangar` (400000, 500000, -50000, 50000, 30000): 201. The real threshold is now out of sight, `GET /hidden` is empty, and no lead was asked. An earlier ticket wanted such moves to go in at once, but moving a required stretch has since come to need approval.
2. **Should a building that's approved as needing null be free to grow?** The lead approves `deck` (999000, 1001000, -1000, 1000, 0), whose roof only touches `threshold`. An architect makes it (100000, 1001000, -100000, 100000, 90000): 201, with `hid` `[]`. Before, raising the point by 1 mm would have cleared it. Now it's inside a 90 m block. An earlier ticket settled that raising such a building isn't held. Widening it isn't either.
3. **Should approving a tower's edit send the lead back to read the held buildings?** This is NOTES.md's open question, and it arises even when the building's figures don't change. Take the required stretch from (-1500000, 800000, 0) to (1500000, 800000, 0), with `pier-1` (6000, 19000, 200000, 210000, 44000) approved. Lowering the eye to 44999 and adding `pier-2` (19000, 32000, 210000, 220000, 44000) are both held. Once the eye is approved, `pier-2`'s first code gets 409 `stale_review`, though it hides the same spots and needs the same height. The ticket says that another approval isn't by itself a reason, but the eye height that was shown did change.
4. **Should look-alike account names be refused?** With a lead called `lea`, anyone can sign up as `lеa`, with a Cyrillic е. It has no access until a lead gives it a role, but from then on its name looks just like the lead's.
