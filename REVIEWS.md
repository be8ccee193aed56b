# Reviews

## 2027-01-08, of cda15a6

**No bug was found.**

### What was tried
All of it went to the built program, over HTTP.
- About 63,000 random steps of edits, approvals with old codes, and restarts, on a grid so small that grazes and ties are common. A separate model in exact fractions agreed on every merge, hold, blocker, hidden spot and needed height, and codes went stale just when README.md says.
- The pier's boxes approved by two leads at once across a crash, 30 boxes approved at once with their first codes, and six crashes during concurrent edits.
- Strangers, wrong roles, a dismissed designer, repeated and reused idempotency keys, misspelled and doubled JSON fields, odd numbers, names and surfaces, and the site's far corners.
- 2,000 buildings, 5,000 points, 500 stretches and 25,000 obstructions, with 64-character names. Sending, reviewing or approving a tower's edit took at most 0.6 s.
- Filling 512 MB with history. The 507 came after 771 large edits, paging still gave every edit in order, and a restart with more memory took the edit.
- Each data file cut short, altered or missing, a linked data folder, and a second server on one folder. The server either had every edit that was checked, or refused to start.
- Data saved by 335cf2e and 96ddd30. It opened with the same history, and its held edits could be read again and approved.

### For the owner to decide
Each was seen, and the program's rules allow it. Tower `main` is at (0, 0) with its eye at 45000, and `threshold` is a required point at (1000000, 0), height 0. A building is (west, east, south, north, height).

1. **Should moving a required point take the lead?** A planner moves `threshold` to (1000, 0): 201. An architect adds `hangar` (400000, 500000, -50000, 50000, 30000): 201. The real threshold is now out of sight, `GET /hidden` is empty, and no lead was asked. An earlier ticket wanted such moves to go in at once, but moving a required stretch has since come to need approval.
2. **Should a building that's approved as needing null be free to grow?** The lead approves `deck` (999000, 1001000, -1000, 1000, 0), whose roof only touches `threshold`. An architect makes it (100000, 1001000, -100000, 100000, 90000): 201, with `hid` `[]`. Before, raising the point by 1 mm would have cleared it. Now it's inside a 90 m block. An earlier ticket settled that raising such a building isn't held. Widening it isn't either.
3. **Should approving a tower's edit send the lead back to read the held buildings?** This is NOTES.md's open question, and it arises even when the building's figures don't change. Take the required stretch from (-1500000, 800000, 0) to (1500000, 800000, 0), with `pier-1` (6000, 19000, 200000, 210000, 44000) approved. Lowering the eye to 44999 and adding `pier-2` (19000, 32000, 210000, 220000, 44000) are both held. Once the eye is approved, `pier-2`'s first code gets 409 `stale_review`, though it hides the same spots and needs the same height. The ticket says that another approval isn't by itself a reason, but the eye height that was shown did change.
4. **Should look-alike account names be refused?** With a lead called `lea`, anyone can sign up as `lеa`, with a Cyrillic е. It has no access until a lead gives it a role, but from then on its name looks just like the lead's.

## 2027-01-08, of 6d7094c

**No bug was found.** The code is the same as in the review above, so this one tried other things.

### What was tried
All of it went to the built program, over HTTP.
- About 45 odd account names and 11 odd `LEAD_NAME`s, one an email address. Each was refused, or could be taken off the team. Two leads dismissed each other at once 200 times, and one was always left.
- The largest model with diagonal sightlines, at the scale of the whole site, and with names and surfaces that JSON has to escape (18 MB replies). A tower's edit or approval took at most 0.8 s.
- That model under load. 48 reviews at once were all answered, and so were 40 in 512 MB. Of 60 tower edits at once, the 7 that waited 30 s got 503 and weren't saved.
- A history of 240,000 edits, 60,000 of them held. It took about 160 bytes an edit, restarted in 0.7 s and paged in order, and a code from before it all was still good.
- Eight clients retrying by idempotency key through six kills and six SIGTERMs. Each of 6,724 edits was recorded once.
- A data file that can't grow. The edit got 507, and went in once there was room, with no restart.
- Full memory, with and without idempotency keys. Logins and reads went on, and the server restarted in the same memory. But see 3 below.
- Approving held edits while paging through them, odd queries and cursors, a `to` that isn't an object, two architects' identical held edits, a dismissed author's held edit, and README.md's commands.

### For the owner to decide
Each was seen, and no rule forbids it. Tower `main` and the way of writing a building are as above.

1. **Should giving a required stretch to another tower take the lead?** `main` watches the required stretch from (-1500000, 800000, 0) to (1500000, 800000, 0), and there's a tower `apron` at (0, 700000) with its eye at 20000. A planner gives the stretch to `apron`: 201. An architect adds `pier` (6000, 19000, 200000, 210000, 44000): 201. `main` has now lost 53 m of runway, `GET /hidden` is empty, and no lead was asked. NOTES.md allows this, yet moving the same stretch by 1 mm is held.
2. **Should a change apply to a different building that has taken the same name?** An architect reads `shed` (-9000, -8000, -9000, -8000, 10000). A colleague removes it, and adds a new `shed` (-90000, -80000, -90000, -80000, 10000). The first architect raises the shed that they read to 15000: 201, and it's the colleague's shed that's raised. Had it arrived between the removal and the addition, it would have got `conflict`.
3. **Should README.md say that nearly full memory also gives 500 and 503?** It names only 507, which saves nothing. Take 5,000 required points behind four approved buildings, and keep raising a fifth into view, approving it and lowering it.
   - In 256 MB, with 20-character point names, the raise after 468 rounds got 500 `unsure` ten times running. In 512 MB, with 64-character names, the one after 723 rounds got 503 nine times before a 507. None was saved, and a small edit still went in.
   - Once, in the largest model with escaped surfaces and 512 MB, an edit got 500 `unsure` and *was* saved as held. These are the server library's replies, and that one does say that the edit may have been done.
4. **Should a changed `LEAD_PASSWORD` be ignored without a word?** Restart with `LEAD_NAME=lea` and a new password, as one might after a leak. The old password still logs in, the new one gets 401, and the log has no warning. NOTES.md says that passwords can't be changed. What does work is starting with a new `LEAD_NAME` and then dismissing `lea`.
