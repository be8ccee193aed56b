# Control Tower Sightline Model

A control tower has to see the runways and taxiways, while separate teams keep changing the buildings around it. This is an HTTP service where those teams edit one model of the airport, and learn whose changes hide which parts of the runways.

The service merges each edit with the others' work, and traces the lines of sight that it affects. If the edit would hide something that a tower has to see, it's held for the lead designer, who is shown every building in the way and the eye height that would clear them.

## An example

Build the server, and start it with a name and a password for the first lead.

    stet build
    LEAD_NAME=lea LEAD_PASSWORD='a long password' tmp/main

Then run this in another shell. It needs `curl` and `jq`, and its lengths are in millimetres.

```sh
url=127.0.0.1:8080
token=$(curl -s $url/login --json '{"name":"lea","password":"a long password"}' | jq -r .token)
api() { route=$1; shift; curl -s -H "Authorization: Bearer $token" "$url$route" "$@"; }

# Add a tower whose eye is 50 m up, and a point 1 km away that it has to see.
api /edits --json '{"kind":"tower","name":"main",
  "to":{"position":{"x":0,"y":0},"eye_height":50000}}' | jq .status
api /edits --json '{"kind":"point","name":"threshold-09","to":{"surface":"Runway 09",
  "position":{"x":1000000,"y":0},"height":0,"tower":"main","required":true}}' | jq .status

# A 30 m hangar halfway between them would hide the point, so it's held.
held=$(api /edits --json '{"kind":"building","name":"hangar","to":{"height":30000,
  "footprint":{"west":400000,"east":500000,"south":-50000,"north":50000}}}')
echo "$held" | jq .status

# The lead approves it. The point is now listed as hidden, with the eye height that would see it.
api "/edits/$(echo "$held" | jq -r .id)/approve" --json "$(echo "$held" | jq '{review_code}')" | jq .status
api /hidden | jq -c '.hidden[] | {point, eye_height_needed, behind: [.blocked_by[].building]}'
```

It prints:

    "applied"
    "applied"
    "held"
    "approved"
    {"point":"threshold-09","eye_height_needed":60001,"behind":["hangar"]}

## For designers

### The model

The model has four kinds of item. Each belongs to one team, and a lead may edit any of them.

| Kind | Who edits it | What it is |
|-|-|-|
| `building` | architects | A box, with a `footprint` and a `height` |
| `tower` | the tower team | A `position` and an `eye_height` |
| `point` | planners | One place on a runway or a taxiway, with a `position` and a `height` |
| `stretch` | planners | A straight centreline or edge, whose `line` is watched at every millimetre |

A point or a stretch also names its `surface` and the `tower` that watches it, and says whether it's `required`. A required one can't be hidden without a lead's approval. An optional one can, and is still listed when it is.

Lengths are whole millimetres. x runs east and y north on the site's grid, and every height is above one datum. A stretch's `length` is the distance between its ends as seen from above, rounded up. It has a *spot* for each whole number from 0 to `length`, evenly spaced from its `start` to its `end`.

A building that's in the way of a point or a stretch is its *blocker*, and each such pair is one *obstruction*. The model has room for 2,000 buildings, 100 towers, 5,000 points, 500 stretches and 25,000 obstructions.

### Routes

Anyone can make an account, but it gives no access until a lead gives it a role.

| Route | Who | What it does |
|-|-|-|
| `POST /join`, `POST /login` | anyone | Take a `name` and a `password`, and return a `token`, which `POST /logout` ends |
| `PUT /team/:name`, `DELETE /team/:name` | a lead | Give an account a `role` (`architect`, `planner`, `tower_team` or `lead`), or take it away |
| `GET /team` | any role | Lists the team |
| `GET /model` | any role | Shows the buildings, towers, points and stretches |
| `GET /hidden` | any role | Lists the `hidden` points and the `hidden_stretches`, with their blockers, the eye height needed, and who made the edits involved |
| `POST /edits` | the item's team, or a lead | Applies an edit (201), or holds it (202) |
| `GET /edits` | any role | Lists edits, newest first. Takes `status` (`applied`, `held`, `approved`, `rejected` or `withdrawn`), a `limit` from 1 to 200, and the last page's `next` as `from` |
| `GET /edits/:id` | any role | Shows an edit, with its [review](#reviewing-a-held-edit) if it's held |
| `POST /edits/:id/approve` | a lead | Takes the `review_code`. One that's made up or [has gone stale](#when-a-review-code-goes-stale) gets 409 `stale_review` |
| `POST /edits/:id/reject` | a lead | Ends a held edit |
| `POST /edits/:id/withdraw` | its author | Ends a held edit |

### Editing

An edit has the item as you last saw it in `from`, and as you want it in `to`. Leave out `from` to add an item, or `to` to remove one. If a colleague has changed other fields meanwhile, both changes are kept. If they've given the same field another value, you get 409 `conflict`.

Once a name has been removed and used again, an edit of it is merged only if its `from` is just how the present item stands, or has stood since it was added. Any other `from` gets 409 `conflict`. An item that's put back just as it was can't be told from the old one, so an edit of the old one is merged into it.

To retry a write safely, send an `idempotency-key` header. If the first reply was too large to keep, the retry gets 409 `already_done`, and you'll find the edit in `GET /edits`. After a 500 or a 503, [find out whether it was saved](#memory-and-what-to-do-on-a-500-503-or-507) before you send it again without a key.

### Which edits are held

An edit is held if it hides a required point or stretch further, or if it releases one. Any other edit *goes in at once*.

- An edit hides a point *further* if it puts a building in its way, or if the point stays hidden and is made required, is moved, or has its eye further below what a blocker needs. Once a point is in a building or on its surface, neither a lower eye nor a change to that building hides it further behind that building.
- An edit hides a stretch *further* if a building comes to hide a spot that it didn't, if the eye is further below what a blocker needs, or if some of the stretch is hidden and the edit adds it, changes its `line` or makes it required.
- An edit *releases* a required point or stretch if it makes it optional, removes it or gives it to another tower. It also releases a required stretch if it changes its `line` at all.

For hiding, what counts is whether the point or stretch is required once the edit has been made. For releasing, it's whether it was required before.

### Seeing what's hidden

`GET /hidden` lists each hidden point, and each stretch that has a hidden spot. In both, `blocked_by` has every building in the way, and `eye_height_needed` is the lowest that sees past them all. For a point, that's null if no height would do, and for a stretch, if none up to 10 km would.

A stretch is also listed with its `parts`, which are the unbroken runs of hidden spots, each from its `first` to its `last`. Each of its blockers has the `first` and `last` spots that it hides. This goes on from the example above:

```sh
api /edits --json '{"kind":"stretch","name":"runway","to":{"surface":"Runway 09","tower":"main","required":true,
  "line":{"start":{"x":-1500000,"y":800000,"height":0},"end":{"x":1500000,"y":800000,"height":0}}}}' | jq .status

# A core that's 13 m wide is held, since it would hide 53 m of the runway.
api /edits --json '{"kind":"building","name":"core","to":{"height":44000,
  "footprint":{"west":6000,"east":19000,"south":200000,"north":210000}}}' | jq -c '.would_hide_stretches[].parts'
```

It prints:

    "applied"
    [{"first":1522858,"last":1576000}]

### Reviewing a held edit

A held edit is shown with its *review*, which says what it would do to the model as it stands now. `would_hide` and `would_hide_stretches` have what it would hide further, as `GET /hidden` would list that. `would_release` and `would_release_stretches` name what it would release. A lead approves the edit by quoting its `review_code`, and its record then names what it hid further in `hid` and `hid_stretches`.

An edit *fits* the model unless it's refused for a conflict, a missing item or tower, a tower in use, or one of the model's limits. A held edit that no longer fits has that `refusal` in place of a review, and can't be approved until it fits again.

### When a review code goes stale

As lead, you can read several held edits once, such as the boxes of a new building, and then approve them in any order with the codes that you read. A review shows every building that would be in the way, but its code stands for what that one edit does.

A code stays good when:
- any lead approves another edit that leaves what this one does as it was, even if both hide the same point or stretch
- another edit is rejected or withdrawn, or the server restarts
- someone edits a held building's neighbour, or anything that the edit has no bearing on

It goes stale when:
- **An edit goes in at once** that alters the held edit's item, or a tower, point or stretch in its review. For a held tower, point or stretch, so does one that alters a building which it hides something further behind. Undoing that edit doesn't bring the code back.
- **The edit would no longer do what you read,** even if that's because of another approval. It would make a different change, or hide more or less, or its own blockers need another height, or something that it hides has another tower, eye height, position, line, surface or `required`. So if you approve a lowered tower, read the held buildings in its view again, since together they may hide what neither review showed.

On 409 `stale_review`, nothing has changed and the edit is still held. Read it again with `GET /edits/:id`, and approve it with the new code.

## For operators

### Running the server

The server listens on `HOST` and `PORT` (127.0.0.1:8080), and saves its data in the folder `DATA` (data/). `LEAD_NAME` and `LEAD_PASSWORD` are only needed at the first start. Passwords can't be changed, so if `LEAD_NAME` names an account that's already there, the server warns that `LEAD_PASSWORD` changed nothing, and serves as usual.

When the model is full, a change to a tower takes about 0.6 s, and other writes wait for it.

### If a lead's password leaks or is lost

Replace the lead with a new account, since the old password will always log in.

1. Restart with a name that no account has, as in `LEAD_NAME=leo LEAD_PASSWORD='a new password' tmp/main`. Until the next step the old lead can dismiss the new one, so use a `HOST` and `PORT` that only you can reach.
2. Log in as `leo`, and send `DELETE /team/lea`. From then on `lea`'s tokens, old or new, get 403 `not_on_team`.
3. Look in `GET /team` for anyone whom the intruder gave a role, and in `GET /edits` for what was sent or approved as `lea`.

### Memory, and what to do on a 500, 503 or 507

Every edit is kept for good, in memory as well as on disk. An ordinary one takes a few hundred bytes, and so does each earlier version of an item whose name was used before. One that goes in also keeps the name of each point and stretch that it hid, which is about 0.5 MB if it hid all 5,000 points. About 800 of those fill a server that has 512 MB.

The server's limit is `STET_MEMORY`, or else all that its container or machine has. It logs a warning once half of that is in use. As it fills, an edit or a decision can get any of these. Nothing that was saved earlier is lost, and reads go on, though a very large one may be refused too.

| Reply | When | Was it saved? |
|-|-|-|
| 500 `unsure` | Memory ran out partway. A large edit may get this well before any 507 | **It may have been** |
| 503 `unavailable` | Memory is low just now | Not if the reply has a `Retry-After` header. Otherwise it may have been |
| 507 | Three quarters of the limit is in use | No |

First restart the server with more memory, as in `STET_MEMORY=2G tmp/main`. A restart alone frees no history. A full disk also gives 507, so if the log doesn't say that memory is full, make room on the disk that holds `DATA`.

Don't just send an edit again if it may have been saved, since it could be recorded twice, or undo a colleague's later change.
- **If it had an `idempotency-key` header,** send the same request with the same key, from the same account and within a day. It's done only if it wasn't before. Otherwise you get the first reply, or 409 `already_done`. So give each write a key of its own from the first try.
- **Otherwise, look first.** `GET /edits?limit=10` lists the newest edits, and `next` leads to older ones. If yours is there, with your name, its item and its `submitted_at`, it was saved, and its `status` says whether it's held. If it isn't, send it again. For an approval or another decision, read the `status` in `GET /edits/:id`.

### Upgrading

Data that any earlier version saved opens as it is, with its held edits. What else you'll notice depends on how old that version was. If one of these applies, so do those above it.

- **Before removed names were remembered.** The removals that it saved don't count as an earlier use of a name. It can't open the data again once a new removal has been saved.
- **Before another tower counted as a release.** A code that it gave is stale if its review didn't name a release that the edit now makes. Read that edit again.
- **Before a code could outlast an approval.** Every code that it gave is stale, so read each held edit again.
- **Before there were stretches.** Its edits have an empty `hid_stretches`. It can't open the data again once an edit of a stretch has been saved.
- **Before a removal had to name a real item.** It may have left records whose `change` has neither `from` nor `to`. Those are of removals that removed nothing.

## What's proved, and what's tested

### Proved

These hold for all inputs, assuming that the store's tables work as documented. They say nothing of a request that panics or runs out of time, which saves nothing.

Lines of sight:
- A building counts as blocking a line of sight exactly when some part of the line touches it.
- After any sequence of requests, every point has its tower, and the stored obstructions are those that tracing each point from that tower against every building would find.
- The list of hidden points has just the points that have an obstruction, and names just the buildings in the way of each, including ones behind the first. Each point's surface, position, `required`, tower and eye height are the model's.
- From the `eye_height_needed`, the tower sees the point past every building, and from no lower height. If it's null, no height does.

Stretches:
- A spot counts as hidden exactly when the line to its unrounded place touches a building. A point in the same place is hidden by the same buildings.
- After any sequence of requests, every stretch has its tower, and its stored obstructions are those of a complete recheck.
- Just the stretches that have a hidden spot are listed. A spot is in a listed part exactly when it's hidden, and the parts are in order and never overlap or adjoin.
- A building hides a spot exactly when it's named as a blocker, with that spot from its `first` to its `last`.
- From the `eye_height_needed`, the tower sees every spot past every building, and from no lower height. If it's null, no height up to 10 km does.

Holding:
- Only a lead's approval of a held edit hides a required point or stretch further. That's judged against the model as it stands, so a lowered tower and a raised building are checked together in either order.
- A required point or stretch is released only when a lead approves a held edit of it, so only then does it go to another tower. Moving a point doesn't release it, and leaves its old place unwatched.
- An edit that fits the model is held if it hides a required point or stretch further or releases one, and otherwise goes in. One that's held or refused leaves the model as it was.
- After an edit that wasn't held, a building hides a spot of a required stretch only if it already hid that spot of the same line, which was already required.
- An edit that wasn't held never adds to how far an eye has to rise to see a required point or stretch past a building.

Reviewing and approving:
- A review lists just the points and stretches that the edit hides further, each as it would be listed if the edit were approved now. It names just those that the edit releases.
- A held edit that still fits the model always has a review, and that review's code is accepted.
- An approval makes the change that its current review shows, and no other. One that's refused changes nothing.
- An approval with an earlier review's code makes the change that was read, and releases just what was named, unless SHA-256 collides. Each obstruction that it adds or makes worse was in that review, with the same eye height, hidden spots and height needed for that building. Other buildings may have been approved since, so more may be hidden in all, and a higher eye needed, than that review showed.
- Edits to two different buildings hide the same points and spots whichever goes in first, provided that neither order is refused.

Merging:
- An item of any kind is saved with both designers' changes to every field, and none that neither made. No other item is touched. A held edit is merged like that when it's sent, and whatever it then still changes is merged again when it's approved.
- A removal is applied or approved only if its item was in the model, and the item is then gone.
- Once a name has been removed and used again, an edit of it whose `from` isn't how the present item stands or has stood is refused as a `conflict`, and leaves no record. If it's already held, it gets that refusal in place of a review, and can't be approved. Every edit that goes in keeps the record of those removals and versions exact.
- Otherwise an edit is refused as a `conflict` only if both gave a field different values, or one added or removed the item. The refusals for a missing item, a missing tower, a tower in use and too many items are also given only when they're true, and no item is added beyond the limit for its kind.

Who did what:
- The model changes only as an edit is applied or approved. That edit's record has the change that was made, and the points and stretches that it hid further.
- An edit's author is the designer who sent it, and a decision names the one who made it.
- An edit is taken only from a lead or the team that owns its kind of item. Only a lead approves or rejects it, and only its author withdraws it. Otherwise its record never changes.
- Each `changed_by` field names the edit that last altered that item, and its author. `caused_by` names the edit that put the building in the way of the point or stretch, for as long as it stays there. That edit changed the building, the point or stretch, or its tower.

The proofs stop at the values that the handlers take and return. That a handler passes on the edit that was sent, and replies with the right list, review or refusal, is only tested.

### Checked at run time

An approval has to quote the code that the edit's review would have now.

At every save, only a lead changes the team, and the team keeps a lead. Separate code also compares the rows before and after. Each changed item has to match an edit's record, and a required point or stretch that's hidden further has to be listed by the approval of the only edit that goes in. Either is released only by an approved edit that goes in alone.

### Only tested

- That an edit is refused for `too_many_obstructions` just when it would go over that limit. The proofs would let any edit be refused for that reason.
- That the checks at each save never turn away a fair edit or approval.
- The order of the lists other than `parts`, and that nothing is in one twice.
- That only the team can look, and that no role is refused what it may do.
- That a code outlasts other decisions and restarts, and so that a lead can read a building's boxes once and approve them in any order.
- That an edit which goes in at once makes a code stale even if the figures stay the same.
- That a code from [before another tower counted as a release](#upgrading) is stale if its review didn't name that release. The proofs compare only this version's reviews.
- The form of the JSON, and that a review gets the same code from one version to the next.
- The warning about `LEAD_PASSWORD`, that a start logs no password, and replacing a lead.
- That an edit to a tower is answered within 2 s in the largest model.
- Edits and decisions that arrive at once, and recovery from crashes and disk faults.

One test sends generated edits, approvals and crashes to the server, and compares each reply with a plain airport that rechecks everything, and traces each spot of a stretch by itself. Another runs the largest model through the built program. slow/full_memory.stet, which is run by hand, fills its memory, and checks that the refusals are those named above and that a retry by key is recorded once.
