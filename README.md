# Control Tower Sightline Model

An HTTP service where airport designers edit one model of buildings, towers and runway points, and learn whose changes hide which parts of the runways.

Each edit is merged with the others' work, and the lines of sight that it affects are traced again. An edit that would hide a required point is held for the lead designer, with every building in the way and the eye height that would clear them.

## Running it

    stet build
    LEAD_NAME=lea LEAD_PASSWORD='a long password' tmp/main

It listens on `HOST` and `PORT` (127.0.0.1:8080), and saves its data in the folder `DATA` (data/). The lead's name and password are only needed at the first start.

Lengths are whole millimetres. x runs east and y north on the site's grid, and every height is above one datum. In another shell, with `jq`:

```sh
url=127.0.0.1:8080
token=$(curl -s $url/login --json '{"name":"lea","password":"a long password"}' | jq -r .token)
api() { route=$1; shift; curl -s -H "Authorization: Bearer $token" "$url$route" "$@"; }

api /edits --json '{"kind":"tower","name":"main","to":{"position":{"x":0,"y":0},"eye_height":50000}}'
api /edits --json '{"kind":"point","name":"threshold-09","to":{"surface":"Runway 09",
  "position":{"x":1000000,"y":0},"height":0,"tower":"main","required":true}}'

# A 30 m hangar halfway to the threshold is held: the eye would have to be at 60001.
held=$(api /edits --json '{"kind":"building","name":"hangar","to":{"height":30000,
  "footprint":{"west":400000,"east":500000,"south":-50000,"north":50000}}}')
echo "$held" | jq .would_hide

api "/edits/$(echo "$held" | jq -r .id)/approve" --json "$(echo "$held" | jq '{review_code}')"
api /hidden
```

## Routes

| Route | Who | What it does |
|-|-|-|
| `POST /join`, `POST /login` | anyone | Take a `name` and a `password`, and return a `token`, which `POST /logout` ends |
| `PUT /team/:name`, `DELETE /team/:name` | a lead | Give an account a `role` (`architect`, `planner`, `tower_team` or `lead`), or take it away |
| `GET /team` | any role | Lists the team |
| `GET /model` | any role | Shows the buildings, towers and points |
| `GET /hidden` | any role | Lists the hidden points, with their blockers, the eye height needed, and who made the edits involved |
| `POST /edits` | see below | Applies an edit (201), or holds it (202) |
| `GET /edits` | any role | Lists edits, newest first. Takes `status` (`applied`, `held`, `approved`, `rejected` or `withdrawn`), `limit`, and the last page's `next` as `from` |
| `GET /edits/:id` | any role | Shows an edit. A held one has what it `would_hide` now and a `review_code`, or a `refusal` if it no longer fits the model |
| `POST /edits/:id/approve` | a lead | Takes the `review_code`. If the review has changed since, it gets 409 `stale_review` |
| `POST /edits/:id/reject` | a lead | Ends a held edit |
| `POST /edits/:id/withdraw` | its author | Ends a held edit |

Architects edit a `building`, planners a `point`, the tower team a `tower`, and leads any of them. An edit has the item as you last saw it in `from`, and as you want it in `to`. Leave out `from` to add an item, or `to` to remove one. If a colleague has changed other fields meanwhile, both changes are kept. If they've given the same field another value, you get 409 `conflict`. To retry a write safely, send an `idempotency-key` header.

The model has room for 2,000 buildings, 100 towers, 5,000 points and 25,000 obstructions (one building in the way of one point). With all of that in use, a change to a tower takes about 0.6 s.

## What's proved, and what's tested

Proved for all inputs, assuming that the store's tables work as documented:
- A building counts as blocking a line of sight exactly when some part of the line touches it.
- The eye height given for a building sees over it, and no lower one does. The height for a point is the lowest that clears all of its blockers, and raising an eye never puts another building in the way.
- After any sequence of requests, the stored obstructions are those that tracing every point against every building would find.
- The list of hidden points has just the points that have an obstruction, and names just the buildings in the way of each, including ones behind the first.
- Submitting an edit never newly puts a building in the way of a required point, whatever edits came before it. So a lowered tower and a raised building can't hide one together without an approval. An edit that's held or refused leaves the model as it was.
- Merging one field keeps whichever side changed it, and fails only if the two gave it different values.

Checked at every save or call: only a lead approves an edit or changes the team; only an approval hides a required point; an approval quotes the code of the edit's current review; and the record of a decided edit never changes.

Only tested: that a point's line of sight is built from the right tower, that harmless edits aren't held and ones that worsen an approved obstruction are, which points a review lists, merging whole items, whose edit is named as a cause, the roles' other rights, the JSON, edits that arrive at once, and recovery from crashes and disk faults.
