# Shared kiln loading plan

An HTTP service on which potters plan one kiln load together. They stand planters on shelves, stack them and nest them, and each edit is rechecked for support, weight and clearance. Pieces that lose their support go to an unplaced list. The kiln master gets a loading order, and marks pieces as loaded, which fixes them.

## Running it

    stet build
    MASTER_NAME=mira MASTER_PASSWORD='a long password' tmp/main

Those two settings make the kiln master's account on the first start. It listens on `HOST` and `PORT` (127.0.0.1:8080), and keeps its data in the folder `DATA` (data/).

In another shell, the master sets up a shelf and admits Ann. She plans a pair rim to rim, and the master starts to load it.

```sh
url=http://127.0.0.1:8080
field() { python3 -c "import json, sys; print(json.load(sys.stdin)$1)"; }
as() { token=$1 method=$2 path=$3; shift 3; curl -s -X $method $url$path -H "Authorization: Bearer $token" "$@"; echo; }

mira=$(curl -s $url/login --json '{"name":"mira","password":"a long password"}' | field "['token']")
as $mira PUT /shelves/1 --json '{"width_mm":2000,"depth_mm":1000,"headroom_mm":900,"limit_g":200000,"gap_mm":15}'

joined=$(curl -s $url/join --json '{"name":"ann","password":"another long one"}')
ann=$(echo "$joined" | field "['token']")
as $mira PUT /potters/$(echo "$joined" | field "['id']")

pot='{"label":"Long tom","planter":{"rim_mm":400,"base_mm":300,"height_mm":300,"wall_mm":10,"weight_g":8000,"limit_g":30000}}'
lower=$(as $ann POST /pieces --json "$pot" | field "['piece']['id']")
upper=$(as $ann POST /pieces --json "$pot" | field "['piece']['id']")
as $ann PUT "/pieces/$lower/placement?version=1" --json '{"on":"shelf","shelf":1,"x_mm":300,"y_mm":300}'
as $ann PUT "/pieces/$upper/placement?version=1" --json '{"on":"piece","piece":"'$lower'","joint":"rim_to_rim"}'

as $mira GET /loading-order
as $mira PUT "/pieces/$lower/loaded?version=2"
```

## Routes
Lengths are whole millimetres, up to 100,000, and weights are whole grams, up to 1,000,000,000. A plan holds up to 5,000 pieces, on shelves numbered from 1 to 1,000. The master can do all that a potter can.

| Route | Who | What it does |
|-|-|-|
| `POST /join`, `POST /login` | anyone | Take `name` and `password`, and return a bearer `token`. A new account sees nothing until it's admitted |
| `POST /logout` | signed in | Ends the session |
| `GET /healthz` | anyone | Says whether the server is ready |
| `GET /plan` | potter | `shelves`, `placed` and `unplaced`. A placed piece's `position` has its heights and `carried_g` |
| `POST /pieces` | potter | Adds a piece to the unplaced list |
| `GET /pieces/:id` | potter | One piece. Its `status` is `unplaced`, `lost_support`, `planned` or `loaded` |
| `PATCH /pieces/:id?version=` | potter | Changes its `label`, or any fields of its `planter` |
| `PUT /pieces/:id/placement?version=` | potter | Places or moves it, along with what's on it and in it |
| `DELETE /pieces/:id/placement?version=` | potter | Sends it to the unplaced list |
| `DELETE /pieces/:id?version=` | potter | Deletes that one piece, as when it breaks |
| `GET /loading-order` | master | Numbered `steps`, each with an `instruction` and its `piece` |
| `PUT`, `DELETE /pieces/:id/loaded?version=` | master | Marks it as loaded, or takes the mark back |
| `PUT`, `DELETE /shelves/:number` | master | Sets up, changes or removes a shelf |
| `GET /members?from=` | master | The accounts, 200 at a time. Pass a page's `next` as `from` |
| `PUT`, `DELETE /potters/:id` | master | Admits or dismisses a member |

A planter's `rim_mm` and `base_mm` are outside diameters, and `limit_g` is the most that it may carry. A shelf's `gap_mm`, which is 0 if it's left out, is the air to leave between its stacks and over them. `x_mm` and `y_mm` locate a stack's centre from the shelf's left and back edges. A piece on another has one of three joints:

- `nested`: upright, on the floor of an upright planter. It may stick out.
- `rim_to_rim`: upside down, on the rim of an upright planter.
- `base_to_base`: upright, on a planter that's upside down.

**Edits merge** as long as they're of different pieces and the plan stays safe. `version` is the version of the piece that you last saw, and if it has changed since, you get 409 `out_of_date`. Send an `idempotency-key` header to make a retry safe.

An edit's reply has its `piece`, and in `lost_support` the ids of the pieces that it sent to the unplaced list. Each of those keeps its `last_placement`. An edit that the plan can't take changes nothing, and gets 409 with a reason, such as:

    {"error":"overloaded","message":"This piece would carry 30001 g, and its limit is 30000 g.","pieces":["…"]}

src/refusal.stet lists the reasons, and NOTES.md has the finer rules.

## What's proved
These hold of the plan that comes out of any accepted edit. The claims are in src/safe_plan.stet and src/edits.stet.

- No planter carries more than its limit, counting everything above it, and nor does a shelf.
- Every placed piece is in the loading order exactly once, on a shelf that exists or after the piece that it rests on. Its height follows from that piece's.
- No piece leaves the records unless the edit asks to delete that piece. The pieces that an edit isn't about are unchanged, or go to the unplaced list with their details, and they only go there if nothing holds them up.
- No piece hangs over its shelf's edge or is too tall for it. Every piece has passed the test of fit with its support, and every pair the test for collisions. The geometry in those two tests is only tested.
- A loaded piece's record doesn't change until its mark is taken back, and it rests only on loaded pieces.
- An edit of a piece is only accepted at that piece's current version, and a placed piece goes where it was asked to.

## What's checked as it runs
Before any change is saved, src/state.stet rechecks the rows themselves: that the plan is safe, that no loaded piece has moved, that changed pieces have new versions, and that the caller has the role for it.

## What's only tested
- That safe edits are accepted, and that what's inside a closed pair is loaded before its cover. Random edits are compared with a plain model.
- The geometry of fit and collisions, by examples and against a model that slices the planters.
- Who may call each route, the replies' JSON, edits at the same moment, and crashes and disk faults during an edit.
- Size. test/run.stet plans and loads 600 planters. slow/largest.py builds the costliest plan allowed, one nest of 5,000, where an edit took about 0.5 s and a read 0.1 s. An edit's time grows with the square of the number of placed pieces, and is about 10 ms at 1,000.
