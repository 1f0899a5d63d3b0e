# Shared kiln loading plan

An HTTP service on which potters plan one kiln load together. They stand planters on shelves, stack them and nest them side by side, and each edit is rechecked for support, weight, clearance and tipping. Pieces that lose their support go to an unplaced list. The kiln master gets a loading order, and marks pieces as loaded, which fixes them.

## Running it

    stet build
    MASTER_NAME=mira MASTER_PASSWORD='a long password' tmp/main

Those two settings make the kiln master's account on the first start. It listens on `HOST` and `PORT` (127.0.0.1:8080), and keeps its data in the folder `DATA` (data/).

**If the master's password is leaked or forgotten,** restart with a new `MASTER_PASSWORD` and a `MASTER_NAME` that has no account yet, and log in with those. A start that makes a master's account dismisses every earlier master, just as a potter is dismissed. The plan, and everyone else's role and sessions, stay as they were.

- A new password alone does nothing. If `MASTER_NAME` already has an account, the start changes no role or password, and logs that `MASTER_PASSWORD` wasn't used.
- The new master may admit an earlier one again, as a potter. That account keeps its password and its sessions, so don't admit one whose password has leaked.
- After a leak, look through `GET /members`, and dismiss any potter whom a stranger may have admitted.
- If an older version left several masters, they all stay until a start makes a new one.

On a plan that an older version saved, each cover with less than 5 mm of air over its contents goes to the unplaced list as the server starts, with all that stands on it. **If such a cover is already marked as loaded, the server names it and doesn't start.** Run the older version to take the mark back, and then start this one again.

In another shell, the master sets up a shelf and admits Ann. She plans a pair rim to rim, and the master starts to load it.

```sh
url=http://127.0.0.1:8080
field() { python3 -c "import json, sys; print(json.load(sys.stdin)$1)"; }
as() { token=$1 method=$2 path=$3; shift 3; curl -s -X $method $url$path -H "Authorization: Bearer $token" "$@"; echo; }

mira=$(curl -s $url/login --json '{"name":"mira","password":"a long password"}' | field "['token']")
as $mira PUT /shelves/1 --json '{"width_mm":2000,"depth_mm":1000,"headroom_mm":900,"limit_g":200000,"gap_mm":15}'

joined=$(curl -s $url/join --json '{"name":"ann","password":"another long one"}')
ann=$(echo "$joined" | field "['token']")
as $mira PUT /potters/$(echo "$joined" | field "['id']")

pot='{"label":"Long tom","planter":{"rim_mm":400,"base_mm":300,"height_mm":300,"wall_mm":10,"weight_g":8000,"limit_g":30000}}'
lower=$(as $ann POST /pieces --json "$pot" | field "['piece']['id']")
upper=$(as $ann POST /pieces --json "$pot" | field "['piece']['id']")
as $ann PUT "/pieces/$lower/placement?version=1" --json '{"on":"shelf","shelf":1,"x_mm":300,"y_mm":300}'
as $ann PUT "/pieces/$upper/placement?version=1" --json '{"on":"piece","piece":"'$lower'","joint":"rim_to_rim"}'

as $mira GET /loading-order
as $mira PUT "/pieces/$lower/loaded?version=2"
```

## Routes
Lengths are whole millimetres, up to 100,000, and weights are whole grams, up to 1,000,000,000. A plan holds up to 5,000 pieces, on shelves numbered from 1 to 1,000. The master can do all that a potter can.

| Route | Who | What it does |
|-|-|-|
| `POST /join`, `POST /login` | anyone | Take `name` and `password`, and return a bearer `token`. A new account sees nothing until it's admitted |
| `POST /logout` | signed in | Ends the session |
| `GET /healthz` | anyone | Says whether the server is ready |
| `GET /plan` | potter | `shelves`, `placed` and `unplaced`. A placed piece's `position` has its own centre on the shelf, its heights and `carried_g` |
| `POST /pieces` | potter | Adds a piece to the unplaced list |
| `GET /pieces/:id` | potter | One piece. Its `status` is `unplaced`, `lost_support`, `planned` or `loaded` |
| `PATCH /pieces/:id?version=` | potter | Changes its `label`, or any fields of its `planter` |
| `PUT /pieces/:id/placement?version=` | potter | Places or moves it, along with what's on it and in it |
| `DELETE /pieces/:id/placement?version=` | potter | Sends it to the unplaced list |
| `POST /pieces/:id/swap?version=` | potter | Sends it to the unplaced list, and puts a spare in its place |
| `DELETE /pieces/:id?version=` | potter | Deletes that one piece, as when it breaks |
| `GET /loading-order` | master | Numbered `steps`, each with an `instruction` and its `piece` |
| `PUT`, `DELETE /pieces/:id/loaded?version=` | master | Marks it as loaded, or takes the mark back |
| `PUT`, `DELETE /shelves/:number` | master | Sets up, changes or removes a shelf |
| `GET /members?from=` | master | The accounts, 200 at a time. Pass a page's `next` as `from` |
| `PUT`, `DELETE /potters/:id` | master | Admits or dismisses a member |

Joining gets 409 `taken` if the name has an account or is "an upgrade", in any mix of capitals and small letters. That's the name in `changed_by` when the server mends a plan at its start, though an account that already has it stays. **Names that only look alike are different accounts,** such as "mira" and the same with a Cyrillic і. So the master should admit people by the `id` that they give her, which is in the reply when they join or log in, and not by a name in `GET /members`.

A `label` has 1 to 100 characters. It gets 400 if it's all white space, or has a control character (U+0000 to U+001F, or U+007F to U+009F), U+2028 or U+2029. Any other is kept exactly as sent, and two pieces may share one.

A planter's `rim_mm` and `base_mm` are outside diameters, and `limit_g` is the most that it may carry. A shelf's `gap_mm`, which is 0 if it's left out, is the air to leave between its stacks and over them. It has to be less than `headroom_mm`, or the shelf gets 400. `x_mm` and `y_mm` locate a stack's centre from the shelf's left and back edges. A piece on another has one of three joints:

- `nested`: upright, on the floor of an upright planter. It may stick out, and may stand off centre.
- `rim_to_rim`: upside down, on the rim of an upright planter. This is a cover, and it needs 5 mm of air over all that it shuts in, or the edit gets 409 `too_close`.
- `base_to_base`: upright, on a planter that's upside down.

A `nested` placement may give `dx_mm` and `dy_mm`, which say how far the piece's centre is to the right of its planter's, and to the front of it. Each is a whole number from -100,000 to 100,000, and 0 if it's left out. Any other value gets 400, even null, and so does giving either with another joint or a shelf. Replies show both, unless both are 0.

    {"on":"piece","piece":"…","joint":"nested","dx_mm":-120,"dy_mm":40}

So several pieces can stand in one planter. Each, with all that it holds up, has to be apart from the others as seen from above, or the edit gets 409 `collision`. Every piece's centre has to be over the base of every planter that carries it, or the edit gets 409 `would_tip`. Once a piece has been saved with offsets, an older version may refuse to open the plan.

**A swap** names a spare from the unplaced list, and the version of it that you last saw:

    {"spare":"…","spare_version":1}

The spare takes over the piece's placement, and all that stood in or on the piece, with the same joints and offsets. The piece becomes `unplaced`, and the reply's `piece` is the spare. Both get a new version, and so does each piece that's now directly in or on the spare. A swap gets 409 with the first of these that applies:

1. `out_of_date`, if `version` isn't the piece's.
2. `not_placed`, if the piece has no place in the plan.
3. `no_such_spare`, if the spare is unknown.
4. `out_of_date`, if `spare_version` isn't the spare's.
5. `spare_placed`, if the spare isn't in the unplaced list.
6. `is_loaded`, if the piece is marked as loaded.
7. `does_not_fit`, if the spare doesn't fit its support, or something that it would take over doesn't fit the spare.
8. Any edit's other reasons, such as `collision` or `overloaded`.

**Loading** has a limit: nothing checks that there's room to get a piece in under another shelf, since the plan doesn't say which shelf is over which. So a pot can be planned for a loaded tub that has only 15 mm over its rim. The master can then unplace that piece, or unload what's in the way.

An `instruction` gives each label between “ and ”, as in `Nest “Pot” in “Tub” (step 1).` Either of those within the label is given there as a straight quote, and the marks that turn the text's direction (U+202A to U+202E, and U+2066 to U+2069) are left out.

**Edits merge** as long as they're of different pieces and the plan stays safe. `version` is the version of the piece that you last saw, and if it has changed since, you get 409 `out_of_date`. Send an `idempotency-key` header to make a retry safe.

An edit's reply has its `piece`, and in `lost_support` the ids of the pieces that it sent to the unplaced list. Each of those keeps its `last_placement`. An edit that the plan can't take changes nothing, and gets 409 with a reason, such as:

    {"error":"overloaded","message":"This piece would carry 30001 g, and its limit is 30000 g.","pieces":["…"]}

src/refusal.stet lists the reasons, and NOTES.md has the finer rules.

## What's proved
**The stored plan.** These hold of a new server, and every route keeps them, as will any that's added later (src/state.stet and src/safe_plan.stet).

- No planter carries more than its limit, counting everything in it and above it, and nor does a shelf.
- Every placed piece is in the loading order exactly once, and stands on a shelf that exists, or on an earlier piece that fits it. Its height and its centre follow from its support's, and from its own offsets.
- A cover comes after all that it shuts in, and is only marked as loaded if all of that is. It shuts in what's nested in the planter that it covers, any narrower cover on that planter, and whatever those hold up (src/covers.stet).
- A cover could sink by up to 5 mm without running into anything that it shuts in, wherever that stands.
- Every piece's centre is over the base of every planter that carries it (src/tipping.stet).
- No piece hangs over its shelf's edge or is too tall for it. No two planters on a shelf have clay in the same place (src/clay.stet), and the rims of different stacks are at least the shelf's gap apart.
- Two pieces in one planter, each with all that it holds up, are apart as seen from above (src/neighbours.stet).
- A loaded piece rests only on loaded pieces. No change alters its label, its measurements, its centre, its height or which way up it is, not even the one that takes its mark back.
- Only the kiln master changes shelves or marks, and no request changes a piece unless it's from a potter or the master, even if the saved plan is unsafe. A piece whose record changes gets a higher version.
- A piece is only given a label that has passed the check on labels. Which characters that refuses is only tested.
- A shelf is only added or changed with a gap that's less than its headroom.

The server checks the saved plan as it starts. If an older version left it unsafe, the server mends it or doesn't start. A plan that passes or is mended meets these rules too, though its labels and its shelves' gaps stay as they were saved. Mending loses no piece, and changes no shelf or loaded piece. It's the one change that needs no potter, and no route can pass for it.

**An accepted edit** (src/edits.stet).

- It's applied to the stored plan, and its result is what's stored.
- It does what was asked, whether that's to add, correct, place, unplace, mark, unmark, swap or delete a piece, or to set or remove a shelf. It adds no other piece, and changes no other shelf.
- It only goes through if it names the current version of the piece that it changes or deletes, and of a swap's spare.
- No other piece leaves the records. Except in a swap, the others are unchanged, or go to the unplaced list with their labels and measurements.
- In a swap, the spare comes from the unplaced list and gets just the placement that the piece had, and the piece is left `unplaced`. What stood in or on it is on the spare, with the same joints and offsets.
- A swap changes the records of just the piece, the spare and what stood directly in or on the piece. Each keeps its label, measurements and `added_by`, and goes up one version. Nothing loses its support.
- A piece only loses its support if nothing in the new plan would hold it where it was.

**The replies** (src/views_claims.stet).

- `GET /loading-order` and `GET /plan` list every placed piece once, after its support and ahead of any cover that shuts it in. The order's steps are numbered from 1.
- Each piece is shown as it's stored, and its `position` has the centre, heights and carried weight that were found safe (src/read_back.stet). So no planter or shelf is shown over its limit.
- `GET /plan` also has every shelf and every unplaced piece, once each.
- `GET /pieces/:id` and an edit's reply show their piece in the same way, and `lost_support` has just the pieces that the edit left without support.

**Where the proofs stop.**

- The proofs don't say that an edit is ever accepted, and they leave out calls that panic or run out of time.
- Reading a request is only tested. That includes taking the right piece, version and offsets from it, and keeping the fields that a `PATCH` leaves out.
- It's only tested that the name in `added_by` and `changed_by` is the caller's, for a swap or any other edit.
- The loading order's `instruction` sentences are only tested, including the shelves, distances and step numbers in them, and that no label can change the words outside its quotes. So is writing a reply as JSON, and that a swap's reply shows the spare.
- Who counts as a potter is only tested: that a new account isn't one, and that only the master admits and dismisses them. So is that nobody can join as "an upgrade".
- A piece's weight is counted on the piece that it's placed on, and on all that holds that up. It isn't counted on one that it only touches from the side.
- The proofs take the libraries' word for storage, routing and who is signed in.

## What's checked as it runs
Before any change is saved, src/state.stet also rechecks the rows themselves: that the plan is safe, that no loaded piece's details or placement have changed, that changed pieces have new versions, that new labels and shelves pass their checks, and that the caller has the role for it.

## What's only tested
Besides what's listed under "Where the proofs stop":

- That safe edits are accepted, and that a refusal gives the right reason. Random edits are compared with a plain model, for tall stacks, for a crowded kiln with near neighbours, gaps, second covers and shelves that shrink, and for planters that are packed with others, each with and without swaps. The reasons are tested by examples.
- That planters which would just fit in one stack, or leave just enough air, aren't refused or unplaced, against models that slice them.
- That the rules on covers are enough, so that each piece can be lowered straight into its place in turn, and a cover that sank 5 mm would hit only the pieces that hold it up.
- That the order goes by shelf, from back to front and from left to right, and in the same way within a planter.
- Who may call each route, and that someone who hasn't been admitted can't tell what's in the plan.
- Edits at the same moment, retries with an `idempotency-key`, a dismissal during an edit, and crashes and disk faults during an edit. So it's only tested that nobody sees half a swap, which is saved as one change.
- That a start which makes a master dismisses all the earlier ones and changes nobody else, against a model and through crashes and disk faults.
- That the server doesn't skip the check at its start, and that mending only unplaces what a loaded cover shuts in, covers that lack air, and what stands on those.
- Size. test/run.stet plans and loads 600 planters. slow/largest.py builds the costliest plans allowed, which are one nest of 5,000, and one in which 4,000 of those are covers, each both centred and off centre. An edit took 0.3 to 0.75 s, and a read 0.05 s. With 4,999 pots side by side in one tub, an edit took 0.15 s. Swapping the bottom piece of each plan took 0.2 to 0.35 s. The store gives an edit about 1 s of CPU, so on a slower machine the nests may be too much. An edit's time grows with the square of the number of placed pieces, and is about 10 ms at 1,000.
