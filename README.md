# Shared kiln loading plan

This is an HTTP service on which potters plan one kiln load together. They stand planters on shelves, stack them and nest them side by side, and each edit is rechecked for support, weight, clearance and tipping. Pieces that lose their support go to an unplaced list. The kiln master gets a loading order, and marks pieces as loaded, which fixes them.

## Planning a load
Build the server and start it. The two settings make the kiln master's account on the first start.

    stet build
    MASTER_NAME=mira MASTER_PASSWORD='a long password' tmp/main

It listens on `HOST` and `PORT` (127.0.0.1:8080), and keeps its data in the folder `DATA` (data/).

Then run this in another shell, with curl and Python. The master sets up a shelf and admits Ann, who plans two planters rim to rim.

```sh
url=http://127.0.0.1:8080
field() { python3 -c "import json, sys; print(json.load(sys.stdin)$1)"; }
as() { token=$1 method=$2 path=$3; shift 3; curl -s -X $method $url$path -H "Authorization: Bearer $token" "$@"; echo; }

mira=$(curl -s $url/login --json '{"name":"mira","password":"a long password"}' | field "['token']")
as $mira PUT /shelves/1 --json '{"width_mm":2000,"depth_mm":1000,"headroom_mm":900,"limit_g":200000,"gap_mm":15}'

joined=$(curl -s $url/join --json '{"name":"ann","password":"another long one"}')
ann=$(echo "$joined" | field "['token']")
as $mira PUT /potters/$(echo "$joined" | field "['id']")

pot='{"label":"Long tom","planter":{"rim_mm":400,"base_mm":300,"height_mm":300,"wall_mm":10,"weight_g":8000,"limit_g":30000}}'
lower=$(as $ann POST /pieces --json "$pot" | field "['piece']['id']")
upper=$(as $ann POST /pieces --json "$pot" | field "['piece']['id']")
as $ann PUT "/pieces/$lower/placement?version=1" --json '{"on":"shelf","shelf":1,"x_mm":300,"y_mm":300}'
as $ann PUT "/pieces/$upper/placement?version=1" --json '{"on":"piece","piece":"'$lower'","joint":"rim_to_rim"}'

as $mira GET /loading-order |
  python3 -c "import json, sys; [print(step['instruction']) for step in json.load(sys.stdin)['steps']]"
```

That prints a few replies, and ends with the instructions that the master will follow:

    Stand “Long tom” on shelf 1, 300 mm from the left and 300 mm from the back.
    Turn “Long tom” upside down, and set it rim to rim on “Long tom” (step 1).

She marks each piece as it goes into the kiln:

```sh
as $mira PUT "/pieces/$lower/loaded?version=2"
```

## Limits
- A server holds one load, and the next load starts with a new data folder.
- A plan holds up to 5,000 pieces, on shelves numbered from 1 to 1,000. Lengths are whole millimetres, up to 100,000, and weights are whole grams, up to 1,000,000,000.
- **Nothing checks that there's room to get a piece in under another shelf,** since the plan doesn't say which shelf is over which. So a pot can be planned for a loaded tub that has only 15 mm over its rim, even after the shelf above is loaded. The master can then unplace that piece, or unload what's in the way.
- A piece's weight is counted on the piece that it's placed on, and on all that holds that up. It isn't counted on one that it only touches from the side.
- An edit's time grows with the square of the number of placed pieces, and is about 10 ms at 1,000. In the costliest plans, which have 5,000 pieces in one nest, an edit has taken 0.2 to 0.75 s, and a read up to 0.05 s. The store gives an edit about 1 s of CPU, so such a plan may be too much for a slower machine.

## Routes
The master can do all that a potter can.

| Route | Who | What it does |
|-|-|-|
| `POST /join`, `POST /login` | anyone | Take `name` and `password`, and return a bearer `token`. A new account sees nothing until it's admitted |
| `POST /logout` | signed in | Ends the session |
| `GET /healthz` | anyone | Says whether the server is ready |
| `GET /plan` | potter | `shelves`, `placed` and `unplaced`. A placed piece's `position` has its own centre on the shelf, its heights and `carried_g` |
| `POST /pieces` | potter | Adds a piece to the unplaced list |
| `GET /pieces/:id` | potter | One piece. Its `status` is `unplaced`, `lost_support`, `planned` or `loaded` |
| `PATCH /pieces/:id?version=` | potter | Changes its `label`, or any fields of its `planter` |
| `PUT /pieces/:id/placement?version=` | potter | Places or moves it, along with what's on it and in it |
| `DELETE /pieces/:id/placement?version=` | potter | Sends it to the unplaced list |
| `POST /pieces/:id/swap?version=` | potter | Sends it to the unplaced list, and puts a spare in its place |
| `DELETE /pieces/:id?version=` | potter | Deletes that one piece, as when it breaks |
| `GET /loading-order` | master | Numbered `steps`, each with an `instruction` and its `piece` |
| `PUT`, `DELETE /pieces/:id/loaded?version=` | master | Marks it as loaded, or takes the mark back |
| `PUT`, `DELETE /shelves/:number` | master | Sets up, changes or removes a shelf |
| `GET /members?from=` | master | The accounts, 200 at a time. Pass a page's `next` as `from` |
| `PUT`, `DELETE /potters/:id` | master | Admits or dismisses a member |

### Accounts
Joining gets 409 `taken` if the name has an account or is "an upgrade", in any mix of capitals and small letters. That's the name in `changed_by` when the server mends a plan at its start, though an account that already has it stays. **Names that only look alike are different accounts,** such as "mira" and the same with a Cyrillic і. So the master should admit people by the `id` that they give her, which is in the reply when they join or log in, and not by a name in `GET /members`.

### Edits
Edits merge as long as they're of different pieces and the plan stays safe. `version` is the version of the piece that you last saw, and if it has changed since, you get 409 `out_of_date`. Each piece says who added it and who changed it last. Send an `idempotency-key` header to make a retry safe.

An edit's reply has its `piece`, and in `lost_support` the ids of the pieces that it sent to the unplaced list. Each of those keeps its `last_placement`. An edit that the plan can't take changes nothing, and gets 409 with a reason and the pieces that it's about:

    {"error":"overloaded","message":"This piece would carry 30001 g, and its limit is 30000 g.","pieces":["…"]}

src/refusal.stet lists the reasons, and NOTES.md has the finer rules.

### Placing pieces
A planter's `rim_mm` and `base_mm` are outside diameters, and `limit_g` is the most that it may carry. A shelf's `gap_mm`, which is 0 if it's left out, is the air to leave between its stacks and over them. It has to be less than `headroom_mm`, or the shelf gets 400.

On a shelf, `x_mm` and `y_mm` locate a stack's centre from the left and back edges. A piece on another has one of three joints:

- `nested`: upright, on the floor of an upright planter. It may stick out, and may stand off centre.
- `rim_to_rim`: upside down, on the rim of an upright planter. This is a cover, and it needs 5 mm of air over all that it shuts in, or the edit gets 409 `too_close`.
- `base_to_base`: upright, on a planter that's upside down.

A `nested` placement may give `dx_mm` and `dy_mm`, which say how far the piece's centre is to the right of its planter's, and to the front of it. Each is a whole number from -100,000 to 100,000, and 0 if it's left out. Any other value gets 400, even null, and so does giving either with another joint or a shelf. Replies show both, unless both are 0.

    {"on":"piece","piece":"…","joint":"nested","dx_mm":-120,"dy_mm":40}

So several pieces can stand in one planter. Each, with all that it holds up, has to be apart from the others as seen from above, or the edit gets 409 `collision`. Every piece's centre has to be over the base of every planter that carries it, or the edit gets 409 `would_tip`.

### Swaps
A swap names a spare from the unplaced list, and the version of it that you last saw:

    {"spare":"…","spare_version":1}

The spare takes over the piece's placement, and all that stood in or on the piece, with the same joints and offsets. The piece becomes `unplaced`, and the reply's `piece` is the spare. Both get a new version in your name, and so does each piece that's now directly in or on the spare. No other piece's record changes. A swap gets 409 with the first of these that applies:

1. `out_of_date`, if `version` isn't the piece's.
2. `not_placed`, if the piece has no place in the plan.
3. `no_such_spare`, if the spare is unknown.
4. `out_of_date`, if `spare_version` isn't the spare's.
5. `spare_placed`, if the spare isn't in the unplaced list.
6. `is_loaded`, if the piece is marked as loaded. Even the master has to take the mark back first.
7. `does_not_fit`, if the spare doesn't fit its support, or something that it would take over doesn't fit the spare.
8. Any edit's other reasons, such as `collision` or `overloaded`.

### Labels
A `label` has 1 to 100 characters. It gets 400 if it's all white space, or has a control character (U+0000 to U+001F, or U+007F to U+009F), U+2028 or U+2029. Any other is kept exactly as sent, and two pieces may share one.

An `instruction` gives each label between “ and ”, as in `Nest “Pot” in “Tub” (step 1).` Either of those within the label is given there as a straight quote, and the marks that turn the text's direction (U+202A to U+202E, and U+2066 to U+2069) are left out.

## Recovering the master's account
If the master's password is leaked or forgotten, restart with a new `MASTER_PASSWORD` and a `MASTER_NAME` that has no account yet, and log in with those. A start that makes a master's account dismisses every earlier master, just as a potter is dismissed. The plan, and everyone else's role and sessions, stay as they were.

- A new password alone does nothing. If `MASTER_NAME` already has an account, the start changes no role or password, and logs that `MASTER_PASSWORD` wasn't used.
- If the new account can't be made, as when its password is too short, nobody is dismissed. The log says why, and the server still starts, unless it has no accounts at all.
- The new master may admit an earlier one again, as a potter. That account keeps its password and its sessions, so don't admit one whose password has leaked.
- After a leak, look through `GET /members`, and dismiss any potter whom a stranger may have admitted.
- If an older version left several masters, they all stay until a start makes a new one.

## Data from an older version
An older version may have saved a plan that today's rules don't allow, so the server mends the plan as it starts. It unplaces each unmarked piece that a loaded cover shuts in, and each cover with less than 5 mm of air over its contents, with all that stands on those. They show as `lost_support`, changed by "an upgrade". Saved labels and shelves stay as they are.

**The server says why and doesn't start if it can't mend the plan.** That happens if a loaded cover lacks air over a loaded piece, or if the plan breaks any other rule. Run the older version to take the cover's mark back or correct the plan, and then start this one again.

Once a piece has been saved with offsets, an older version may refuse to open the plan.

## What's proved
`stet prove` proves these for every input.

### The stored plan
These hold of a new server, and every route keeps them, as will any that's added later (src/state.stet and src/safe_plan.stet).

- No planter carries more than its limit, counting everything in it and above it, and nor does a shelf.
- Every placed piece is in the loading order exactly once, and stands on a shelf that exists, or on an earlier piece that fits it. Its height and its centre follow from its support's, and from its own offsets.
- A cover comes after all that it shuts in, and is only marked as loaded if all of that is. It shuts in what's nested in the planter that it covers, any narrower cover on that planter, and whatever those hold up (src/covers.stet).
- A cover could sink by up to 5 mm without running into anything that it shuts in, wherever that stands.
- Every piece's centre is over the base of every planter that carries it (src/tipping.stet).
- No piece hangs over its shelf's edge or is too tall for it. No two planters on a shelf have clay in the same place (src/clay.stet), and the rims of different stacks are at least the shelf's gap apart.
- Two pieces in one planter, each with all that it holds up, are apart as seen from above (src/neighbours.stet).
- A loaded piece rests only on loaded pieces. No change alters its label, its measurements, its centre, its height or which way up it is, not even the one that takes its mark back.
- Only the kiln master changes shelves or marks, and no request changes a piece unless it's from a potter or the master, even if the saved plan is unsafe. A piece whose record changes gets a higher version.
- A piece is only given a label that has passed the check on labels.
- A shelf is only added or changed with a gap that's less than its headroom.

A saved plan that passes the check at the start, or is mended, meets these rules too, though its labels and its shelves' gaps stay as they were saved. Mending loses no piece, and changes no shelf or loaded piece (src/mending.stet). It's the one change that needs no potter, and no route can pass for it.

As the server runs, it also rechecks each change before saving it. It checks that the plan is safe, that no loaded piece's details or placement have changed, that changed pieces have new versions, that new labels and shelves pass their checks, and that the caller has the role for it.

### An accepted edit
These hold of every edit that goes through (src/edits_claims.stet).

- It's applied to the stored plan, and its result is what's stored.
- It does what was asked, whether that's to add, correct, place, unplace, mark, unmark, swap or delete a piece, or to set or remove a shelf. It adds no other piece, and changes no other shelf.
- It only goes through if it names the current version of the piece that it changes or deletes, and of a swap's spare.
- No other piece leaves the records. Except in a swap, the others are unchanged, or go to the unplaced list with their labels and measurements.
- In a swap, the spare comes from the unplaced list and gets just the placement that the piece had, and the piece is left `unplaced`. What stood in or on it is on the spare, with the same joints and offsets.
- A swap changes the records of just the piece, the spare and what stood directly in or on the piece. Each keeps its label, measurements and `added_by`, and goes up one version. Nothing loses its support.
- A piece only loses its support if nothing in the new plan would hold it where it was.

### The replies
These hold of each reply before it's written as JSON (src/views_claims.stet).

- `GET /loading-order` and `GET /plan` list every placed piece once, after its support and ahead of any cover that shuts it in. The order's steps are numbered from 1.
- Each piece is shown as it's stored, and its `position` has the centre, heights and carried weight that were found safe (src/read_back.stet). So no planter or shelf is shown over its limit.
- `GET /plan` also has every shelf and every unplaced piece, once each.
- `GET /pieces/:id` and an edit's reply show their piece in the same way, and `lost_support` has just the pieces that the edit left without support.

## What's only tested
The proofs don't say that an edit is ever accepted, and they leave out calls that panic or run out of time. They take the libraries' word for storage, routing and who is signed in. So the following are only tested, by `stet test --thorough --scripts`. The tests that call the real server are in src/scenes/, with a file for each subject.

- **Safe edits are accepted.** Random edits are compared with a plain model, for tall stacks, for a crowded kiln whose shelves shrink, and for planters that are packed with others, each with and without swaps. Models that slice the planters check that those which just fit, or leave just enough air, aren't refused or unplaced.
- **A refusal gives the right reason.** This is tested mostly by examples.
- **The rules on covers are enough.** Each piece can be lowered straight into its place in turn, and a cover that sank 5 mm would hit only the pieces that hold it up.
- **The loading order goes by shelf,** then from back to front and from left to right, and in the same way within a planter.
- **Each instruction is right,** including its shelf, distances and step numbers, and no label can change the words outside its quotes.
- **Requests are read correctly.** The right piece, version and offsets are taken from each, a `PATCH` keeps the fields that it leaves out, and the check on labels refuses the right characters.
- **Replies are written correctly as JSON,** and a swap's reply shows the spare.
- **The name in `added_by` and `changed_by` is the caller's,** and nobody can join as "an upgrade".
- **Each route refuses those who lack its role.** A new account isn't a potter, only the master admits and dismisses potters, and someone who hasn't been admitted can't tell what's in the plan.
- **Each edit is made whole or not at all,** so nobody sees half a swap. The tests try edits at the same moment, retries with an `idempotency-key`, a dismissal during an edit, crashes and disk faults.
- **A start that makes a master dismisses all the earlier ones,** and changes nobody else. This is tested against a model, and through crashes and disk faults.
- **The server checks the saved plan as it starts,** and mending unplaces only the pieces that are described above.
- **Large plans work.** test/run.stet plans and loads 600 planters. slow/largest.py, which is run by hand, times each route on the costliest plans of 5,000.
