# Notes

## Rules that must always hold
1. No planter carries more than its limit, counting everything in it and above it. Nor does a shelf.
2. Nothing floats. Every placed piece stands on a shelf, or on a placed piece that fits it.
3. Removing a support never drops another piece from the records. What lost its support goes to the unplaced list.
4. The loading order always puts supports before what rests on them, and contents before their cover.
5. A piece that's marked as loaded stays where it is, and only the kiln master marks one.
6. Everything fits, wherever it stands: no piece runs into another, hangs over its shelf or is too tall for it.
7. Nobody's edit of a piece is overwritten by someone who hadn't seen it.
8. Every cover has 5 mm of air over all that it shuts in, wherever they stand: it could sink that far without running into any of them.
9. A label that's given isn't all white space, and has no control character, U+2028 or U+2029.
10. A shelf that's set has a gap that's less than its headroom.
11. No request changes a piece unless it comes from a potter or the master, whatever state the saved plan is in. Only the mending at the server's start needs neither.
12. No piece is lost from a saved plan as the server starts, and no loaded piece moves.
13. Nothing can tip: every piece's centre is over the base of every planter that carries it.
14. A swap gives the spare just the placement that the other piece had, and nobody ever sees half a swap, even after a crash.
15. Once a start has made a master's account, no earlier master still has a master's rights, even after a crash.
16. Whatever a label holds, its instruction has one pair of curly quotes for each piece that it names, and the words outside them are the same.

## Other rules
### Fit
- Planters are round, with straight sides, a base no wider than the rim, and a floor as thick as the wall.
- Two rims match if their diameters differ by no more than the thinner wall. A base may be narrower than the base under it, or wider by that much.
- A nested piece has to be within its planter's hollow at every height that they share. If it sticks out, it may reach past that planter's rim.
- Stacks keep the shelf's gap as seen from above, even where one rim could pass over another. The gap doesn't apply within a stack, where pieces may touch so long as covers have their air.
- A planter may have two covers, if both rims match its own and one cover fits under the other.
- A cover's 5 mm apply under its floor, its rim and its sloping wall, whatever the shelf's gap. Upright walls may touch side by side.
- Tipping goes by each carrying planter's base, whichever way up that is, and weights don't come into it.
- Nothing is rounded, and exactly enough is enough, as with 5 mm of air or a centre on the edge of a base.

### Weight and support
- A planter carries every piece whose weight passes through it. So a piece inside a closed pair doesn't carry the cover, which rests on the outer rim.
- A piece loses its support when its shelf is removed, when the piece under it is deleted, unplaced or turned over, or when either is remeasured so that they no longer fit. So does all that's on it or in it, and nothing returns by itself.
- Losing its support gives a piece a new version, in the name of whoever caused it. Being carried along with a moved stack doesn't.

### Refusals
- Lost support is the only reason for which an edit sends other pieces to the unplaced list. An edit that breaks any other rule is refused, even a corrected measurement, so its potter first takes the piece out of the plan.
- If an edit breaks several rules, `too_close` comes after every other reason but `would_tip`, which is last.
- If several pieces break one of these rules, the reply names the first in the loading order. `too_close` has the first piece under the first such cover, and then that cover. `would_tip` has the piece, and then the lowest planter whose base it's beyond. A swap's `does_not_fit` goes by the order before the swap, and has the piece and then its support.

### Loading
- The loading order takes a whole stack at a time. The pieces in one planter are ordered by their centres, each with all that it holds up, and then come its covers, with the wider one last.
- The master may load shelves, stacks and the neighbours in a planter in any order. A piece can be planned beside a loaded one, but not for the inside of a pair whose cover is loaded.
- Loaded marks are taken back from the top down.
- A loaded piece's shelf can't be removed, and can be changed only so that everything still fits.

### Labels and accounts
- White space is what Unicode calls White_Space. So a label that's only a zero-width space (U+200B) is accepted.
- A potter may change anyone's pieces. A dismissed potter's pieces stay in the plan, and accounts aren't deleted.
- `MASTER_NAME` may be "an upgrade", though that master's edits then look like the mending's.

### Data that an older version saved
- Mending first unplaces each unmarked piece that a loaded cover shuts in, and then each cover that lacks air over what's left. Those covers are judged together, so an outer one goes even if it only lacks air over an inner one that goes too.
- A saved label or shelf that breaks rule 9 or 10 blocks no other edit, but gets 400 if it's sent again. A piece that's placed on such a shelf gets `too_tall`, with room for 0 mm.
