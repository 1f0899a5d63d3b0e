# Notes

## Rules that must always hold
1. No planter carries more than its limit, counting everything in it and above it. Nor does a shelf.
2. Nothing floats. Every placed piece stands on a shelf, or on a placed piece that fits it.
3. Removing a support never drops another piece from the records. What lost its support goes to the unplaced list.
4. The loading order always puts supports before what rests on them, and contents before their cover.
5. A piece that's marked as loaded stays where it is, and only the kiln master marks one.
6. Everything fits, wherever it stands: no piece runs into another, hangs over its shelf or is too tall for it.
7. Nobody's edit of a piece is overwritten by someone who hadn't seen it.
8. Every cover has 5 mm of air over all that it shuts in, wherever they stand: it could sink that far without running into any of them.
9. A label that's given isn't all white space, and has no control character, U+2028 or U+2029.
10. A shelf that's set has a gap that's less than its headroom.
11. No request changes a piece unless it comes from a potter or the master, whatever state the saved plan is in. Only the mending at the server's start needs neither.
12. No piece is lost from a saved plan as the server starts, and no loaded piece moves.
13. Nothing can tip: every piece's centre is over the base of every planter that carries it.
14. Nobody ever sees half a swap, even after a crash.
15. After a swap, the spare has just the placement that the other piece had.
16. Once a start has made a master's account, no earlier master still has a master's rights, even after a crash.
17. Whatever a label holds, its instruction has one pair of curly quotes for each piece that it names, and the words outside them are the same.

## Other rules
- A server holds one load. The next starts with a new data folder.
- Planters are round, with straight sides, a base no wider than the rim, and a floor as thick as the wall.
- A change that would overload a planter, leave too little room or tip a stack, is refused, and the reply names the pieces. That goes for a corrected measurement too, so its potter first takes the piece out of the plan. An edit only sends other pieces to the unplaced list if they lose their support.
- "Everything above it" is every piece whose weight passes through the planter, including what's nested in it. A piece inside a closed pair doesn't carry the planter that covers it, since that rests on the outer rim.
- A potter may change anyone's pieces. Each piece says who added it and who changed it last.
- Two rims match if their diameters differ by no more than the thinner wall. A base may be narrower than the base under it, or wider by that much.
- A planter may have two covers, if both rims match its own and one cover fits under the other. The wider one shuts in the narrower and all that stands on it, so it goes in last.
- A nested piece may stand off centre, and has to be within its planter's hollow there, at every height that they share. Nothing is rounded, and touching is allowed. Other joints are centred.
- Two pieces that stand in one planter, each with all that it holds up, have to be apart as seen from above, whatever their heights. The shelf's gap doesn't apply between them.
- A piece that sticks out may reach past its planter's rim, but has to stay over the shelf, and the shelf's gap away from other stacks.
- A cover shuts in all the pieces in the planter that it covers. A cover on one of those doesn't shut in its neighbours.
- Tipping goes by each carrying planter's base, whichever way up that is. Exactly on its outer edge is enough, and weights don't come into it.
- An edit that would tip a stack gets 409 `would_tip`, unless there's another reason to refuse it. The reply names the first such piece in the loading order, and then the lowest planter whose base it's beyond.
- An edit that would both tip a stack and leave a cover too little air gets `too_close`.
- Stacks have to be apart as seen from above, even where one rim could pass over another. Pieces within a stack may touch, whatever the shelf's gap, so long as covers have their air.
- A cover's 5 mm are fixed, whatever the shelf's gap, and exactly 5 mm is enough. They apply under its floor, its rim and its sloping wall, at any depth in a stack, and to a narrower cover and whatever stands on that. Upright walls may touch side by side.
- An edit that would leave less air gets 409 `too_close`, unless there's another reason to refuse it. The reply names the inner piece and then its cover. If several lack air, it names the first such cover in the loading order, and the first such piece under it.
- A piece loses its support when its shelf is removed, when the piece under it is deleted, unplaced or turned over, or when either is remeasured so that they no longer fit. All that's on it or in it is unplaced too, piece by piece, and nothing returns by itself.
- Losing its support gives a piece a new version, in the name of whoever caused it. Being carried along with a moved stack doesn't.
- If something that stood in or on a swapped piece doesn't fit the spare, the swap is refused, and nothing goes to the unplaced list. The potter can move or unplace that piece, and swap again.
- A loaded piece can't be swapped, even by the master, who first takes its mark back.
- The pieces directly in or on a swapped piece get a new version, in the name of whoever swapped it. So someone who saw them before the swap has to look again.
- A swap that passes its own five checks gets `is_loaded` if the piece is loaded, and then `does_not_fit` if the spare doesn't fit its support or something doesn't fit the spare. That reply names the first such piece in the loading order as it was, and then its support. After that, a swap is refused for the same reasons as any edit.
- A swap gives no new version to the pieces that are further up the stack, and doesn't change the `last_placement` of any other piece in the unplaced list.
- The loading order goes by shelf number, then from back to front, then from left to right, a whole stack at a time. The pieces in one planter go in the same way, by their centres, each with all that it holds up, and then come its covers.
- The master may load shelves, stacks and the neighbours in a planter in any order. Within a stack, a support goes first, and a cover goes after all that it shuts in. A piece can be planned beside a loaded one, but not for the inside of a pair whose cover is loaded.
- A piece can be planned for shelf 1 after shelf 2 is loaded, whether or not a hand could still get it in.
- The kiln master can take a loaded mark back, from the top down. Nobody else can.
- A loaded piece's label and measurements are fixed along with its position. Its shelf can't be removed, and can be changed only so that everything still fits.
- If a plan that an older version saved has a cover marked ahead of something that it shuts in, that piece goes to the unplaced list as the server starts. It shows as `lost_support`, changed by "an upgrade".
- After that, each saved cover that lacks its air goes to the unplaced list in the same way, with all that stands on it. Covers are judged together as they were saved, so an outer one goes even if it only lacks air over an inner one that goes too.
- The server says why and doesn't start if a loaded cover lacks air over a loaded piece, or if the saved plan breaks any other rule.
- White space is what Unicode calls White_Space. So a label that's only a zero-width space (U+200B) is accepted, and so is one with a mark that turns the text's direction, though instructions leave that mark out.
- A label that's already saved stays, and blocks no other edit, but gets 400 if it's sent again and breaks rule 9.
- A shelf that's already saved with a gap as large as its headroom, or larger, stays, and blocks no other edit. A piece that's placed on it gets `too_tall`, with room for 0 mm.
- A dismissed potter's pieces stay in the plan. Accounts aren't deleted.
- If a new master's account can't be made, as when the password is too short, nobody is dismissed. The log says why, and the server starts unless it has no accounts at all.
- `MASTER_NAME` may be "an upgrade", though that master's edits then look like the mending's.
