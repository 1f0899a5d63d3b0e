// Swapping a piece for a spare.
part of edits

// Returns the placement that the spare takes over, or fails with the first Refusal that applies.
fn placement_to_swap(
  plan: Plan,
  id: Str,
  version: Int,
  spare: Str,
  spare_version: Int,
) -> Placement {
  piece = piece_to_edit(plan, id, version)
  placement = piece.placement() else fail Refusal.not_placed(id)
  if not plan.pieces.has(spare) { fail Refusal.no_such_spare }
  if piece_to_edit(plan, spare, spare_version).placement() is not none {
    fail Refusal.spare_placed(spare)
  }

  if piece.status is :loaded(_) { fail Refusal.is_loaded(id) }
  placement
}

// Unplaces piece `id`, and gives the spare its placement and all that stood in or on it.
fn swap_in(
  edit pieces: Map<Text, Piece>,
  id: Text,
  spare: Text,
  placement: Placement,
  potter: Str,
) {
  claim every other, _ in pieces { (old pieces).has(other) }
  claim every other, was in old pieces {
    pieces.get(other) is some(now)
      and if other == id {
        has_become(was, now, :unplaced, potter)
      } else if other == spare {
        has_become(was, now, :planned(placement), potter)
      } else {
        is_handed_over(was, now, id, spare, potter)
      }
  }

  for other, edit piece in pieces {
    if other == id {
      piece.status = :unplaced
    } else if other == spare {
      piece.status = :planned(placement)
    } else if piece.status is :planned(:piece(seat)) and seat.piece == id {
      piece.status = :planned(:piece(Seat { ..seat, piece: spare }))
    } else {
      continue
    }

    piece.note_change(potter)
  }
}

// Supports come first in the order, so the first piece that a swap lets fall is one that doesn't
// fit.
fn first_misfit(before: Plan, swapped: Draft, id: Str, spare: Str) -> Text {
  order = lay_out(before).map(step => if step.id == id { Text(spare) } else { step.id })
  order.first_where(other => not swapped.standing.has(other))
    else panic("nothing floated before the swap")
}
