// Every way to change the plan.
//
// An edit is applied to the plan as it is now, and not as its potter last saw it. So edits of
// different pieces merge, and only an edit of a piece that has since changed is out of date.
part edits_claims, swaps

import ./layout { lay_out, would_stand }
import ./piece { Details, Piece, Status }
import ./placement { Placement, Seat }
import ./plan { Plan, max_pieces }
import ./refusal { Refusal }
import ./safe_plan { Draft, SafePlan, is_kept, settle }
import ./shelf { Shelf, ShelfNumber }

pub type Edit =
  | set_shelf(number: ShelfNumber, shelf: Shelf)
  | remove_shelf(number: ShelfNumber)
  | add_piece(id: Text, details: Details)
  | change_piece(id: Text, version: Int, change: Change)
  | remove_piece(id: Text, version: Int)
  | swap_piece(id: Text, version: Int, spare: Text, spare_version: Int)

pub type Change = describe(Details) | place(Placement) | unplace | mark_loaded | unmark

// The piece that the edit is about. For a swap, that's the spare.
pub fn Edit.piece_id(self) -> Text? {
  match self {
    :add_piece(id, _) | :change_piece(id, _, _) | :remove_piece(id, _) => id
    :swap_piece(_, _, spare, _) => spare
    :set_shelf(_, _) | :remove_shelf(_) => none
  }
}

// Returns the plan as it would be after the edit, or fails with a Refusal.
pub fn apply(before: Plan, wanted: Edit, potter: Str) -> SafePlan {
  // A shelf is set or removed as asked, and no other shelf changes.
  claim if succeeds {
    every number: ShelfNumber {
      result.plan.shelves.get(number) == shelf_after(before, wanted, number)
    }
  }

  claim if succeeds { does_as_asked(before, result.plan, wanted, potter) }
  claim if succeeds { keeps_the_others(before, result.plan, wanted, potter) }
  claim if succeeds { adds_and_drops_no_other(before, result.plan, wanted) }
  claim if succeeds { unplaces_only_what_falls(before, result) }
  claim if succeeds { respects_marks(before, result.plan, wanted) }

  draft = Draft(propose(before, wanted, potter))

  // Settling unplaces whatever falls, but an edit mustn't let fall what it places.
  if first_let_fall(before, wanted, draft) is some(id) { fail why_unsupported(before, draft, id) }
  settle(draft, potter)
}

// Makes just the edit that was asked for, without looking at what follows from it.
fn propose(before: Plan, wanted: Edit, potter: Str) -> Plan {
  // No piece has lost its support yet.
  claim if succeeds {
    every id, now in result.pieces {
      if now.status is :lost_support(_) { before.pieces.get(id)?.status == now.status }
    }
  }

  claim if succeeds { keeps_the_others(before, result, wanted, potter) }

  var plan = copy before
  match wanted {
    :set_shelf(number, shelf) => plan.shelves[number] = shelf
    :remove_shelf(number) => if plan.shelves.swap_remove(number) is none { fail Refusal.not_found }
    :add_piece(id, details) => {
      if plan.pieces.has(id) { panic("a new piece's id is in use") }
      if plan.pieces.size >= max_pieces { fail Refusal.too_many_pieces }
      plan.pieces[id] = Piece(details, potter)
    }
    :change_piece(id, version, change) => {
      var piece = piece_to_edit(before, id, version)
      make_change(edit piece, id, change)
      piece.note_change(potter)
      plan.pieces[id] = piece
    }
    :remove_piece(id, version) => {
      if piece_to_edit(before, id, version).status is :loaded(_) { fail Refusal.is_loaded(id) }
      _ = plan.pieces.swap_remove(id)
    }
    :swap_piece(id, version, spare, spare_version) => {
      placement = placement_to_swap(before, id, version, spare, spare_version)
      swap_in(edit plan.pieces, id, spare, placement, potter)
    }
  }

  plan
}

fn make_change(edit piece: Piece, id: Str, change: Change) {
  match (piece.status, change) {
    (:loaded(placement), :unmark) => piece.status = :planned(placement)
    (:loaded(_), _) => fail Refusal.is_loaded(id)
    (_, :unmark) => fail Refusal.not_loaded(id)
    (:planned(placement), :mark_loaded) => piece.status = :loaded(placement)
    (_, :mark_loaded) => fail Refusal.not_placed(id)
    (_, :describe(details)) => piece.details = details
    (_, :place(placement)) => piece.status = :planned(placement)
    (_, :unplace) => piece.status = :unplaced
  }
}

// Fails with a Refusal unless the piece is still at that version.
pub fn piece_to_edit(plan: Plan, id: Str, version: Int) -> Piece {
  piece = plan.pieces.get(id) else fail Refusal.not_found
  if piece.version != version {
    fail Refusal.out_of_date(id, piece.version, piece.changed_by)
  }

  piece
}

// Of the pieces that the edit gives a placement, returns the first that nothing holds up.
fn first_let_fall(before: Plan, wanted: Edit, draft: Draft) -> Text? {
  match wanted {
    :change_piece(id, _, :place(_)) if not draft.standing.has(id) => id
    :swap_piece(id, _, spare, _) if draft.has_floating() => first_misfit(before, draft, id, spare)
    else => none
  }
}

fn why_unsupported(before: Plan, draft: Draft, id: Str) -> Refusal {
  seat = match draft.plan.pieces[id].placement() else panic("the edit placed it") {
    :shelf(spot) => return :no_such_shelf(spot.shelf)
    :piece(seat) => seat
  }

  if draft.standing.has(seat.piece) { return :does_not_fit(id, seat.piece, seat.joint) }
  support = before.pieces.get(seat.piece) else return :no_such_support
  if support.placement() is none { return :support_unplaced(seat.piece) }

  // A support only falls along with the piece if it was resting on that piece.
  :rests_on_itself(id, seat.piece)
}
