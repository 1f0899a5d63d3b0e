// Every way to change the plan.
//
// An edit is applied to the plan as it is now, and not as its potter last saw it. So edits of
// different pieces merge, and only an edit of a piece that has since changed is out of date.
import ./layout { has_step, lay_out, would_stand }
import ./piece { Details, Piece, Status }
import ./placement { Placement, Seat }
import ./plan { Plan, max_pieces }
import ./refusal { Refusal }
import ./safe_plan { Draft, SafePlan, is_kept, settle }
import ./shelf { Shelf, ShelfNumber }

pub type Edit =
  | set_shelf(number: ShelfNumber, shelf: Shelf)
  | remove_shelf(number: ShelfNumber)
  | add_piece(id: Text, details: Details)
  | change_piece(id: Text, version: Int, change: Change)
  | remove_piece(id: Text, version: Int)
  | swap_piece(id: Text, version: Int, spare: Text, spare_version: Int)

pub type Change = describe(Details) | place(Placement) | unplace | mark_loaded | unmark

// The piece that the edit is about. For a swap, that's the spare.
pub fn Edit.piece_id(self) -> Text? {
  match self {
    :add_piece(id, _) | :change_piece(id, _, _) | :remove_piece(id, _) => id
    :swap_piece(_, _, spare, _) => spare
    :set_shelf(_, _) | :remove_shelf(_) => none
  }
}

// What shelf `number` has to be after the edit.
spec fn shelf_after(before: Plan, wanted: Edit, number: ShelfNumber) -> Shelf? {
  match wanted {
    :set_shelf(changed, shelf) if changed == number => shelf
    :remove_shelf(removed) if removed == number => none
    else => before.shelves.get(number)
  }
}

// Whether `now` is `was` with just this change made to its details and its status.
spec fn is_changed_as_asked(was: Piece, now: Piece, change: Change) -> Bool {
  match change {
    // New measurements may cost the piece its own support.
    :describe(details) => now.details == details
      and (now.status == was.status
        or (was.status is :planned(placement) and now.status == :lost_support(placement)))
    :place(placement) => now.details == was.details and now.status == :planned(placement)
    :unplace => now.details == was.details and now.status is :unplaced
    :mark_loaded => now.details == was.details
      and was.status is :planned(placement)
      and now.status == :loaded(placement)
    // It could only lose its support if it were floating already. same_places.stet proves that in a
    // saved plan it doesn't.
    :unmark => now.details == was.details
      and was.status is :loaded(placement)
      and (now.status == :planned(placement) or now.status == :lost_support(placement))
  }
}

// Whether `now` is `was` with this status, one version on, in the potter's name.
spec fn has_become(was: Piece, now: Piece, status: Status, potter: Str) -> Bool {
  now.status == status
    and now.details == was.details
    and now.added_by == was.added_by
    and now.version == was.version + 1
    and now.changed_by == potter
}

// Whether a piece that stood in or on piece `id` is on the spare in the same way, and any other is
// unchanged.
spec fn is_handed_over(was: Piece, now: Piece, id: Text, spare: Text, potter: Str) -> Bool {
  if was.status is :planned(:piece(seat)) and seat.piece == id {
    has_become(was, now, :planned(:piece(Seat { ..seat, piece: spare })), potter)
  } else {
    now == was
  }
}

// Returns the plan as it would be after the edit, or fails with a Refusal.
pub fn apply(before: Plan, wanted: Edit, potter: Str) -> SafePlan {
  // A shelf is set or removed as asked, and no other shelf changes.
  claim if succeeds {
    every number: ShelfNumber {
      result.plan.shelves.get(number) == shelf_after(before, wanted, number)
    }
  }

  // A new piece starts in the unplaced list, and doesn't replace another.
  claim if succeeds and wanted is :add_piece(id, details) {
    not before.pieces.has(id)
      and result.plan.pieces.get(id)
        == Piece { details, status: :unplaced, version: 1, added_by: potter, changed_by: potter }
  }

  // No other edit adds one.
  claim if succeeds {
    every id, _ in result.plan.pieces {
      before.pieces.has(id) or (wanted is :add_piece(added, _) and added == id)
    }
  }

  // A piece is changed as asked, in the potter's name.
  claim if succeeds and wanted is :change_piece(id, _, change) {
    before.pieces.get(id) is some(was)
      and result.plan.pieces.get(id) is some(now)
      and is_changed_as_asked(was, now, change)
      and now.added_by == was.added_by
      and now.changed_by == potter
  }

  claim if succeeds and wanted is :remove_piece(id, _) { not result.plan.pieces.has(id) }

  // A spare comes from the unplaced list, and gets just the placement of the piece that goes there.
  claim if succeeds and wanted is :swap_piece(id, version, spare, spare_version) {
    before.pieces.get(id) is some(going)
      and going.version == version
      and going.status is :planned(placement)
      and result.plan.pieces.get(id) is some(gone)
      and has_become(going, gone, :unplaced, potter)
      and before.pieces.get(spare) is some(coming)
      and coming.version == spare_version
      and coming.status is :unplaced | :lost_support(_)
      and result.plan.pieces.get(spare) is some(come)
      and has_become(coming, come, :planned(placement), potter)
  }

  // The spare takes over all that stood in or on that piece, and no other piece changes.
  claim if succeeds and wanted is :swap_piece(id, _, spare, _) {
    every other, was in before.pieces {
      other == id
        or other == spare
        or (result.plan.pieces.get(other) is some(now)
          and is_handed_over(was, now, id, spare, potter))
    }
  }

  // So a swap leaves nobody a piece to place again.
  claim if succeeds and wanted is :swap_piece(id, _, _, _) {
    every other, was in before.pieces {
      if other != id and was.placement() is not none {
        result.plan.pieces.get(other)?.placement() is not none
      }
    }
  }

  // After any other edit, the other pieces are all still there, and at most have gone to the
  // unplaced list.
  claim if succeeds and wanted is not :swap_piece(..) {
    every id, was in before.pieces {
      wanted.piece_id() == id
        or (result.plan.pieces.get(id) is some(now) and is_kept(was, now, potter))
    }
  }

  // A piece only loses its support if nothing in the new plan would hold it where it was.
  claim if succeeds {
    every id, now in result.plan.pieces {
      if now.status is :lost_support(last) and before.pieces.get(id)?.status != now.status {
        not would_stand(Piece { ..now, status: :planned(last) }, result.plan, result.steps)
      }
    }
  }

  // Only an edit of a piece's current version goes through, and then the version goes up.
  claim if succeeds and wanted is :change_piece(id, version, _) {
    before.pieces.get(id)?.version == version
      and result.plan.pieces.get(id) is some(now)
      and now.version > version
  }

  claim if succeeds and wanted is :remove_piece(id, version) {
    before.pieces.get(id)?.version == version
  }

  // A piece that's placed goes just where its potter asked.
  claim if succeeds and wanted is :change_piece(id, _, :place(placement)) {
    result.plan.pieces.get(id)?.status is some(:planned(made)) and made == placement
  }

  // Only a request to remove a piece takes it out of the records.
  claim if succeeds {
    every id, _ in before.pieces {
      result.plan.pieces.has(id) or (wanted is :remove_piece(removed, _) and removed == id)
    }
  }

  // Only marking a piece makes it loaded.
  claim if succeeds {
    every id, now in result.plan.pieces {
      if now.status is :loaded(_) {
        before.pieces.get(id) == now
          or (wanted is :change_piece(edited, _, :mark_loaded) and edited == id)
      }
    }
  }

  // A loaded piece stays just as it is, until its own mark is taken back.
  claim if succeeds {
    every id, was in before.pieces {
      if was.status is :loaded(_) {
        result.plan.pieces.get(id) == was
          or (wanted is :change_piece(edited, _, :unmark) and edited == id)
      }
    }
  }

  draft = Draft(propose(before, wanted, potter))

  // Settling unplaces whatever falls, but an edit mustn't let fall what it places.
  if first_let_fall(before, wanted, draft) is some(id) { fail why_unsupported(before, draft, id) }
  settle(draft, potter)
}

// Makes just the edit that was asked for, without looking at what follows from it.
fn propose(before: Plan, wanted: Edit, potter: Str) -> Plan {
  var plan = copy before
  match wanted {
    :set_shelf(number, shelf) => plan.shelves[number] = shelf
    :remove_shelf(number) => if plan.shelves.swap_remove(number) is none { fail Refusal.not_found }
    :add_piece(id, details) => {
      if plan.pieces.has(id) { panic("a new piece's id is in use") }
      if plan.pieces.size >= max_pieces { fail Refusal.too_many_pieces }
      plan.pieces[id] = Piece(details, potter)
    }
    :change_piece(id, version, change) => {
      var piece = piece_to_edit(before, id, version)
      make_change(edit piece, id, change)
      piece.note_change(potter)
      plan.pieces[id] = piece
    }
    :remove_piece(id, version) => {
      if piece_to_edit(before, id, version).status is :loaded(_) { fail Refusal.is_loaded(id) }
      _ = plan.pieces.swap_remove(id)
    }
    :swap_piece(id, version, spare, spare_version) => {
      placement = placement_to_swap(before, id, version, spare, spare_version)
      swap_in(edit plan.pieces, id, spare, placement, potter)
    }
  }

  plan
}

// Unplaces piece `id`, and gives the spare its placement and all that stood in or on it.
fn swap_in(
  edit pieces: Map<Text, Piece>,
  id: Text,
  spare: Text,
  placement: Placement,
  potter: Str,
) {
  claim every other, _ in pieces { (old pieces).has(other) }
  claim every other, was in old pieces {
    pieces.get(other) is some(now)
      and if other == id {
        has_become(was, now, :unplaced, potter)
      } else if other == spare {
        has_become(was, now, :planned(placement), potter)
      } else {
        is_handed_over(was, now, id, spare, potter)
      }
  }

  for other, edit piece in pieces {
    if other == id {
      piece.status = :unplaced
    } else if other == spare {
      piece.status = :planned(placement)
    } else if piece.status is :planned(:piece(seat)) and seat.piece == id {
      piece.status = :planned(:piece(Seat { ..seat, piece: spare }))
    } else {
      continue
    }

    piece.note_change(potter)
  }
}

// Returns the placement that the spare takes over, or fails with the first Refusal that applies.
fn placement_to_swap(
  plan: Plan,
  id: Str,
  version: Int,
  spare: Str,
  spare_version: Int,
) -> Placement {
  piece = piece_to_edit(plan, id, version)
  placement = piece.placement() else fail Refusal.not_placed(id)
  if not plan.pieces.has(spare) { fail Refusal.no_such_spare }
  if piece_to_edit(plan, spare, spare_version).placement() is not none {
    fail Refusal.spare_placed(spare)
  }

  if piece.status is :loaded(_) { fail Refusal.is_loaded(id) }
  placement
}

fn make_change(edit piece: Piece, id: Str, change: Change) {
  match (piece.status, change) {
    (:loaded(placement), :unmark) => piece.status = :planned(placement)
    (:loaded(_), _) => fail Refusal.is_loaded(id)
    (_, :unmark) => fail Refusal.not_loaded(id)
    (:planned(placement), :mark_loaded) => piece.status = :loaded(placement)
    (_, :mark_loaded) => fail Refusal.not_placed(id)
    (_, :describe(details)) => piece.details = details
    (_, :place(placement)) => piece.status = :planned(placement)
    (_, :unplace) => piece.status = :unplaced
  }
}

// Fails with a Refusal unless the piece is still at that version.
pub fn piece_to_edit(plan: Plan, id: Str, version: Int) -> Piece {
  piece = plan.pieces.get(id) else fail Refusal.not_found
  if piece.version != version {
    fail Refusal.out_of_date(id, piece.version, piece.changed_by)
  }

  piece
}

// Of the pieces that the edit gives a placement, returns the first that nothing holds up.
fn first_let_fall(before: Plan, wanted: Edit, draft: Draft) -> Text? {
  match wanted {
    :change_piece(id, _, :place(_)) if not draft.standing.has(id) => id
    :swap_piece(id, _, spare, _) if draft.has_floating() => first_misfit(before, draft, id, spare)
    else => none
  }
}

// Supports come first in the order, so the first piece that a swap lets fall is one that doesn't
// fit.
fn first_misfit(before: Plan, swapped: Draft, id: Str, spare: Str) -> Text {
  order = lay_out(before).map(step => if step.id == id { Text(spare) } else { step.id })
  order.first_where(other => not swapped.standing.has(other))
    else panic("nothing floated before the swap")
}

fn why_unsupported(before: Plan, draft: Draft, id: Str) -> Refusal {
  seat = match draft.plan.pieces[id].placement() else panic("the edit placed it") {
    :shelf(spot) => return :no_such_shelf(spot.shelf)
    :piece(seat) => seat
  }

  if draft.standing.has(seat.piece) { return :does_not_fit(id, seat.piece, seat.joint) }
  support = before.pieces.get(seat.piece) else return :no_such_support
  if support.placement() is none { return :support_unplaced(seat.piece) }

  // A support only falls along with the piece if it was resting on that piece.
  :rests_on_itself(id, seat.piece)
}
