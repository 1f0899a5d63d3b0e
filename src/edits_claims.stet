// What the claims on `apply` mean. Each compares the plans before and after an accepted edit.
part of edits

// ## What each edit does

// What shelf `number` has to be after the edit.
spec fn shelf_after(before: Plan, wanted: Edit, number: ShelfNumber) -> Shelf? {
  match wanted {
    :set_shelf(changed, shelf) if changed == number => shelf
    :remove_shelf(removed) if removed == number => none
    else => before.shelves.get(number)
  }
}

// Whether the pieces that the edit names were at the versions that it gives, and are now as it
// asked.
spec fn does_as_asked(before: Plan, after: Plan, wanted: Edit, potter: Str) -> Bool {
  match wanted {
    :set_shelf(..) | :remove_shelf(_) => true
    :add_piece(id, details) => not before.pieces.has(id)
      and after.pieces.get(id)
        == Piece { details, status: :unplaced, version: 1, added_by: potter, changed_by: potter }
    :change_piece(id, version, change) => before.pieces.get(id) is some(was)
      and was.version == version
      and after.pieces.get(id) is some(now)
      and is_changed_as_asked(was, now, change)
      and now.version > version
      and now.added_by == was.added_by
      and now.changed_by == potter
    :remove_piece(id, version) =>
      before.pieces.get(id)?.version == version and not after.pieces.has(id)
    :swap_piece(id, version, spare, spare_version) => before.pieces.get(id) is some(going)
      and going.version == version
      and going.status is :planned(placement)
      and after.pieces.get(id) is some(gone)
      and has_become(going, gone, :unplaced, potter)
      and before.pieces.get(spare) is some(coming)
      and coming.version == spare_version
      and coming.status is :unplaced | :lost_support(_)
      and after.pieces.get(spare) is some(come)
      and has_become(coming, come, :planned(placement), potter)
  }
}

// Whether `now` is `was` with just this change made to its details and its status.
spec fn is_changed_as_asked(was: Piece, now: Piece, change: Change) -> Bool {
  match change {
    // New measurements may cost the piece its own support.
    :describe(details) => now.details == details
      and (now.status == was.status
        or (was.status is :planned(placement) and now.status == :lost_support(placement)))
    :place(placement) => now.details == was.details and now.status == :planned(placement)
    :unplace => now.details == was.details and now.status is :unplaced
    :mark_loaded => now.details == was.details
      and was.status is :planned(placement)
      and now.status == :loaded(placement)
    // It could only lose its support if it were floating already. same_places.stet proves that in a
    // saved plan it doesn't.
    :unmark => now.details == was.details
      and was.status is :loaded(placement)
      and (now.status == :planned(placement) or now.status == :lost_support(placement))
  }
}

// Whether `now` is `was` with this status, one version on, in the potter's name.
spec fn has_become(was: Piece, now: Piece, status: Status, potter: Str) -> Bool {
  now.status == status
    and now.details == was.details
    and now.added_by == was.added_by
    and now.version == was.version + 1
    and now.changed_by == potter
}

// ## What becomes of the other pieces

// Whether they're all still there. A swap hands some to the spare, and leaves nobody a piece to
// place again. Any other edit at most sends them to the unplaced list.
spec fn keeps_the_others(before: Plan, after: Plan, wanted: Edit, potter: Str) -> Bool {
  every other, was in before.pieces {
    if wanted is :swap_piece(id, _, spare, _) {
      other == id
        or other == spare
        or (after.pieces.get(other) is some(now)
          and is_handed_over(was, now, id, spare, potter)
          and (was.placement() is none or now.placement() is not none))
    } else {
      wanted.piece_id() == other
        or (after.pieces.get(other) is some(now) and is_kept(was, now, potter))
    }
  }
}

// Whether a piece that stood in or on piece `id` is on the spare in the same way, and any other is
// unchanged.
spec fn is_handed_over(was: Piece, now: Piece, id: Text, spare: Text, potter: Str) -> Bool {
  if was.status is :planned(:piece(seat)) and seat.piece == id {
    has_become(was, now, :planned(:piece(Seat { ..seat, piece: spare })), potter)
  } else {
    now == was
  }
}

// ## What no edit may do

// Whether a piece only enters the records, or leaves them, when that's what was asked.
spec fn adds_and_drops_no_other(before: Plan, after: Plan, wanted: Edit) -> Bool {
  (every id, _ in after.pieces {
    before.pieces.has(id) or (wanted is :add_piece(added, _) and added == id)
  })
    and every id, _ in before.pieces {
      after.pieces.has(id) or (wanted is :remove_piece(removed, _) and removed == id)
    }
}

// Whether a piece only loses its support if nothing in the new plan would hold it where it was.
spec fn unplaces_only_what_falls(before: Plan, after: SafePlan) -> Bool {
  every id, now in after.plan.pieces {
    if now.status is :lost_support(last) and before.pieces.get(id)?.status != now.status {
      not would_stand(Piece { ..now, status: :planned(last) }, after.plan, after.steps)
    }
  }
}

// Whether only marking a piece makes it loaded, and a loaded piece stays just as it is until its
// own mark is taken back.
spec fn respects_marks(before: Plan, after: Plan, wanted: Edit) -> Bool {
  (every id, now in after.pieces {
    if now.status is :loaded(_) {
      before.pieces.get(id) == now
        or (wanted is :change_piece(edited, _, :mark_loaded) and edited == id)
    }
  })
    and every id, was in before.pieces {
      if was.status is :loaded(_) {
        after.pieces.get(id) == was
          or (wanted is :change_piece(edited, _, :unmark) and edited == id)
      }
    }
}
