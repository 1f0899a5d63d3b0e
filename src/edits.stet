// Every way to change the plan.
//
// An edit is applied to the plan as it is now, and not as its potter last saw it. So edits of
// different pieces merge, and only an edit of a piece that has since changed is out of date.
import ./piece { Details, Piece }
import ./plan { Plan, max_pieces }
import ./refusal { Refusal }
import ./shelf { Shelf, ShelfNumber }

pub type Edit =
  | set_shelf(number: ShelfNumber, shelf: Shelf)
  | add_piece(id: Text, details: Details)
  | change_piece(id: Text, version: Int, change: Change)
  | remove_piece(id: Text, version: Int)

pub type Change = describe(Details)

// The piece that the edit is about.
pub fn Edit.piece_id(self) -> Text? {
  match self {
    :add_piece(id, _) | :change_piece(id, _, _) | :remove_piece(id, _) => id
    :set_shelf(_, _) => none
  }
}

// Returns the plan as it would be after the edit, or fails with a Refusal.
pub fn apply(before: Plan, wanted: Edit, potter: Str) -> Plan {
  var plan = copy before
  match wanted {
    :set_shelf(number, shelf) => plan.shelves[number] = shelf
    :add_piece(id, details) => {
      if plan.pieces.has(id) { panic("a new piece's id is in use") }
      if plan.pieces.size >= max_pieces { fail Refusal.too_many_pieces }
      plan.pieces[id] = Piece(details, potter)
    }
    :change_piece(id, version, change) => {
      var piece = piece_to_edit(before, id, version)
      match change {
        :describe(details) => piece.details = details
      }

      piece.note_change(potter)
      plan.pieces[id] = piece
    }
    :remove_piece(id, version) => {
      _ = piece_to_edit(before, id, version)
      _ = plan.pieces.swap_remove(id)
    }
  }

  plan
}

fn piece_to_edit(plan: Plan, id: Str, version: Int) -> Piece {
  piece = plan.pieces.get(id) else fail Refusal.not_found
  if piece.version != version {
    fail Refusal.out_of_date(id, piece.version, piece.changed_by)
  }

  piece
}
