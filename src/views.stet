// What clients are shown.
import format { Flat }
import json { Json }
import ./piece { Details, Piece }
import ./plan { Plan }
import ./shelf { Shelf, ShelfNumber }

pub data PieceView {
  id: Text,
  version: Int,
  details: Flat<Details>,
  added_by: Text,
  changed_by: Text,
}

pub PieceView is Json

pub fn of_piece(id: Str, piece: Piece) -> PieceView {
  Piece { details, version, added_by, changed_by, .. } = piece
  PieceView { id, version, details: Flat(details), added_by, changed_by }
}

data ShelfView { number: ShelfNumber, shelf: Flat<Shelf> }

pub data PlanView { shelves: List<ShelfView>, unplaced: List<PieceView> }
pub PlanView is Json

pub fn of_plan(plan: Plan) -> PlanView {
  PlanView {
    shelves: plan.shelves.map((number, shelf) => ShelfView { number, shelf: Flat(shelf) }),
    unplaced: plan.pieces.map((id, piece) => of_piece(id, piece)),
  }
}

// The reply to an edit. It has the piece that the edit was about, if there still is one.
pub data EditView { piece: PieceView? }
pub EditView is Json

pub fn of_edit(plan: Plan, id: Text?) -> EditView {
  EditView {
    piece: if id is some(key) and plan.pieces.get(key) is some(piece) {
      of_piece(key, piece)
    } else {
      none
    },
  }
}
