// The whole plan, as a plain value.
import ./piece { Piece }
import ./shelf { Shelf, ShelfNumber }

pub const max_pieces = 5_000

pub data Plan { shelves: Map<ShelfNumber, Shelf> = Map(), pieces: Map<Text, Piece> = Map() }

// Whether two plans have the same shelves and pieces. They may list them in different orders, as a
// plan does once it's been saved and read back.
pub spec fn has_same_rows(a: Plan, b: Plan) -> Bool {
  (every number: ShelfNumber { a.shelves.get(number) == b.shelves.get(number) })
    and every id: Text { a.pieces.get(id) == b.pieces.get(id) }
}
