// The whole plan, as a plain value.
import ./piece { Piece }
import ./shelf { Shelf, ShelfNumber }

pub const max_pieces = 5_000

pub data Plan { shelves: Map<ShelfNumber, Shelf> = Map(), pieces: Map<Text, Piece> = Map() }
