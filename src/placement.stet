// Where a potter wants a piece to go. It names just what's directly under the piece, so it stays
// right when that's moved.
import json { Json }
import ./planter { Joint }
import ./shelf { ShelfNumber }
import ./units { Distance }

pub type Placement = shelf(Spot) | piece(Seat)
pub Placement is Json { tag = :member("on") }

// The centre of a stack, measured from its shelf's left edge and from its back edge.
pub data Spot { shelf: ShelfNumber, x_mm: Distance, y_mm: Distance }
pub Spot is Json

pub data Seat { piece: Text, joint: Joint }
