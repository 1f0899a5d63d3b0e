// Where a potter wants a piece to go. It names just what's directly under the piece, so it stays
// right when that's moved.
import json { Json }
import ./planter { Joint }
import ./shelf { ShelfNumber }
import ./units { Distance, Offset }

pub type Placement = shelf(Spot) | piece(Seat)
pub Placement is Json { tag = :member("on") }

// The centre of a stack, measured from its shelf's left edge and from its back edge.
pub data Spot { shelf: ShelfNumber, x_mm: Distance, y_mm: Distance }
pub Spot is Json

// The offsets say how far the piece's centre is to the right of its planter's, and to the front of
// it. They're optional, since other joints can't even be given a 0.
pub data Seat { piece: Text, joint: Joint, dx_mm: Offset? = none, dy_mm: Offset? = none }
  where joint is :nested or (dx_mm is none and dy_mm is none), "only a nested piece has offsets"

pub Seat is Json { null_is_none = false }

pub fn Seat.offsets(self) -> (Offset, Offset) { (@dx_mm else 0, @dy_mm else 0) }

// The same placement as it's saved and shown, which is with both offsets, unless both are 0.
pub fn Placement.normalized(self) -> Placement {
  :piece(seat) = self else return self
  match seat.offsets() {
    (0, 0) => :piece(Seat { ..seat, dx_mm: none, dy_mm: none })
    (dx_mm, dy_mm) => :piece(Seat { ..seat, dx_mm, dy_mm })
  }
}
