// The kiln's shelves, which the kiln master sets up.
import json { Json }
import ./units { Distance, Length, WeightLimit }

// Shelves are loaded in the order of their numbers.
pub type ShelfNumber = Int where 1 <= it <= 1_000

// The headroom is the height from the shelf's surface to whatever is over it.
pub data Shelf {
  width_mm: Length,
  depth_mm: Length,
  headroom_mm: Length,
  limit_g: WeightLimit,
  gap_mm: Distance = 0,
}

pub Shelf is Json

// A shelf as it may be set now. One that an older version saved may be any Shelf.
pub type NewShelf = Shelf where it.gap_mm < it.headroom_mm

// How tall a stack may be. A shelf that an older version saved may have no room at all.
pub fn Shelf.room_mm(self) -> Int { max(@headroom_mm - @gap_mm, 0) }
