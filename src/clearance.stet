// Whether there's room for each piece. A shelf's `gap_mm` is the air to leave beside and over its
// stacks.
import ./layout { Step }
import ./shelf { Shelf }

// A rim is a planter's widest part, so it's the rims that have to stay over the shelf.
pub fn overhangs(step: Step, shelf: Shelf) -> Bool {
  nearest_edge_x = min(step.spot.x_mm, shelf.width_mm - step.spot.x_mm)
  nearest_edge_y = min(step.spot.y_mm, shelf.depth_mm - step.spot.y_mm)
  2 * min(nearest_edge_x, nearest_edge_y) < step.pose.planter.rim_mm
}

pub fn is_too_tall(step: Step, shelf: Shelf) -> Bool {
  step.pose.top_mm() + shelf.gap_mm > shelf.headroom_mm
}

// Whether two pieces are in each other's way. Pieces of different stacks have to be apart as seen
// from above, whatever their heights, so that either can be lowered in after the other.
pub fn collide(a: Step, b: Step, shelf: Shelf) -> Bool {
  if a.spot.shelf != b.spot.shelf { return false }
  (across, back) = (a.spot.x_mm - b.spot.x_mm, a.spot.y_mm - b.spot.y_mm)
  if across == 0 and back == 0 { return a.pose.runs_into(b.pose) }

  // Both sides are doubled and squared, so that nothing is rounded.
  needed = a.pose.planter.rim_mm + b.pose.planter.rim_mm + 2 * shelf.gap_mm
  4 * (across * across + back * back) < needed * needed
}
