// Whether there's room for each piece. A shelf's `gap_mm` is the air to leave beside and over its
// stacks.
import ./clay { could_sink, share_no_clay }
import ./covers { is_shut_in }
import ./layout { Step }
import ./planter { cover_air_mm }
import ./shelf { Shelf }

// A rim is a planter's widest part, so it's the rims that have to stay over the shelf.
pub fn overhangs(step: Step, shelf: Shelf) -> Bool {
  nearest_edge_x = min(step.pose.x_mm, shelf.width_mm - step.pose.x_mm)
  nearest_edge_y = min(step.pose.y_mm, shelf.depth_mm - step.pose.y_mm)
  2 * min(nearest_edge_x, nearest_edge_y) < step.pose.planter.rim_mm
}

pub fn is_too_tall(step: Step, shelf: Shelf) -> Bool {
  step.pose.top_mm() + shelf.gap_mm > shelf.headroom_mm
}

// Whether two pieces on a shelf leave each other room. In one stack, they have no clay in the same
// place. Otherwise their centres are at least both radiuses and the gap apart.
pub spec fn leave_room(a: Step, b: Step, shelf: Shelf) -> Bool {
  opaque

  if a.spot == b.spot { return share_no_clay(a.pose, b.pose) }
  a.spot.shelf != b.spot.shelf or are_apart(a, b, shelf.gap_mm)
}

// This is in half millimetres, in which a radius is a whole number.
spec fn are_apart(a: Step, b: Step, gap_mm: Int) -> Bool {
  (x, y) = (2 * b.pose.x_mm - 2 * a.pose.x_mm, 2 * b.pose.y_mm - 2 * a.pose.y_mm)
  reach = a.pose.planter.rim_mm + 2 * gap_mm + b.pose.planter.rim_mm
  reach * reach <= x * x + y * y
}

// Whether two pieces are in each other's way. Pieces of different stacks have to be apart as seen
// from above, whatever their heights, so that either can be lowered in after the other.
pub fn collide(a: Step, b: Step, shelf: Shelf) -> Bool {
  claim result or leave_room(a, b, shelf)
  claim if a.spot != b.spot and leave_room(a, b, shelf) { not result }

  if a.spot.shelf != b.spot.shelf { return false }
  if a.spot == b.spot { return a.pose.runs_into(b.pose) }

  // Both sides are doubled and squared, so that nothing is rounded.
  (across, back) = (a.pose.x_mm - b.pose.x_mm, a.pose.y_mm - b.pose.y_mm)
  needed = a.pose.planter.rim_mm + b.pose.planter.rim_mm + 2 * shelf.gap_mm
  4 * (across * across + back * back) < needed * needed
}

// If the step at `at` is a cover, returns the first piece that it shuts in with too little air. In
// a loading order, what it shuts in is all that comes between its support and itself.
pub fn too_close_under(steps: [Step], at: Size) -> Size? {
  require at < steps.size
  claim if result is some(inner) { inner < at }
  claim if result is none {
    every inner in 0..at {
      if is_shut_in(steps, inner, steps[at]) {
        could_sink(steps[at].pose, steps[inner].pose, cover_air_mm)
      }
    }
  }

  cover = steps[at]
  if not cover.pose.is_upside_down { return none }
  covered = try cover.support
  for inner in covered + 1..at {
    if not cover.pose.has_air_over(steps[inner].pose) { return inner }
  }

  none
}
