// Whether there's room for each piece. A shelf's `gap_mm` is the air to leave beside and over its
// stacks.
import ./clay { are_apart, could_sink, share_no_clay }
import ./covers { is_shut_in }
import ./layout { Step, supports_come_first }
import ./neighbours { is_apart_from_those_beside, is_beside }
import ./planter { cover_air_mm }
import ./shelf { Shelf }

// A rim is a planter's widest part, so it's the rims that have to stay over the shelf.
pub fn overhangs(step: Step, shelf: Shelf) -> Bool {
  nearest_edge_x = min(step.pose.x_mm, shelf.width_mm - step.pose.x_mm)
  nearest_edge_y = min(step.pose.y_mm, shelf.depth_mm - step.pose.y_mm)
  2 * min(nearest_edge_x, nearest_edge_y) < step.pose.planter.rim_mm
}

pub fn is_too_tall(step: Step, shelf: Shelf) -> Bool {
  step.pose.top_mm() + shelf.gap_mm > shelf.headroom_mm
}

// Whether two pieces leave each other room. On one shelf, they have no clay in the same place, and
// if they're of different stacks, their rims are at least the gap apart.
pub spec fn leave_room(a: Step, b: Step, shelf: Shelf) -> Bool {
  opaque

  a.spot.shelf != b.spot.shelf
    or (share_no_clay(a.pose, b.pose)
      and (a.spot == b.spot or are_apart(a.pose, b.pose, shelf.gap_mm)))
}

// Whether two pieces are in each other's way. Pieces of different stacks have to be apart as seen
// from above, whatever their heights, so that either can be lowered in after the other. So do those
// that are side by side in a planter, but with no gap. Of any other two in a stack, one has to be
// above the other or in its hollow.
pub fn collide(a: Step, b: Step, shelf: Shelf, are_side_by_side: Bool = false) -> Bool {
  claim result or leave_room(a, b, shelf)
  claim if are_side_by_side and not are_apart(a.pose, b.pose, 0) { result }
  claim if a.spot != b.spot and not are_side_by_side and leave_room(a, b, shelf) { not result }

  if are_side_by_side and not a.pose.is_apart_from(b.pose, 0) { return true }
  if a.spot.shelf != b.spot.shelf { return false }
  if a.spot != b.spot { return not a.pose.is_apart_from(b.pose, shelf.gap_mm) }
  not are_side_by_side and a.pose.must_stand_apart_from(b.pose)
}

// Returns the first step that's ahead of the one at `at`, and collides with it.
pub fn first_in_the_way(steps: [Step], at: Size, shelf: Shelf) -> Size? {
  require at < steps.size
  proved require supports_come_first(steps)
  claim if result is some(other) { other < at }
  claim if result is none {
    is_apart_from_those_beside(steps, at)
      and every other in 0..at { leave_room(steps[other], steps[at], shelf) }
  }

  // Whether an earlier piece stands beside this one depends on which two of this one's supports it
  // comes between. Those can only be followed downwards, so the stretches between them are searched
  // from the last to the first, and a collision in an earlier stretch replaces one in a later.
  step = steps[at]
  var reached = at, first: Size? = none
  while steps[reached].support is some(below) {
    invariant reached <= at
    invariant every earlier in 0..reached {
      is_beside(steps, earlier, at) == is_beside(steps, earlier, reached)
    }

    invariant if first is none {
      every done in reached..at {
        leave_room(steps[done], step, shelf)
          and (not is_beside(steps, done, at) or are_apart(steps[done].pose, step.pose, 0))
      }
    }

    is_upright = not steps[reached].pose.is_upside_down
    for other in below..reached {
      // What comes between an upright piece and its support is beside it. A cover goes over that.
      are_side_by_side = is_upright and other > below
      if collide(steps[other], step, shelf, are_side_by_side) {
        first = other
        break
      }
    }

    reached = below
  }

  // The other stacks come ahead of all that.
  steps[..reached].find_where(other => collide(other, step, shelf)) else first
}

// If the step at `at` is a cover, returns the first piece that it shuts in with too little air. In
// a loading order, what it shuts in is all that comes between its support and itself.
pub fn too_close_under(steps: [Step], at: Size) -> Size? {
  require at < steps.size
  claim if result is some(inner) { inner < at }
  claim if result is none {
    every inner in 0..at {
      if is_shut_in(steps, inner, steps[at]) {
        could_sink(steps[at].pose, steps[inner].pose, cover_air_mm)
      }
    }
  }

  cover = steps[at]
  if not cover.pose.is_upside_down { return none }
  covered = try cover.support
  for inner in covered + 1..at {
    if not cover.pose.has_air_over(steps[inner].pose) { return inner }
  }

  none
}
