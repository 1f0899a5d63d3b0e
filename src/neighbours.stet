// Which pieces stand side by side, and where the loading order has them. These are all proofs.
import ./clay { are_apart }
import ./covers { has_waited_its_turn }
import ./layout { Step, supports_come_first }
import ./weights { is_above }

// Whether two steps stand upright on the floor of one planter, or on its base.
spec fn stand_together(steps: [Step], first: Int, second: Int) -> Bool {
  steps.get(first) is some(a)
    and steps.get(second) is some(b)
    and first < second
    and a.support is not none
    and a.support == b.support
    and not a.pose.is_upside_down
    and not b.pose.is_upside_down
}

spec fn is_or_is_above(steps: [Step], upper: Int, lower: Int) -> Bool {
  upper == lower or is_above(steps, upper, lower)
}

// Whether any two pieces in one planter, each with all that it holds up, are apart as seen from
// above.
pub spec fn keeps_neighbours_apart(steps: [Step]) -> Bool {
  opaque

  every first in 0..steps.size {
    every second in 0..steps.size {
      if stand_together(steps, first, second) { are_wholly_apart(steps, first, second) }
    }
  }
}

spec fn are_wholly_apart(steps: [Step], first: Int, second: Int) -> Bool {
  every a in 0..steps.size {
    every b in 0..steps.size {
      if is_or_is_above(steps, a, first) and is_or_is_above(steps, b, second) {
        are_apart(steps[a].pose, steps[b].pose, 0)
      }
    }
  }
}

// How the code finds them. Whatever comes between an upright piece and its support is beside that
// piece, and beside all that it holds up.
pub spec fn is_beside(steps: [Step], earlier: Int, at: Int) -> Bool {
  claim if result { 0 < earlier < at }
  decreases at

  step = steps.get(at) else return false
  step.support is some(below)
    and below < at
    and ((not step.pose.is_upside_down and below < earlier < at)
      or is_beside(steps, earlier, below))
}

pub spec fn is_apart_from_those_beside(steps: [Step], at: Int) -> Bool {
  step = steps.get(at) else return false
  every earlier in 0..at {
    if is_beside(steps, earlier, at) { are_apart(steps[earlier].pose, step.pose, 0) }
  }
}

pub proof fn those_beside_are_all_the_neighbours(steps: [Step]) {
  require every at in 0..steps.size { has_waited_its_turn(steps[at], steps, at) }
  require supports_come_first(steps)
  require every at in 0..steps.size { is_apart_from_those_beside(steps, at) }
  claim keeps_neighbours_apart(steps)

  prove every first in 0..steps.size {
    every second in 0..steps.size {
      if stand_together(steps, first, second) { are_wholly_apart(steps, first, second) }
    }
  } by {
    prove every a in 0..steps.size {
      if is_or_is_above(steps, a, first) { first <= a < second }
    } by {
      goes_in_whole(steps, first, second, a)
    }

    prove every a in first..second {
      every b in 0..steps.size {
        if is_or_is_above(steps, b, second) { is_beside(steps, a, b) }
      }
    }
  }
}

// All that the first holds up goes in ahead of the second.
proof fn goes_in_whole(steps: [Step], first: Int, second: Int, upper: Int) {
  require every at in 0..steps.size { has_waited_its_turn(steps[at], steps, at) }
  require stand_together(steps, first, second) and is_or_is_above(steps, upper, first)
  require supports_come_first(steps)
  claim upper < second
  decreases upper

  if upper != first and steps[upper].support is some(below) {
    goes_in_whole(steps, first, second, below)
  }
}
