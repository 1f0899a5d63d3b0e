// Keeps each piece's centre over the base of every planter that carries it.
import ./circles { is_in_or_on_circle, is_no_further_than }
import ./layout { Step, supports_come_first }
import ./planter { Pose }
import ./refusal { Refusal }
import ./weights { is_above }

// This is in half millimetres, in which a radius is a whole number.
spec fn is_over_base(upper: Pose, lower: Pose) -> Bool {
  is_in_or_on_circle(
    2 * upper.x_mm - 2 * lower.x_mm,
    2 * upper.y_mm - 2 * lower.y_mm,
    lower.planter.base_mm,
  )
}

spec fn would_tip(steps: [Step], upper: Int, lower: Int) -> Bool {
  is_above(steps, upper, lower)
    and steps.get(upper) is some(piece)
    and steps.get(lower) is some(carrier)
    and not is_over_base(piece.pose, carrier.pose)
}

pub spec fn is_steady(steps: [Step]) -> Bool {
  opaque

  every upper in 0..steps.size {
    every lower in 0..steps.size { not would_tip(steps, upper, lower) }
  }
}

// Fails for the first piece whose centre is beyond the base of a planter that carries it.
pub fn check_tipping(steps: [Step]) {
  proved require supports_come_first(steps)
  claim succeeds == is_steady(steps)

  for at, step in steps {
    invariant every upper in 0..at {
      every lower in 0..steps.size { not would_tip(steps, upper, lower) }
    }

    // A centred piece is over all the bases that its support is over.
    support = steps[step.support else continue]
    if step.pose.x_mm == support.pose.x_mm and step.pose.y_mm == support.pose.y_mm { continue }
    if lowest_tipped(steps, at) is some(lower) { fail Refusal.would_tip(step.id, steps[lower].id) }
  }
}

// Returns the lowest planter that carries the step at `upper`, but whose base isn't under its
// centre.
fn lowest_tipped(steps: [Step], upper: Size) -> Size? {
  proved require upper < steps.size
  proved require supports_come_first(steps)
  claim if result is some(lower) { would_tip(steps, upper, lower) }
  claim every lower in 0..(result else steps.size) { not would_tip(steps, upper, lower) }

  Pose { x_mm, y_mm, .. } = steps[upper].pose
  var reached = upper, lowest: Size? = none
  while steps[reached].support is some(below) {
    invariant every at in 0..reached { is_above(steps, upper, at) == is_above(steps, reached, at) }
    invariant every lower in reached..(lowest else steps.size) {
      not would_tip(steps, upper, lower)
    }

    carrier = steps[below].pose
    if not is_no_further_than(
      2 * (x_mm - carrier.x_mm),
      2 * (y_mm - carrier.y_mm),
      carrier.planter.base_mm,
    ) {
      lowest = below
    }

    reached = below
  }

  lowest
}
