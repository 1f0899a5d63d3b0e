// What each planter and each shelf carries.
import ./layout { Step }
import ./shelf { ShelfNumber }

// Whether the weight of the step at `upper` passes through the one at `lower`.
pub spec fn is_above(steps: [Step], upper: Int, lower: Int) -> Bool {
  claim if result { lower < upper }
  decreases upper

  step = steps.get(upper) else return false
  step.support is some(below)
    and below < upper
    and (below == lower or is_above(steps, below, lower))
}

pub spec fn weight_if_above(steps: [Step], upper: Int, lower: Int) -> Int {
  if steps.get(upper) is some(step) and is_above(steps, upper, lower) {
    step.pose.planter.weight_g
  } else {
    0
  }
}

pub spec fn weight_above(steps: [Step], lower: Int) -> Int {
  range_list(0, steps.size).sum(upper => weight_if_above(steps, upper, lower))
}

// Returns the grams that each step carries, not counting its own weight.
pub fn carried_by_steps(steps: [Step]) -> List<Int> {
  require every at in 0..steps.size {
    if steps[at].support is some(below) { below < at }
  }

  claim result.size == steps.size
  claim every at in 0..steps.size { result[at] == weight_above(steps, at) }

  var carried = List.filled(steps.size, 0)
  for done in 0..steps.size {
    invariant every at in 0..steps.size {
      carried[at] == range_list(0, done).sum(upper => weight_if_above(steps, upper, at))
    }

    press_down(steps, done, edit carried)
  }

  carried
}

// Adds one step's weight to everything under it.
fn press_down(steps: [Step], upper: Size, edit carried: List<Int>) {
  proved require upper < steps.size and carried.size == steps.size
  proved require every at in 0..steps.size {
    if steps[at].support is some(below) { below < at }
  }

  claim carried.size == steps.size
  claim every at in 0..steps.size {
    carried[at] == (old carried)[at] + weight_if_above(steps, upper, at)
  }

  weight_g = steps[upper].pose.planter.weight_g
  var reached = upper
  while steps[reached].support is some(below) {
    invariant every at in 0..reached {
      carried[at] == (old carried)[at]
        and is_above(steps, upper, at) == is_above(steps, reached, at)
    }

    invariant every at in reached..steps.size {
      carried[at] == (old carried)[at] + weight_if_above(steps, upper, at)
    }

    carried[below] += weight_g
    reached = below
  }
}

pub spec fn weight_on_shelf(steps: [Step], number: Int) -> Int {
  steps.sum(step => if step.spot.shelf == number { step.pose.planter.weight_g } else { 0 })
}

pub fn carried_by_shelf(steps: [Step], number: ShelfNumber) -> Int {
  claim result == weight_on_shelf(steps, number)

  steps.sum(step => if step.spot.shelf == number { step.pose.planter.weight_g } else { 0 })
}
