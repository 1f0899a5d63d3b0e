// What each planter and each shelf carries.
import ./layout { Step, supports_come_first }
import ./shelf { ShelfNumber }

// Whether the weight of the step at `upper` passes through the one at `lower`.
pub spec fn is_above(steps: [Step], upper: Int, lower: Int) -> Bool {
  claim if result { lower < upper }
  decreases upper

  step = steps.get(upper) else return false
  step.support is some(below)
    and below < upper
    and (below == lower or is_above(steps, below, lower))
}

pub spec fn weight_if_above(steps: [Step], upper: Int, lower: Int) -> Int {
  if steps.get(upper) is some(step) and is_above(steps, upper, lower) {
    step.pose.planter.weight_g
  } else {
    0
  }
}

pub spec fn weight_above(steps: [Step], lower: Int) -> Int {
  range_list(0, steps.size).sum(upper => weight_if_above(steps, upper, lower))
}

// Returns the grams that each step carries, not counting its own weight.
pub fn carried_by_steps(steps: [Step]) -> List<Int> {
  proved require supports_come_first(steps)
  claim result.size == steps.size
  claim every at in 0..steps.size { result[at] == weight_above(steps, at) }

  // Going from the last step, all that's above one has reached it by the time that its turn comes.
  var carried = List.filled(steps.size, 0)
  for done, step in reverse steps {
    invariant every at in 0..steps.size { carried[at] == weight_through(steps, at, done) }

    prove every at in 0..steps.size { adds_its_load(steps, done, at) } by {
      each_rider_adds_its_load(steps, done, at)
    }

    if step.support is some(below) { carried[below] += carried[done] + step.pose.planter.weight_g }
  }

  carried
}

pub spec fn weight_on_shelf(steps: [Step], number: Int) -> Int {
  steps.sum(step => if step.spot.shelf == number { step.pose.planter.weight_g } else { 0 })
}

pub fn carried_by_shelf(steps: [Step], number: ShelfNumber) -> Int {
  claim result == weight_on_shelf(steps, number)

  steps.sum(step => if step.spot.shelf == number { step.pose.planter.weight_g } else { 0 })
}

// ## Why one pass is enough

// The step that rests directly on `lower`, and that `upper` is or is above.
spec fn rider_under(steps: [Step], upper: Int, lower: Int) -> Int {
  claim if is_above(steps, upper, lower) { lower < result <= upper }
  decreases upper

  below = steps.get(upper)?.support else return upper
  if lower < below < upper { rider_under(steps, below, lower) } else { upper }
}

spec fn weight_if_through(steps: [Step], upper: Int, lower: Int, first: Int) -> Int {
  if rider_under(steps, upper, lower) >= first { weight_if_above(steps, upper, lower) } else { 0 }
}

// The weight that reaches `lower` through those of its riders that are at `first` or later.
spec fn weight_through(steps: [Step], lower: Int, first: Int) -> Int {
  range_list(0, steps.size).sum(upper => weight_if_through(steps, upper, lower, first))
}

// Whether counting `rider` too adds its weight and its load to its support, and to nothing else.
spec fn adds_its_load(steps: [Step], rider: Int, lower: Int) -> Bool {
  step = steps.get(rider) else return false
  load = step.pose.planter.weight_g + weight_through(steps, rider, rider + 1)
  weight_through(steps, lower, rider)
    == weight_through(steps, lower, rider + 1) + if step.support == lower { load } else { 0 }
}

proof fn each_rider_adds_its_load(steps: [Step], rider: Int, lower: Int) {
  require 0 <= rider < steps.size and 0 <= lower < steps.size
  require supports_come_first(steps)
  claim adds_its_load(steps, rider, lower)

  prove every upper in 0..steps.size { is_rider_just_if_under(steps, rider, lower, upper) } by {
    finds_the_rider(steps, rider, lower, upper)
  }

  if steps[rider].support == lower {
    sum_differs_at(
      range_list(0, steps.size),
      rider,
      upper => weight_if_through(steps, upper, lower, rider),
      upper => weight_if_through(steps, upper, lower, rider + 1)
        + weight_if_through(steps, upper, rider, rider + 1),
    )
  }
}

spec fn is_rider_just_if_under(steps: [Step], rider: Int, lower: Int, upper: Int) -> Bool {
  (is_above(steps, upper, lower) and rider_under(steps, upper, lower) == rider)
    == (steps.get(rider)?.support == lower and (upper == rider or is_above(steps, upper, rider)))
}

proof fn finds_the_rider(steps: [Step], rider: Int, lower: Int, upper: Int) {
  require 0 <= rider < steps.size
  require supports_come_first(steps)
  claim is_rider_just_if_under(steps, rider, lower, upper)
  decreases upper

  if steps.get(upper)?.support is some(below) and below < upper {
    finds_the_rider(steps, rider, lower, below)
  }
}
