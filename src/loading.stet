// Keeps the loaded marks true to what can be done in a real kiln.
import ./covers { goes_over, is_shut_in }
import ./layout { Step, supports_come_first }
import ./plan { Plan }
import ./refusal { Refusal }

pub fn is_loaded(plan: Plan, step: Step) -> Bool {
  claim result == (plan.pieces.get(step.id) is some(piece) and piece.status is :loaded(_))

  plan.pieces.get(step.id)?.status is some(:loaded(_))
}

pub spec fn is_on_loaded(plan: Plan, steps: [Step], step: Step) -> Bool {
  below = step.support else return true
  steps.get(below) is some(support) and is_loaded(plan, support)
}

// Fails unless every loaded piece still stands, on a shelf or on another loaded piece.
pub fn check_supports(plan: Plan, steps: [Step], standing: Set<Text>) {
  claim if succeeds {
    every id, piece in plan.pieces {
      if piece.status is :loaded(_) { standing.has(id) }
    }
  }

  claim if succeeds {
    every step in steps {
      if is_loaded(plan, step) { is_on_loaded(plan, steps, step) }
    }
  }

  for id, piece in plan.pieces {
    if piece.status is :loaded(_) and not standing.has(id) { fail Refusal.is_loaded(id) }
  }

  for step in steps {
    if step.support is some(below) and is_loaded(plan, step) and not is_loaded(plan, steps[below]) {
      fail Refusal.out_of_order(step.id, steps[below].id)
    }
  }
}

pub spec fn is_under_a_loaded_cover(plan: Plan, steps: [Step], inner: Int) -> Bool {
  any cover in steps { is_loaded(plan, cover) and is_shut_in(steps, inner, cover) }
}

// Fails if a piece that's still to be loaded is inside a pair whose cover is already on.
pub fn check_covers(plan: Plan, steps: [Step]) {
  proved require supports_come_first(steps)
  claim succeeds == every at in 0..steps.size {
    if is_under_a_loaded_cover(plan, steps, at) { is_loaded(plan, steps[at]) }
  }

  for inner, cover in loaded_covers_over(plan, steps) {
    if not is_loaded(plan, steps[inner]) { fail Refusal.shut_in(steps[inner].id, steps[cover].id) }
  }
}

// From the position of each piece that's shut in to that of a loaded cover over it.
pub fn loaded_covers_over(plan: Plan, steps: [Step]) -> Map<Size, Size> {
  proved require supports_come_first(steps)
  claim every inner, cover in result { inner < steps.size and cover < steps.size }
  claim every at in 0..steps.size { result.has(at) == is_under_a_loaded_cover(plan, steps, at) }

  covers = widest_loaded_covers(plan, steps)
  var shut_in_by = Map<Size, Size>()
  for at, step in steps {
    invariant every inner, cover in shut_in_by {
      inner < at
        and cover < steps.size
        and is_loaded(plan, steps[cover])
        and is_shut_in(steps, inner, steps[cover])
    }

    invariant every inner in 0..at {
      if is_under_a_loaded_cover(plan, steps, inner) { shut_in_by.has(inner) }
    }

    below = step.support else continue
    shut_in_by[at] = if covers.get(below) is some(own) and is_wider_cover(steps[own], step) {
      own
    } else {
      shut_in_by.get(below) else continue
    }
  }

  shut_in_by
}

spec fn is_loaded_cover_on(plan: Plan, step: Step, below: Int) -> Bool {
  step.pose.is_upside_down and is_loaded(plan, step) and step.support == below
}

// From the position of each covered planter to that of its outermost cover in the kiln.
fn widest_loaded_covers(plan: Plan, steps: [Step]) -> Map<Size, Size> {
  claim every below, at in result {
    at < steps.size and is_loaded_cover_on(plan, steps[at], below)
  }

  claim every step in steps {
    if step.support is some(below) and is_loaded_cover_on(plan, step, below) {
      result.get(below) is some(at)
        and at < steps.size
        and steps[at].pose.planter.rim_mm >= step.pose.planter.rim_mm
    }
  }

  var covers = Map<Size, Size>()
  for at, step in steps {
    if step.pose.is_upside_down and is_loaded(plan, step) and step.support is some(below) {
      if covers.get(below) is some(other) and is_wider_cover(steps[other], step) { continue }
      covers[below] = at
    }
  }

  covers
}

fn is_wider_cover(step: Step, other: Step) -> Bool {
  step.pose.cover_width_mm() > other.pose.cover_width_mm()
}
