// What a cover shuts in, and why the loading order has that ahead of it. These are all proofs.
import ./layout { Step, supports_come_first }

// Whether two pieces rest on one planter, and `cover` goes over the other, which is either nested
// or a narrower cover.
pub spec fn goes_over(cover: Step, step: Step) -> Bool {
  cover.pose.is_upside_down
    and cover.support is not none
    and cover.support == step.support
    and (not step.pose.is_upside_down or step.pose.planter.rim_mm < cover.pose.planter.rim_mm)
}

// Whether `cover` goes over the step at `inner`, or over something that holds it up.
pub spec fn is_shut_in(steps: [Step], inner: Int, cover: Step) -> Bool {
  claim if result {
    cover.pose.is_upside_down and cover.support is some(covered) and covered < inner
  }

  decreases inner

  step = steps.get(inner) else return false
  step.support is some(below)
    and below < inner
    and (goes_over(cover, step) or is_shut_in(steps, below, cover))
}

pub spec fn fills_before_covering(steps: [Step]) -> Bool {
  opaque

  every cover in 0..steps.size {
    every inner in 0..steps.size {
      if is_shut_in(steps, inner, steps[cover]) { inner < cover }
    }
  }
}

// Of two pieces whose supports are in, the one on the later support goes first. On the same
// support, a cover waits for what it goes over.
pub spec fn may_go_before(first: Step, second: Step) -> Bool {
  below = second.support else return true
  first.support is some(first_below) and first_below >= below and not goes_over(first, second)
}

// Whether every step from this one's support up to `count` rightly went ahead of it.
pub spec fn has_waited_its_turn(step: Step, steps: [Step], count: Int) -> Bool {
  below = step.support else return true
  every at in below + 1..count { steps.get(at) is some(ahead) and may_go_before(ahead, step) }
}

// What a cover goes over is ahead of it, and whatever rests on that has a later support than the
// cover has, so it's ahead too.
pub proof fn taking_turns_fills_before_covering(steps: [Step]) {
  require every at in 0..steps.size { has_waited_its_turn(steps[at], steps, at) }
  require supports_come_first(steps)
  claim fills_before_covering(steps)
}
