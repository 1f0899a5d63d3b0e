// Works out where each piece stands, by building the load up from the shelves.
import ./covers {
  fills_before_covering, goes_over, has_waited_its_turn, may_go_before,
  taking_turns_fills_before_covering,
}
import ./piece { Piece }
import ./placement { Placement, Seat, Spot }
import ./plan { Plan }
import ./planter { Planter, Pose, would_hold }

// One piece in the loading order. `spot` is where its stack stands, and its pose has its own
// centre. `support` is the position in that order of the piece under it, or none if it's on the
// shelf.
pub data Step { id: Text, spot: Spot, pose: Pose, support: Size? }

// Whether a step is where the plan says, on a shelf or on one of the first `count` steps.
pub spec fn is_supported(step: Step, plan: Plan, steps: [Step], count: Int) -> Bool {
  piece = plan.pieces.get(step.id) else return false
  placement = piece.placement() else return false
  step.pose.planter == piece.details.planter and match placement {
    :shelf(spot) => plan.shelves.has(spot.shelf)
      and step.support is none
      and step.spot == spot
      and step.pose.x_mm == spot.x_mm
      and step.pose.y_mm == spot.y_mm
      and step.pose.bottom_mm == 0
      and not step.pose.is_upside_down
    :piece(seat) => step.support is some(below)
      and below < count
      and steps.get(below) is some(support)
      and support.id == seat.piece
      and rests_on(step, support, seat)
  }
}

spec fn rests_on(step: Step, support: Step, seat: Seat) -> Bool {
  lower = support.pose.planter
  rise = if seat.joint is :nested { lower.wall_mm } else { lower.height_mm }
  step.spot == support.spot
    and step.pose.x_mm == support.pose.x_mm + (seat.dx_mm else 0)
    and step.pose.y_mm == support.pose.y_mm + (seat.dy_mm else 0)
    and step.pose.bottom_mm == support.pose.bottom_mm + rise
    and step.pose.is_upside_down == (seat.joint is :rim_to_rim)
    and would_hold(support.pose, step.pose.planter, seat.joint, seat.offsets())
}

pub spec fn has_step(steps: [Step], id: Str) -> Bool {
  any step in steps { step.id == id }
}

// So a walk down the supports ends, and a pass over the steps meets each support before its load.
pub spec fn supports_come_first(steps: [Step]) -> Bool {
  every at in 0..steps.size {
    if steps[at].support is some(below) { below < at }
  }
}

pub spec fn has_no_repeats(steps: [Step]) -> Bool {
  every at in 0..steps.size {
    every other in 0..at { steps[other].id != steps[at].id }
  }
}

pub spec fn is_on_a_shelf(piece: Piece, plan: Plan) -> Bool {
  piece.placement() is some(:shelf(spot)) and plan.shelves.has(spot.shelf)
}

pub spec fn is_held_by(piece: Piece, support: Step) -> Bool {
  piece.placement() is some(:piece(seat))
    and seat.piece == support.id
    and would_hold(support.pose, piece.details.planter, seat.joint, seat.offsets())
}

pub spec fn would_stand(piece: Piece, plan: Plan, steps: [Step]) -> Bool {
  is_on_a_shelf(piece, plan) or any support in steps { is_held_by(piece, support) }
}

// Whether the steps are a loading order of just those pieces that are held up.
pub spec fn is_layout(plan: Plan, steps: [Step]) -> Bool {
  // Each piece comes after its support, and none comes twice.
  (every at in 0..steps.size { is_supported(steps[at], plan, steps, at) })
    and has_no_repeats(steps)
    // Nothing that's held up is left out.
    and (every id, piece in plan.pieces {
      if would_stand(piece, plan, steps) { has_step(steps, id) }
    })
    // Each cover comes after all that it shuts in.
    and fills_before_covering(steps)
}

// Returns the pieces that are held up, in loading order: shelf by shelf, from the back to the
// front, and a whole stack at a time. A piece is left out if its shelf is gone, or if its support
// is gone, is left out or doesn't fit it.
pub fn lay_out(plan: Plan) -> List<Step> {
  claim is_layout(plan, result)
  claim every at in 0..result.size { has_waited_its_turn(result[at], result, at) }

  riders = riders_by_support(plan)
  var steps = List<Step>(), pending = stack_bottoms(plan), done = Set<Text>()
  while pending.pop() is some(step) {
    invariant every at in 0..steps.size { is_supported(steps[at], plan, steps, at) }
    invariant every waiting in pending { is_supported(waiting, plan, steps, steps.size) }
    invariant every laid in steps { done.has(laid.id) }
    invariant every id in done { has_step(steps, id) }
    invariant every id, piece in plan.pieces {
      if is_on_a_shelf(piece, plan) { done.has(id) or has_step(pending, id) }
    }

    invariant every support in steps {
      every id, piece in plan.pieces {
        if is_held_by(piece, support) { done.has(id) or has_step(pending, id) }
      }
    }

    invariant every at in 0..steps.size { has_waited_its_turn(steps[at], steps, at) }
    invariant every waiting in pending { has_waited_its_turn(waiting, steps, steps.size) }
    invariant is_next_last(pending)

    if done.has(step.id) { continue }
    done.add(step.id)
    if riders.get(step.id) is some(on_it) { pending.append(seated_on(step, steps.size, on_it)) }

    steps.push(step)
  }

  proof taking_turns_fills_before_covering(steps)
  steps
}

spec fn is_next_last(pending: [Step]) -> Bool {
  every sooner in 0..pending.size {
    every later in 0..sooner { may_go_before(pending[sooner], pending[later]) }
  }
}

// The pieces that stand on shelves. The one to load first is last.
fn stack_bottoms(plan: Plan) -> List<Step> {
  claim every step in result { step.support is none and is_supported(step, plan, [], 0) }
  claim every id, piece in plan.pieces {
    if is_on_a_shelf(piece, plan) { has_step(result, id) }
  }

  var bottoms = List<Step>()
  for id, piece in plan.pieces {
    if piece.placement() is some(:shelf(spot)) and plan.shelves.has(spot.shelf) {
      bottoms.push(Step {
        id,
        spot,
        pose: Pose.on_shelf(piece.details.planter, spot.x_mm, spot.y_mm),
        support: none,
      })
    }
  }

  bottoms.sort_by(step => (-step.spot.shelf, -step.spot.y_mm, -step.spot.x_mm))
  bottoms
}

// A piece that's placed on or in another.
data Rider { id: Text, planter: Planter, seat: Seat }

spec fn is_in_plan(rider: Rider, plan: Plan) -> Bool {
  plan.pieces.get(rider.id) is some(piece)
    and piece.details.planter == rider.planter
    and piece.placement() is some(:piece(seat))
    and seat == rider.seat
}

fn riders_by_support(plan: Plan) -> Map<Text, List<Rider>> {
  claim every support, on_it in result {
    every rider in on_it { is_in_plan(rider, plan) and rider.seat.piece == support }
  }

  claim every id, piece in plan.pieces {
    if piece.placement() is some(:piece(seat)) {
      result.get(seat.piece) is some(on_it) and any rider in on_it { rider.id == id }
    }
  }

  var riders = Map<Text, List<Rider>>()
  for id, piece in plan.pieces {
    if piece.placement() is some(:piece(seat)) {
      riders.get_or_insert(seat.piece, []).push(Rider { id, planter: piece.details.planter, seat })
    }
  }

  riders
}

// The riders that fit `support`, which is at position `at`. The one to load first is last, so
// each cover comes ahead of what it shuts in. Those go from back to front, and then from left to
// right.
fn seated_on(support: Step, at: Size, riders: [Rider]) -> List<Step> {
  claim every step in result {
    step.support == at and any rider in riders {
      step.id == rider.id
        and step.pose.planter == rider.planter
        and rests_on(step, support, rider.seat)
    }
  }

  claim every rider in riders {
    if would_hold(support.pose, rider.planter, rider.seat.joint, rider.seat.offsets()) {
      has_step(result, rider.id)
    }
  }

  claim is_next_last(result)

  var seated = List<Step>()
  for Rider { id, planter, seat } in riders {
    if support.pose.can_seat(planter, seat.joint, seat.offsets()) {
      pose = support.pose.seat(planter, seat.joint, seat.offsets())
      seated.push(Step { id, spot: support.spot, pose, support: at })
    }
  }

  seated.sort_by(step => (-step.pose.cover_width_mm(), -step.pose.y_mm, -step.pose.x_mm))
  seated
}
