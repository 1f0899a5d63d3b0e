// Rechecks support, clearance and weight. Every edit ends here, and only a SafePlan is saved.
import ./clay { could_sink }
import ./clearance { first_in_the_way, is_too_tall, leave_room, overhangs, too_close_under }
import ./covers { fills_before_covering, has_waited_its_turn, is_shut_in }
import ./layout {
  Step, has_no_repeats, has_step, is_layout, is_supported, lay_out, supports_come_first,
  would_stand,
}
import ./loading { check_covers, check_supports, is_loaded, is_on_loaded, is_under_a_loaded_cover }
import ./neighbours {
  is_apart_from_those_beside, keeps_neighbours_apart, those_beside_are_all_the_neighbours,
}
import ./piece { Piece }
import ./plan { Plan }
import ./planter { Planter }
import ./refusal { Refusal }
import ./shelf { Shelf }
import ./tipping { check_tipping, is_steady }
import ./weights { carried_by_shelf, carried_by_steps, weight_above, weight_on_shelf }

// A plan with its loading order.
pub type SafePlan { pub readonly plan: Plan, pub readonly steps: List<Step> }
  // Nothing floats: each placed piece is in the order, once, after a support that fits it.
  claim every id, piece in @plan.pieces { piece.placement() is none or has_step(@steps, id) }
  claim every at in 0..@steps.size { is_supported(@steps[at], @plan, @steps, at) }
  claim has_no_repeats(@steps)
  // Nothing carries more than its limit.
  claim every at in 0..@steps.size { weight_above(@steps, at) <= @steps[at].pose.planter.limit_g }
  claim every number, shelf in @plan.shelves { weight_on_shelf(@steps, number) <= shelf.limit_g }
  // Everything fits.
  claim every at in 0..@steps.size { has_room(@plan, @steps, at) }
  claim keeps_neighbours_apart(@steps)
  // No cover bears on its contents.
  claim has_air_under_covers(@steps)
  // Nothing can tip.
  claim is_steady(@steps)
  // A loaded piece rests only on loaded ones, so nothing under it can move.
  claim every step in @steps {
    if is_loaded(@plan, step) { is_on_loaded(@plan, @steps, step) }
  }
  // Contents go in before their cover, both in the order and in the marks.
  claim fills_before_covering(@steps)
  claim every at in 0..@steps.size {
    if is_under_a_loaded_cover(@plan, @steps, at) { is_loaded(@plan, @steps[at]) }
  }

pub spec fn SafePlan.empty() -> SafePlan { SafePlan { plan: Plan {}, steps: [] } }

spec fn has_room(plan: Plan, steps: [Step], at: Int) -> Bool {
  step = steps.get(at) else return false
  shelf = plan.shelves.get(step.spot.shelf) else return false
  Planter { rim_mm, height_mm, .. } = step.pose.planter
  rim_mm <= 2 * step.pose.x_mm <= 2 * shelf.width_mm - rim_mm
    and rim_mm <= 2 * step.pose.y_mm <= 2 * shelf.depth_mm - rim_mm
    and step.pose.bottom_mm + height_mm + shelf.gap_mm <= shelf.headroom_mm
    and every other in 0..at { leave_room(steps[other], step, shelf) }
}

spec fn has_air_under_covers(steps: [Step]) -> Bool {
  opaque

  every cover in 0..steps.size {
    every inner in 0..steps.size {
      if is_shut_in(steps, inner, steps[cover]) {
        could_sink(steps[cover].pose, steps[inner].pose, 5)
      }
    }
  }
}

// Whether settling left a piece alone, or did no more than move it to the unplaced list.
pub spec fn is_kept(was: Piece, now: Piece, potter: Str) -> Bool {
  now == was
    or (was.status is :planned(placement)
      and now.status is :lost_support(last)
      and last == placement
      and now.details == was.details
      and now.added_by == was.added_by
      and now.changed_by == potter
      and now.version > was.version)
}

// A plan that has been laid out, but not yet checked. `standing` has the pieces that are held up.
pub type Draft { pub readonly plan: Plan, steps: List<Step>, pub readonly standing: Set<Text> }
  claim is_layout(@plan, @steps)
  claim every at in 0..@steps.size { has_waited_its_turn(@steps[at], @steps, at) }
  claim every id: Text { @standing.has(id) == has_step(@steps, id) }

pub fn Draft.new(take plan: Plan) -> Draft {
  claim identical(result.plan, plan)

  steps = lay_out(plan)
  standing = Set.of(steps.map(step => step.id))
  Draft { plan, steps, standing }
}

// Whether any placed piece has nothing to hold it up.
pub fn Draft.has_floating(self) -> Bool {
  claim result or every id, piece in @plan.pieces { piece.placement() is none or @standing.has(id) }

  @plan.pieces.any((id, piece) => piece.placement() is not none and not @standing.has(id))
}

// Moves the pieces that nothing holds up to the unplaced list, in the name of `potter`. Fails with
// a Refusal if the rest don't fit, are too heavy, couldn't be loaded or would tip.
pub fn settle(take draft: Draft, potter: Str) -> SafePlan {
  claim if succeeds { identical(result.plan.shelves, draft.plan.shelves) }
  claim if succeeds {
    every id, _ in result.plan.pieces { draft.plan.pieces.has(id) }
  }

  claim if succeeds {
    every id, was in draft.plan.pieces {
      result.plan.pieces.get(id) is some(now) and is_kept(was, now, potter)
    }
  }

  // Nothing is unplaced while its shelf is there, or while a piece that stands would hold it.
  claim if succeeds {
    every id, was in draft.plan.pieces {
      if would_stand(was, draft.plan, result.steps) { result.plan.pieces.get(id) == was }
    }
  }

  // So a caller can tell beforehand which pieces will stay.
  claim if succeeds {
    every id, was in draft.plan.pieces {
      if draft.standing.has(id) { result.plan.pieces.get(id) == was }
    }
  }

  Draft { plan, steps, standing } = take draft
  check_supports(plan, steps, standing)
  check_clearance(plan, steps)
  check_weights(plan, steps)
  check_covers(plan, steps)

  // These are last, so that any other reason is given ahead of them.
  check_air(steps)
  check_tipping(steps)
  SafePlan { plan: unplace_all_but(plan, standing, potter), steps }
}

// Gives each planned piece that isn't `staying` the status `lost_support`, in the name of `potter`.
pub fn unplace_all_but(take proposed: Plan, staying: Set<Text>, potter: Str) -> Plan {
  claim identical(result.shelves, proposed.shelves)
  claim every id, _ in result.pieces { proposed.pieces.has(id) }
  claim every id, was in proposed.pieces {
    result.pieces.get(id) is some(now)
      and is_kept(was, now, potter)
      and if staying.has(id) { now == was } else { now.status is not :planned(_) }
  }

  var plan = proposed
  for id, edit piece in plan.pieces {
    if piece.status is :planned(placement) and not staying.has(id) {
      piece.status = :lost_support(copy placement)
      piece.note_change(potter)
    }
  }

  plan
}

fn check_clearance(plan: Plan, steps: [Step]) {
  proved require every at in 0..steps.size { has_waited_its_turn(steps[at], steps, at) }
  proved require supports_come_first(steps)
  claim if succeeds {
    every at in 0..steps.size { has_room(plan, steps, at) }
  }

  claim if succeeds { keeps_neighbours_apart(steps) }

  for at, step in steps {
    shelf = plan.shelves.get(step.spot.shelf) else panic("a stack stands on a shelf")
    if overhangs(step, shelf) { fail Refusal.overhangs(step.id, step.spot.shelf) }
    if is_too_tall(step, shelf) {
      fail Refusal.too_tall(step.id, step.pose.top_mm(), shelf.room_mm())
    }

    if first_in_the_way(steps, at, shelf) is some(other) {
      fail Refusal.collision(steps[other].id, step.id)
    }
  }

  proof those_beside_are_all_the_neighbours(steps)
}

fn check_air(steps: [Step]) {
  proved require fills_before_covering(steps)
  claim if succeeds { has_air_under_covers(steps) }

  for at, step in steps {
    if too_close_under(steps, at) is some(inner) {
      fail Refusal.too_close(steps[inner].id, step.id)
    }
  }
}

fn check_weights(plan: Plan, steps: [Step]) {
  proved require supports_come_first(steps)
  claim succeeds
    == ((every at in 0..steps.size { weight_above(steps, at) <= steps[at].pose.planter.limit_g })
      and every number, shelf in plan.shelves { weight_on_shelf(steps, number) <= shelf.limit_g })

  carried = carried_by_steps(steps)
  for at, step in steps {
    limit_g = step.pose.planter.limit_g
    if carried[at] > limit_g { fail Refusal.overloaded(step.id, carried[at], limit_g) }
  }

  for number, shelf in plan.shelves {
    carried_g = carried_by_shelf(steps, number)
    if carried_g > shelf.limit_g {
      fail Refusal.shelf_overloaded(number, carried_g, shelf.limit_g)
    }
  }
}
