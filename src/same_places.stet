// Why a loaded piece stays where it is. A piece's placement names only what's directly under it,
// and its position follows from all the placements down to the shelf. So there are two steps: no
// edit changes a loaded piece's placement, and keeping all of those keeps their positions.
import ./edits { Edit, apply }
import ./layout { Step, has_step, is_held_by, is_supported, would_stand }
import ./loading { is_loaded }
import ./plan { Plan, has_same_rows }
import ./safe_plan { SafePlan }
import ./shelf { ShelfNumber }

pub spec fn is_same_place(a: Step, b: Step) -> Bool {
  a.id == b.id and a.spot == b.spot and a.pose == b.pose
}

// Whether both plans have the piece, with the same details and on the same thing.
pub spec fn is_placed_alike(a: Plan, b: Plan, id: Str) -> Bool {
  a.pieces.get(id) is some(in_a)
    and b.pieces.get(id) is some(in_b)
    and in_a.details == in_b.details
    and in_a.placement() == in_b.placement()
}

// Whether each piece that was loaded has the same details and placement.
pub spec fn keeps_loaded_placements(before: Plan, after: Plan) -> Bool {
  every id, was in before.pieces {
    if was.status is :loaded(_) { is_placed_alike(before, after, id) }
  }
}

// Whether each piece that was loaded is on the same spot, at the same height and the same way up.
pub spec fn keeps_loaded_positions(before: SafePlan, after: SafePlan) -> Bool {
  every was in before.steps {
    if is_loaded(before.plan, was) {
      any now in after.steps { is_same_place(was, now) }
    }
  }
}

// No edit of a saved plan moves a loaded piece, not even the one that takes its mark back.
pub proof fn no_edit_moves_a_loaded_piece(
  saved: SafePlan,
  before: Plan,
  wanted: Edit,
  potter: Str,
) {
  require has_same_rows(saved.plan, before)
  claim if apply(before, wanted, potter) returns after {
    keeps_loaded_placements(saved.plan, after.plan) and keeps_loaded_positions(saved, after)
  }

  if apply(before, wanted, potter) returns after {
    if wanted is :change_piece(id, version, :unmark) {
      unmarking_keeps_the_placement(saved, before, id, version, potter)
    }

    placements_fix_positions(saved, after)
  }
}

// Taking a mark back leaves the piece planned for the same place.
pub proof fn unmarking_keeps_the_placement(
  saved: SafePlan,
  before: Plan,
  id: Text,
  version: Int,
  potter: Str,
) {
  require has_same_rows(saved.plan, before)
  claim if apply(before, :change_piece(id, version, :unmark), potter) returns after {
    before.pieces.get(id)?.status is some(:loaded(placement))
      and after.plan.pieces.get(id)?.status == :planned(placement)
  }

  if apply(before, :change_piece(id, version, :unmark), potter) returns after {
    prove saved.plan.pieces.get(id) is some(was) and was.status is :loaded(_)
    prove has_step(saved.steps, id)

    if saved.steps.find_where(step => step.id == id) is some(at) {
      still_has_its_support(saved, after, at)
    }

    prove would_stand(before.pieces[id], after.plan, after.steps)
    prove after.plan.pieces[id].status is not :lost_support(_)
  }
}

// A loaded piece would stand where it was, if the shelves and the other loaded pieces are the same.
proof fn still_has_its_support(before: SafePlan, after: SafePlan, at: Int) {
  require 0 <= at < before.steps.size and is_loaded(before.plan, before.steps[at])
  require every number: ShelfNumber {
    before.plan.shelves.get(number) == after.plan.shelves.get(number)
  }

  require every id, was in before.plan.pieces {
    if was.status is :loaded(_) and id != before.steps[at].id { after.plan.pieces.get(id) == was }
  }

  claim before.plan.pieces.get(before.steps[at].id) is some(piece)
    and would_stand(piece, after.plan, after.steps)

  prove is_supported(before.steps[at], before.plan, before.steps, at)

  if before.steps[at].support is some(under) {
    prove is_loaded(before.plan, before.steps[under])
    prove has_step(after.steps, before.steps[under].id)
    if after.steps.find_where(step => step.id == before.steps[under].id) is some(now) {
      loaded_piece_stays(before, after.plan, after.steps, under, now)  // Its support hasn't moved.
    }
  }
}

// A loaded piece rests only on loaded ones, so keeping their placements keeps their positions.
pub proof fn placements_fix_positions(before: SafePlan, after: SafePlan) {
  require keeps_loaded_placements(before.plan, after.plan)
  claim keeps_loaded_positions(before, after)

  prove every was in 0..before.steps.size {
    every now in 0..after.steps.size {
      if is_loaded(before.plan, before.steps[was]) and before.steps[was].id == after.steps[now].id {
        is_same_place(before.steps[was], after.steps[now])
      }
    }
  } by {
    loaded_piece_stays(before, after.plan, after.steps, was, now)
  }
}

proof fn loaded_piece_stays(before: SafePlan, after: Plan, steps: [Step], was: Int, now: Int) {
  require 0 <= was < before.steps.size and 0 <= now < steps.size
  require every at in 0..=was {
    if is_loaded(before.plan, before.steps[at]) {
      is_placed_alike(before.plan, after, before.steps[at].id)
    }
  }

  require every at in 0..steps.size { is_supported(steps[at], after, steps, at) }
  claim if is_loaded(before.plan, before.steps[was]) and before.steps[was].id == steps[now].id {
    is_same_place(before.steps[was], steps[now])
  }

  decreases was

  if before.steps[was].support is some(was_under) and steps[now].support is some(now_under) {
    loaded_piece_stays(before, after, steps, was_under, now_under)
  }
}
