// Mends a plan that an older version saved, when the rules allowed more. The server does this as it
// starts, since an edit is refused unless it leaves the whole plan safe.
import ./clearance { too_close_under }
import ./layout { lay_out }
import ./loading { loaded_covers_over }
import ./plan { Plan }
import ./safe_plan { Draft, SafePlan, is_kept, settle, unplace_all_but }

// Who the mending at the start is made for, and who its pieces say they were changed by. It's no
// member's id, and acting for it takes the store's Operator, which only main has (package.stet).
pub const mender_name = "an upgrade"

// An unmarked piece under a loaded cover can't be loaded now, so it goes to the unplaced list. Then
// so does each unmarked cover that lacks air over what's left. Fails with a Refusal if the plan
// still isn't safe.
pub fn mend(saved: Plan) -> SafePlan {
  claim if succeeds { identical(result.plan.shelves, saved.shelves) }
  claim if succeeds {
    every id, _ in result.plan.pieces { saved.pieces.has(id) }
  }

  claim if succeeds {
    every id, was in saved.pieces {
      result.plan.pieces.get(id) is some(now) and is_kept(was, now, mender_name)
    }
  }

  loadable = unplace_all_but(saved, not_under_loaded_covers(saved), mender_name)
  aired = unplace_all_but(loadable, not_lacking_air(loadable), mender_name)
  settle(Draft(aired), mender_name)
}

// The pieces that stand, apart from those under a loaded cover.
fn not_under_loaded_covers(plan: Plan) -> Set<Text> {
  steps = lay_out(plan)
  shut_in = loaded_covers_over(plan, steps)
  var ids = Set<Text>()
  for at, step in steps {
    if not shut_in.has(at) { ids.add(step.id) }
  }

  ids
}

// The pieces that stand, apart from the covers that lack air.
fn not_lacking_air(plan: Plan) -> Set<Text> {
  steps = lay_out(plan)
  var ids = Set<Text>()
  for at, step in steps {
    if too_close_under(steps, at) is none { ids.add(step.id) }
  }

  ids
}
