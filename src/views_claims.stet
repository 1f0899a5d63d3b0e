// What it means for a reply to show the plan truly. None of this uses the code in views.stet.
part of views

spec fn shows_record(view: PieceView, plan: Plan, id: Str) -> Bool {
  piece = plan.pieces.get(id) else return false
  view.id == id
    and view.version == piece.version
    and view.details.value == piece.details
    and view.added_by == piece.added_by
    and view.changed_by == piece.changed_by
    and match piece.status {
      :unplaced =>
        view.status is :unplaced and view.placement is none and view.last_placement is none
      :lost_support(last) =>
        view.status is :lost_support and view.placement is none and view.last_placement == last
      :planned(placement) =>
        view.status is :planned and view.placement == placement and view.last_placement is none
      :loaded(placement) =>
        view.status is :loaded and view.placement == placement and view.last_placement is none
    }
}

// Whether it's the piece at `at` in the order, with its centre, its heights and all that it
// carries.
spec fn shows_step(view: PieceView, plan: Plan, steps: [Step], at: Int) -> Bool {
  Step { id, spot, pose, .. } = steps.get(at) else return false
  shown = view.position else return false
  shows_record(view, plan, id)
    and shown.shelf == spot.shelf
    and shown.x_mm == pose.x_mm
    and shown.y_mm == pose.y_mm
    and shown.bottom_mm == pose.bottom_mm
    and shown.top_mm == pose.bottom_mm + pose.planter.height_mm
    and shown.upside_down == pose.is_upside_down
    and shown.carried_g == weight_above(steps, at)
}

spec fn shows_steps(shown: [PieceView], plan: Plan, steps: [Step]) -> Bool {
  shown.size == steps.size and every at in 0..steps.size { shows_step(shown[at], plan, steps, at) }
}

pub spec fn shows_piece(view: PieceView, plan: Plan, steps: [Step], id: Str) -> Bool {
  if has_step(steps, id) {
    any at in 0..steps.size { steps[at].id == id and shows_step(view, plan, steps, at) }
  } else {
    shows_record(view, plan, id) and view.position is none
  }
}

spec fn shows_shelves(shown: [ShelfView], plan: Plan, steps: [Step]) -> Bool {
  shown.size == plan.shelves.size
    and (every number, _ in plan.shelves {
      any view in shown { view.number == number }
    })
    and every view in shown {
      plan.shelves.get(view.number) == view.shelf.value
        and view.carried_g == weight_on_shelf(steps, view.number)
    }
}

spec fn lists_each_once(shown: [PieceView]) -> Bool {
  every at in 0..shown.size {
    every other in 0..at { shown[other].id != shown[at].id }
  }
}

spec fn shows_unplaced(shown: [PieceView], plan: Plan) -> Bool {
  (every id, piece in plan.pieces {
    if piece.placement() is none {
      any view in shown { view.id == id }
    }
  })
    and lists_each_once(shown)
    and every view in shown {
      shows_record(view, plan, view.id) and view.placement is none and view.position is none
    }
}

pub spec fn shows_plan(view: PlanView, plan: Plan) -> Bool {
  any steps: List<Step> {
    is_layout(plan, steps)
      and shows_steps(view.placed, plan, steps)
      and shows_shelves(view.shelves, plan, steps)
      and shows_unplaced(view.unplaced, plan)
  }
}

pub spec fn shows_order(view: OrderView, plan: Plan) -> Bool {
  (every at in 0..view.steps.size { view.steps[at].step == at + 1 }) and any steps: List<Step> {
    is_layout(plan, steps) and shows_steps(view.steps.map(step => step.piece), plan, steps)
  }
}

// ## SPEC.md's promises, in the words of the replies

// Whether the list has every placed piece once, after its support, and none shown as overloaded.
spec fn is_safe_to_follow(shown: [PieceView], plan: Plan) -> Bool {
  (every id, piece in plan.pieces {
    if piece.placement() is not none {
      any view in shown { view.id == id }
    }
  })
    and lists_each_once(shown)
    and (every view in shown {
      view.position is some(position) and position.carried_g <= view.details.value.planter.limit_g
    })
    and every at in 0..shown.size {
      if shown[at].placement is some(:piece(seat)) {
        any under in 0..at { shown[under].id == seat.piece }
      }
    }
}

pub proof fn saved_order_is_safe_to_follow(saved: SafePlan, plan: Plan, view: OrderView) {
  require has_same_rows(saved.plan, plan) and shows_order(view, plan)
  claim is_safe_to_follow(view.steps.map(step => step.piece), plan)

  shown = view.steps.map(step => step.piece)
  prove every steps: List<Step> {
    if is_layout(plan, steps) and shows_steps(shown, plan, steps) { is_safe_to_follow(shown, plan) }
  } by {
    saved_steps_are_safe_to_follow(saved, plan, steps, shown)
  }
}

pub proof fn saved_plan_is_shown_safe(saved: SafePlan, plan: Plan, view: PlanView) {
  require has_same_rows(saved.plan, plan) and shows_plan(view, plan)
  claim is_safe_to_follow(view.placed, plan)
  claim every shelf in view.shelves { shelf.carried_g <= shelf.shelf.value.limit_g }

  prove every steps: List<Step> {
    if is_layout(plan, steps)
        and shows_steps(view.placed, plan, steps)
        and shows_shelves(view.shelves, plan, steps) {
      is_safe_to_follow(view.placed, plan)
        and every shelf in view.shelves { shelf.carried_g <= shelf.shelf.value.limit_g }
    }
  } by {
    reads_back_the_same(saved, plan, steps)
    saved_steps_are_safe_to_follow(saved, plan, steps, view.placed)
  }
}

proof fn saved_steps_are_safe_to_follow(
  saved: SafePlan,
  plan: Plan,
  steps: [Step],
  shown: [PieceView],
) {
  require has_same_rows(saved.plan, plan)
    and is_layout(plan, steps)
    and shows_steps(shown, plan, steps)
  claim is_safe_to_follow(shown, plan)

  reads_back_the_same(saved, plan, steps)
  prove every at in 0..steps.size { shown[at].id == steps[at].id }
  prove every id, piece in plan.pieces {
    if piece.placement() is not none { has_step(steps, id) }
  }
}
