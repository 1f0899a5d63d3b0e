// A reply lays the stored rows out afresh, and they may come in another order than when they were
// checked. These proofs show that it gets the same places and weights that were found safe.
import ./layout { Step, has_no_repeats, has_step, is_held_by, is_layout, is_supported }
import ./plan { Plan, has_same_rows }
import ./safe_plan { SafePlan }
import ./same_places { is_same_place }
import ./weights { is_above, weight_above, weight_if_above, weight_on_shelf }

// Whether two orders have the same pieces in the same places, with the same weights on them.
pub spec fn is_same_load(a: [Step], b: [Step]) -> Bool {
  (every step in a { has_step(b, step.id) })
    and (every step in b { has_step(a, step.id) })
    and (every number: Int { weight_on_shelf(a, number) == weight_on_shelf(b, number) })
    and every i in 0..a.size {
      every j in 0..b.size {
        if a[i].id == b[j].id {
          is_same_place(a[i], b[j]) and weight_above(a, i) == weight_above(b, j)
        }
      }
    }
}

pub proof fn reads_back_the_same(saved: SafePlan, plan: Plan, steps: [Step]) {
  require has_same_rows(saved.plan, plan) and is_layout(plan, steps)
  claim is_same_load(saved.steps, steps)

  prove every at in 0..saved.steps.size { has_step(steps, saved.steps[at].id) } by {
    stands_again(saved, plan, steps, at)
  }

  prove every i in 0..saved.steps.size {
    every j in 0..steps.size {
      if saved.steps[i].id == steps[j].id { is_twin(saved.steps, steps, i, j) }
    }
  } by {
    is_laid_alike(saved, plan, steps, i, j)
  }

  // So the two differ only in their order, which no weight depends on.
  prove is_reordered(saved.steps, steps)
  prove every number: Int {
    weight_on_shelf(saved.steps, number) == weight_on_shelf(steps, number)
  } by {
    shelves_carry_alike(saved.steps, steps, number)
  }

  prove every i in 0..saved.steps.size {
    every j in 0..steps.size {
      if saved.steps[i].id == steps[j].id { weight_above(saved.steps, i) == weight_above(steps, j) }
    }
  } by {
    planters_carry_alike(saved.steps, steps, i, j)
  }
}

// ## Places

// Whether two steps have the same piece in the same place, on the same earlier piece.
spec fn is_twin(a: [Step], b: [Step], i: Int, j: Int) -> Bool {
  in_a = a.get(i) else return false
  in_b = b.get(j) else return false
  is_same_place(in_a, in_b) and match (in_a.support, in_b.support) {
    (none, none) => true
    (some(k), some(l)) => k < i and l < j and a[k].id == b[l].id
    else => false
  }
}

proof fn is_laid_alike(saved: SafePlan, plan: Plan, steps: [Step], i: Int, j: Int) {
  require has_same_rows(saved.plan, plan) and is_layout(plan, steps)
  require 0 <= i < saved.steps.size and 0 <= j < steps.size and saved.steps[i].id == steps[j].id
  claim is_twin(saved.steps, steps, i, j)
  decreases i

  if saved.steps[i].support is some(k) and steps[j].support is some(l) {
    is_laid_alike(saved, plan, steps, k, l)
  }
}

proof fn stands_again(saved: SafePlan, plan: Plan, steps: [Step], at: Int) {
  require has_same_rows(saved.plan, plan) and is_layout(plan, steps)
  require 0 <= at < saved.steps.size
  claim has_step(steps, saved.steps[at].id)
  decreases at

  if saved.steps[at].support is some(below) {
    stands_again(saved, plan, steps, below)
    if steps.find_where(step => step.id == saved.steps[below].id) is some(now) {
      is_laid_alike(saved, plan, steps, below, now)  // Its support is where it was.
      prove is_held_by(plan.pieces[saved.steps[at].id], steps[now])
    }
  }
}

// ## Weights

spec fn is_reordered(a: [Step], b: [Step]) -> Bool {
  has_no_repeats(a)
    and has_no_repeats(b)
    and (every step in a { has_step(b, step.id) })
    and (every step in b { has_step(a, step.id) })
    and every i in 0..a.size {
      every j in 0..b.size {
        if a[i].id == b[j].id { is_twin(a, b, i, j) }
      }
    }
}

proof fn shelves_carry_alike(a: [Step], b: [Step], number: Int) {
  require is_reordered(a, b)
  claim weight_on_shelf(a, number) == weight_on_shelf(b, number)

  sums_agree(a, b, i => weight_if_on(a, i, number), j => weight_if_on(b, j, number))
}

spec fn weight_if_on(steps: [Step], at: Int, number: Int) -> Int {
  if steps.get(at) is some(step) and step.spot.shelf == number {
    step.pose.planter.weight_g
  } else {
    0
  }
}

proof fn planters_carry_alike(a: [Step], b: [Step], i: Int, j: Int) {
  require is_reordered(a, b) and 0 <= i < a.size and 0 <= j < b.size and a[i].id == b[j].id
  claim weight_above(a, i) == weight_above(b, j)

  prove every k in 0..a.size {
    every l in 0..b.size {
      if a[k].id == b[l].id { weight_if_above(a, k, i) == weight_if_above(b, l, j) }
    }
  } by {
    is_above_alike(a, b, k, l, i, j)
  }

  sums_agree(a, b, k => weight_if_above(a, k, i), l => weight_if_above(b, l, j))
}

proof fn is_above_alike(a: [Step], b: [Step], k: Int, l: Int, i: Int, j: Int) {
  require is_reordered(a, b) and 0 <= i < a.size and 0 <= j < b.size and a[i].id == b[j].id
  require 0 <= k < a.size and 0 <= l < b.size and a[k].id == b[l].id
  claim is_above(a, k, i) == is_above(b, l, j)
  decreases k

  if a[k].support is some(under_k) and b[l].support is some(under_l) {
    is_above_alike(a, b, under_k, under_l, i, j)
  }
}

// A sum over the pieces doesn't depend on their order.
proof fn sums_agree(a: [Step], b: [Step], f: fn(Int) -> Int, g: fn(Int) -> Int) {
  require is_reordered(a, b)
  require every i in 0..a.size {
    every j in 0..b.size {
      if a[i].id == b[j].id { f(i) == g(j) }
    }
  }

  claim range_list(0, a.size).sum(f) == range_list(0, b.size).sum(g)

  first_sums_agree(a, b, f, g, a.size)
}

// Whether the piece at `j` in `b` is one of the first `count` in `a`.
spec fn is_among(a: [Step], count: Int, b: [Step], j: Int) -> Bool {
  step = b.get(j) else return false
  any i in 0..min(count, a.size) { a[i].id == step.id }
}

proof fn first_sums_agree(a: [Step], b: [Step], f: fn(Int) -> Int, g: fn(Int) -> Int, count: Int) {
  require is_reordered(a, b) and 0 <= count <= a.size
  require every i in 0..a.size {
    every j in 0..b.size {
      if a[i].id == b[j].id { f(i) == g(j) }
    }
  }

  claim range_list(0, count).sum(f)
    == range_list(0, b.size).sum(j => if is_among(a, count, b, j) { g(j) } else { 0 })
  decreases count

  if count > 0 and b.find_where(step => step.id == a[count - 1].id) is some(at) {
    first_sums_agree(a, b, f, g, count - 1)
    sum_differs_at(
      range_list(0, b.size),
      at,
      j => if is_among(a, count, b, j) { g(j) } else { 0 },
      j => if is_among(a, count - 1, b, j) { g(j) } else { 0 },
    )
  }
}
