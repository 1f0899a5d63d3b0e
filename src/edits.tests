// Makes long runs of random edits, on the real plan and on the model.
import random
import ./model { Model, Pot }
import ./planter { Joint, Planter }
import ./samples { at, large, medium, on, small, wide_shelf }
import ./weights { carried_by_steps }

const weak_shelf = Shelf { ..wide_shelf, limit_g: 30_000 }
const planters = [large, large, Planter { ..large, limit_g: 11_000 }, medium, medium, small]

fn random_id(edit rng: random.Rng) -> Text { "{rng.below(10)}" }

fn random_details(edit rng: random.Rng) -> Details {
  Details { label: "Pot", planter: planters[rng.below(planters.size)] }
}

fn random_edit(edit rng: random.Rng, plan: Plan) -> Edit {
  (id, number) = (random_id(edit rng), 1 + rng.below(2))
  piece = plan.pieces.get(id) else return :add_piece(id, random_details(edit rng))
  if not plan.shelves.has(number) and rng.below(4) == 0 { return :set_shelf(number, weak_shelf) }

  // Placed pieces are mostly left alone, so that stacks get tall.
  is_idle = piece.placement() is none
  change: Change = match if is_idle and rng.below(8) > 0 { rng.below(25) } else { rng.below(50) } {
    0 => :place(at(number, 500 + 500 * rng.below(2), 500))
    1..=24 => :place(on(random_id(edit rng), Joint.all[rng.below(3)]))
    25..=35 => :mark_loaded
    36..=45 => :unmark
    46 => :describe(random_details(edit rng))
    47 => :unplace
    48 => return :remove_piece(id, piece.version)
    else => return :remove_shelf(number)
  }

  :change_piece(id, piece.version, change)
}

// Returns none if the edit should be refused.
fn expected_after(before: Model, wanted: Edit) -> Model? {
  var model = copy before
  match wanted {
    :set_shelf(number, shelf) => model.shelves[number] = shelf
    :remove_shelf(number) => if model.shelves.swap_remove(number) is none { return none }
    :add_piece(id, details) => model.pots[id] = Pot { planter: details.planter }
    :remove_piece(id, _) => if model.pots.swap_remove(id)?.is_loaded == true { return none }
    :change_piece(id, _, change) => {
      edit pot = model.pots[id]
      if pot.is_loaded != (change is :unmark) { return none }
      match change {
        :describe(details) => pot.planter = details.planter
        :place(placement) => pot.placement = placement
        :unplace => pot.placement = none
        :mark_loaded | :unmark => pot.is_loaded = not pot.is_loaded
      }
    }
  }

  model.unplace_what_floats()
  if wanted is :change_piece(id, _, :place(_)) and model.pots[id].placement is none { return none }
  if model.is_allowed() { model } else { none }
}

fn expect_same(safe: SafePlan, model: Model) {
  expect model.shelves
    == Map.of_pairs(safe.plan.shelves.map((number, shelf) => (Int(number), shelf)))
  expect model.pots == Map.of_pairs(safe.plan.pieces.map((id, piece) => {
    is_loaded = piece.status is :loaded(_)
    (id, Pot { planter: piece.details.planter, placement: piece.placement(), is_loaded })
  }))

  (order, carried) = (safe.steps.map(step => step.id), carried_by_steps(safe.steps))
  expect order.sorted() == model.placed().sorted()
  for index, step in safe.steps {
    expect carried[index] == model.carried_g(step.id)
      and step.pose == model.pose(step.id)
      and step.spot == model.spot(step.id)
    expect model.goes_after(step.id).all(earlier => order[..index].has(earlier))
  }
}

test "the plan agrees with the model, and no loaded piece moves" {
  var rng = random.new(each(0..20)), safe = settle(Plan {}, "ann")
  var model = Model { shelves: Map(), pots: Map() }
  for _ in 0..3_000 {
    wanted = random_edit(edit rng, safe.plan)
    expected = expected_after(model, wanted)
    after = apply(safe.plan, wanted, "ann") catch _ {
      expect expected is none
      continue
    }

    for was in safe.steps {
      if model.pots[was.id].is_loaded {
        expect after.steps.any(
          now => now.id == was.id and now.spot == was.spot and now.pose == was.pose
        )
      }
    }

    model = expected else panic("the model refuses this edit")
    expect_same(after, model)
    safe = after
  }
}

test "a full plan takes no more pieces" {
  details = Details { label: "Pot", planter: small }
  var plan = Plan {}
  for id in 1..5_000 { plan.pieces["{id}"] = Piece(details, "ann") }
  full = apply(plan, :add_piece("last", details), "ann").plan
  expect apply(full, :add_piece("extra", details), "ann") fails :too_many_pieces
}
