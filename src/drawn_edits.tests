// Draws random edits, for edits.tests to make on both the real plan and the model.
import random
import ./edits { Change, Edit }
import ./layout { Step }
import ./piece { Details }
import ./placement { Placement }
import ./plan { Plan }
import ./planter { Joint, Planter }
import ./safe_plan { SafePlan }
import ./samples { at, inside, large, medium, on, small, wide_shelf }
import ./shelf { Shelf }

pub type Kiln = tall | crowded | packed

// What has to be done to an empty plan before edits are drawn for it.
pub fn Kiln.set_up(self) -> List<Edit> {
  match self {
    :tall | :crowded => []  // These draw their shelves.
    :packed => [:set_shelf(1, packed_shelf)]
  }
}

pub fn Kiln.draw_edit(self, edit rng: random.Rng, safe: SafePlan) -> Edit {
  match self {
    :tall => tall_edit(edit rng, safe.plan)
    :crowded => crowded_edit(edit rng, safe.plan)
    :packed => packed_edit(edit rng, safe)
  }
}

// Most of these name a placed piece and an unplaced one.
pub fn draw_swap(edit rng: random.Rng, plan: Plan) -> Edit? {
  ids = plan.pieces.keys()
  going = ids.filter(id => plan.pieces[id].placement() is not none or rng.below(10) == 0)
  spares = ids.filter(id => plan.pieces[id].placement() is none or rng.below(10) == 0)
  (id, spare) = (try rng.choice(going), try rng.choice(spares))
  :swap_piece(id, plan.pieces[id].version, spare, plan.pieces[spare].version)
}

fn between(edit rng: random.Rng, low: Int, high: Int) -> Int { low + rng.below(high - low + 1) }

// ## Tall stacks

const weak_shelf = Shelf { ..wide_shelf, limit_g: 30_000 }
const planters = [large, large, Planter { ..large, limit_g: 11_000 }, medium, medium, small]

fn tall_id(edit rng: random.Rng) -> Text { "{rng.below(10)}" }

fn tall_details(edit rng: random.Rng) -> Details {
  Details { label: "Pot", planter: planters[rng.below(planters.size)] }
}

fn tall_edit(edit rng: random.Rng, plan: Plan) -> Edit {
  (id, number) = (tall_id(edit rng), 1 + rng.below(2))
  piece = plan.pieces.get(id) else return :add_piece(id, tall_details(edit rng))
  if not plan.shelves.has(number) and rng.below(4) == 0 { return :set_shelf(number, weak_shelf) }

  // Placed pieces are mostly left alone, so that stacks get tall.
  is_idle = piece.placement() is none
  change: Change = match if is_idle and rng.below(8) > 0 { rng.below(25) } else { rng.below(50) } {
    0 => :place(at(number, 500 + 500 * rng.below(2), 500))
    1..=24 => :place(on(tall_id(edit rng), Joint.all[rng.below(3)]))
    25..=35 => :mark_loaded
    36..=45 => :unmark
    46 => :describe(tall_details(edit rng))
    47 => :unplace
    48 => return :remove_piece(id, piece.version)
    else => return :remove_shelf(number)
  }

  :change_piece(id, piece.version, change)
}

// ## A crowded kiln
// Planters and shelves are only millimetres across, so that many edits are within one of a limit.

fn tiny_details(edit rng: random.Rng) -> Details {
  (rim_mm, wall_mm) = (between(edit rng, 5, 12), between(edit rng, 1, 2))
  planter = Planter {
    rim_mm,
    base_mm: if rng.below(3) == 0 { rim_mm } else { between(edit rng, 2 * wall_mm + 1, rim_mm) },
    height_mm: wall_mm + [1, 1, 2, 4, 7][rng.below(5)],
    wall_mm,
    weight_g: between(edit rng, 1, 3),
    limit_g: between(edit rng, 0, 30),
  }

  Details { label: "Pot", planter }
}

// An upright cover that's a millimetre too short to go over `inner`, or just tall enough. Chance
// alone would seldom leave air between two covers.
fn outer_cover(edit rng: random.Rng, inner: Planter) -> Details {
  (rim_mm, height_mm) = (inner.rim_mm + 2, inner.height_mm + between(edit rng, 5, 6))
  Details {
    label: "Pot",
    planter: Planter { ..inner, rim_mm, base_mm: rim_mm, height_mm, wall_mm: 1 },
  }
}

fn tiny_shelf(edit rng: random.Rng) -> Shelf {
  Shelf {
    width_mm: between(edit rng, 20, 40),
    depth_mm: between(edit rng, 14, 30),
    headroom_mm: between(edit rng, 8, 30),
    limit_g: between(edit rng, 8, 40),
    gap_mm: between(edit rng, 0, 3),
  }
}

fn crowded_edit(edit rng: random.Rng, plan: Plan) -> Edit {
  (id, number) = ("{rng.below(14)}", 1 + rng.below(2))
  if not plan.shelves.has(number) { return :set_shelf(number, tiny_shelf(edit rng)) }
  piece = plan.pieces.get(id) else return :add_piece(id, tiny_details(edit rng))
  is_idle = piece.placement() is none
  if is_idle
      and plan.pieces.get("{rng.below(14)}") is some(other)
      and other.placement() is some(:piece(seat))
      and seat.joint is :rim_to_rim
      and rng.below(2) == 0 {
    inner = other.details.planter
    is_wide_enough = piece.details.planter.rim_mm == inner.rim_mm + 2 and rng.below(4) > 0
    return :change_piece(
      id,
      piece.version,
      if is_wide_enough { :place(:piece(seat)) } else { :describe(outer_cover(edit rng, inner)) },
    )
  }

  change: Change = match if is_idle and rng.below(8) > 0 { rng.below(50) } else { rng.below(100) } {
    0..=5 => :place(at(number, between(edit rng, 2, 30), between(edit rng, 2, 20)))
    6..=44 => :place(on("{rng.below(14)}", Joint.all[rng.below(3)]))
    45..=52 => :describe(tiny_details(edit rng))
    53..=72 => :mark_loaded
    73..=88 => :unmark
    89..=96 => return :set_shelf(number, tiny_shelf(edit rng))
    97 => :unplace
    98 => return :remove_piece(id, piece.version)
    else => return :remove_shelf(number)
  }

  :change_piece(id, piece.version, change)
}

// ## Packed planters
// These too are only millimetres across. Sizes come in three classes, so that several of one fit in
// the next.

const packed_shelf = Shelf { width_mm: 66, depth_mm: 34, headroom_mm: 40, limit_g: 99, gap_mm: 1 }

fn packed_details(edit rng: random.Rng) -> Details {
  rim_mm = [4, 4, 5, 6, 12, 12, 13, 14, 30, 30, 31][rng.below(11)]
  planter = Planter {
    rim_mm,
    base_mm: [rim_mm, rim_mm, 4, between(edit rng, 3, rim_mm)][rng.below(4)],
    height_mm: [2, 2, 3, 5, 8, 12][rng.below(6)],
    wall_mm: 1,
    weight_g: 1,
    limit_g: between(edit rng, 3, 20),
  }

  Details { label: "Pot", planter }
}

// A placement on `support` that has a fair chance.
fn packed_placement(edit rng: random.Rng, planter: Planter, support: Step) -> Placement {
  rim_mm = support.pose.planter.rim_mm
  if support.pose.is_upside_down { return on(support.id, :base_to_base) }
  if rim_mm <= planter.rim_mm + 1 and rng.below(3) > 0 { return on(support.id, :rim_to_rim) }
  leeway_mm = (rim_mm - planter.base_mm).abs() / 2
  inside(
    support.id,
    between(edit rng, -leeway_mm, leeway_mm),
    between(edit rng, -leeway_mm, leeway_mm),
  )
}

fn packed_edit(edit rng: random.Rng, safe: SafePlan) -> Edit {
  id = "{rng.below(14)}"
  piece = safe.plan.pieces.get(id) else return :add_piece(id, packed_details(edit rng))
  planter = piece.details.planter
  supports = safe.steps.filter(step => step.pose.planter.rim_mm >= planter.rim_mm - 1)
  change: Change = match if piece.placement() is none { rng.below(70) } else { rng.below(100) } {
    0..=64 if supports.is_empty() or (planter.rim_mm >= 30 and rng.below(8) == 0) =>
      :place(at(1, between(edit rng, 15, 50), between(edit rng, 15, 19)))
    0..=64 => :place(packed_placement(edit rng, planter, supports[rng.below(supports.size)]))
    65..=69 => :describe(packed_details(edit rng))
    70..=79 => :mark_loaded
    80..=98 => :unmark
    else => :unplace
  }

  :change_piece(id, piece.version, change)
}
