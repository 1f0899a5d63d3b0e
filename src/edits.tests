// Makes long runs of random edits, on the real plan and on the model.
import random
import ./layout { Step }
import ./model { Model, Pot, between_centres_mm, has_clay_over }
import ./planter { Joint, Planter, Pose }
import ./samples { at, inside, large, medium, on, small, wide_shelf }
import ./weights { carried_by_steps }

const weak_shelf = Shelf { ..wide_shelf, limit_g: 30_000 }
const planters = [large, large, Planter { ..large, limit_g: 11_000 }, medium, medium, small]

fn random_id(edit rng: random.Rng) -> Text { "{rng.below(10)}" }

fn random_details(edit rng: random.Rng) -> Details {
  Details { label: "Pot", planter: planters[rng.below(planters.size)] }
}

fn random_edit(edit rng: random.Rng, plan: Plan) -> Edit {
  (id, number) = (random_id(edit rng), 1 + rng.below(2))
  piece = plan.pieces.get(id) else return :add_piece(id, random_details(edit rng))
  if not plan.shelves.has(number) and rng.below(4) == 0 { return :set_shelf(number, weak_shelf) }

  // Placed pieces are mostly left alone, so that stacks get tall.
  is_idle = piece.placement() is none
  change: Change = match if is_idle and rng.below(8) > 0 { rng.below(25) } else { rng.below(50) } {
    0 => :place(at(number, 500 + 500 * rng.below(2), 500))
    1..=24 => :place(on(random_id(edit rng), Joint.all[rng.below(3)]))
    25..=35 => :mark_loaded
    36..=45 => :unmark
    46 => :describe(random_details(edit rng))
    47 => :unplace
    48 => return :remove_piece(id, piece.version)
    else => return :remove_shelf(number)
  }

  :change_piece(id, piece.version, change)
}

// The model after the edit, safe or not. Returns none if the edit can't be made at all.
fn expected_after(before: Model, wanted: Edit) -> Model? {
  var model = copy before
  match wanted {
    :set_shelf(number, shelf) => model.shelves[number] = shelf
    :remove_shelf(number) => if model.shelves.swap_remove(number) is none { return none }
    :add_piece(id, details) => model.pots[id] = Pot { planter: details.planter }
    :remove_piece(id, _) => if model.pots.swap_remove(id)?.is_loaded == true { return none }
    :swap_piece(id, _, spare, _) => if not model.swap(id, spare) { return none }
    :change_piece(id, _, change) => {
      edit pot = model.pots[id]
      if pot.is_loaded != (change is :unmark) { return none }
      match change {
        :describe(details) => pot.planter = details.planter
        :place(placement) => pot.placement = placement
        :unplace => pot.placement = none
        :mark_loaded | :unmark => pot.is_loaded = not pot.is_loaded
      }
    }
  }

  model.unplace_what_floats()
  if wanted is :change_piece(id, _, :place(_)) and model.pots[id].placement is none { return none }
  if wanted is :swap_piece(..) and model.placed().size < before.placed().size { return none }
  model
}

fn expect_same(safe: SafePlan, model: Model) {
  expect model.shelves
    == Map.of_pairs(safe.plan.shelves.map((number, shelf) => (Int(number), shelf)))
  expect model.pots == Map.of_pairs(safe.plan.pieces.map((id, piece) => {
    is_loaded = piece.status is :loaded(_)
    (id, Pot { planter: piece.details.planter, placement: piece.placement(), is_loaded })
  }))

  (order, carried) = (safe.steps.map(step => step.id), carried_by_steps(safe.steps))
  expect order.sorted() == model.placed().sorted()
  expect safe.steps.map(step => (step.spot.shelf, step.spot.y_mm, step.spot.x_mm)).is_sorted()
  for index, step in safe.steps {
    expect carried[index] == model.carried_g(step.id)
      and step.pose == model.pose(step.id)
      and step.spot == model.spot(step.id)
    expect model.goes_after(step.id).all(earlier => order[..index].has(earlier))
    for earlier in order[..index] {
      (first, second) = model.neighbours_under(earlier, step.id) else continue
      (a, b) = (model.pose(first), model.pose(second))
      expect (a.y_mm, a.x_mm) < (b.y_mm, b.x_mm)
    }
  }
}

// The real plan and the model.
data Both {
  safe: SafePlan,
  model: Model,
  refusals: Set<Text> = Set(),         // the codes of those that they've agreed on
  cleared: Set<(Pose, Pose)> = Set(),  // pairs that needn't be lowered past each other again
}

// The harm that the rules on order are there to prevent, whatever those rules say.
fn Both.expect_can_be_loaded(edit self, safe: SafePlan) {
  is_in = safe.steps.map(step => safe.plan.pieces[step.id].status is :loaded(_))
  for index, step in safe.steps {
    for other_index, other in safe.steps {
      is_in_first = other_index < index or (is_in[other_index] and not is_in[index])
      pair = (other.pose, step.pose)
      if is_in_first and other.spot == step.spot and not @cleared.has(pair) {
        expect not has_clay_over(other.pose, step.pose)
        @cleared.add(pair)
      }
    }
  }
}

fn Both.new() -> Both {
  Both { safe: settle(Plan {}, "ann"), model: Model { shelves: Map(), pots: Map() } }
}

// Returns whether the edit was accepted.
fn Both.make(edit self, wanted: Edit) -> Bool {
  expected = expected_after(@model, wanted)
  fault = if expected is some(model) { model.fault() } else { none }
  after = apply(@safe.plan, wanted, "ann") catch refusal {
    // No order is promised among the reasons that come ahead of these two.
    expect match refusal {
      :too_close(..) => fault == :lacks_air
      :would_tip(piece, carrier) => fault == :tips and expected?.tips(piece) == carrier
      else => expected is none or fault is some(:wrong_marks | :no_room | :too_heavy)
    }

    @refusals.add(refusal.explanation().error)
    return false
  }

  expect fault is none
  for was in @safe.steps {
    if @model.pots[was.id].is_loaded {
      expect after.steps.any(
        now => now.id == was.id and now.spot == was.spot and now.pose == was.pose
      )
    }
  }

  @model = expected else panic("the model refuses this edit")
  expect_same(after, @model)
  @expect_can_be_loaded(after)
  @safe = after
  true
}

test "the plan agrees with the model, and no loaded piece moves" {
  var rng = random.new(each(0..20)), both = Both()
  for _ in 0..3_000 { _ = both.make(random_edit(edit rng, both.safe.plan)) }
}

// ## A crowded kiln
// Planters and shelves are only millimetres across, so that many edits are within one of a limit.

fn between(edit rng: random.Rng, low: Int, high: Int) -> Int { low + rng.below(high - low + 1) }

fn tiny_details(edit rng: random.Rng) -> Details {
  (rim_mm, wall_mm) = (between(edit rng, 5, 12), between(edit rng, 1, 2))
  planter = Planter {
    rim_mm,
    base_mm: if rng.below(3) == 0 { rim_mm } else { between(edit rng, 2 * wall_mm + 1, rim_mm) },
    height_mm: wall_mm + [1, 1, 2, 4, 7][rng.below(5)],
    wall_mm,
    weight_g: between(edit rng, 1, 3),
    limit_g: between(edit rng, 0, 30),
  }

  Details { label: "Pot", planter }
}

// An upright cover that's a millimetre too short to go over `inner`, or just tall enough. Chance
// alone would seldom leave air between two covers.
fn outer_cover(edit rng: random.Rng, inner: Planter) -> Details {
  (rim_mm, height_mm) = (inner.rim_mm + 2, inner.height_mm + between(edit rng, 5, 6))
  Details {
    label: "Pot",
    planter: Planter { ..inner, rim_mm, base_mm: rim_mm, height_mm, wall_mm: 1 },
  }
}

fn tiny_shelf(edit rng: random.Rng) -> Shelf {
  Shelf {
    width_mm: between(edit rng, 20, 40),
    depth_mm: between(edit rng, 14, 30),
    headroom_mm: between(edit rng, 8, 30),
    limit_g: between(edit rng, 8, 40),
    gap_mm: between(edit rng, 0, 3),
  }
}

fn crowded_edit(edit rng: random.Rng, plan: Plan) -> Edit {
  (id, number) = ("{rng.below(14)}", 1 + rng.below(2))
  if not plan.shelves.has(number) { return :set_shelf(number, tiny_shelf(edit rng)) }
  piece = plan.pieces.get(id) else return :add_piece(id, tiny_details(edit rng))
  is_idle = piece.placement() is none
  if is_idle
      and plan.pieces.get("{rng.below(14)}") is some(other)
      and other.placement() is some(:piece(seat))
      and seat.joint is :rim_to_rim
      and rng.below(2) == 0 {
    inner = other.details.planter
    is_wide_enough = piece.details.planter.rim_mm == inner.rim_mm + 2 and rng.below(4) > 0
    return :change_piece(
      id,
      piece.version,
      if is_wide_enough { :place(:piece(seat)) } else { :describe(outer_cover(edit rng, inner)) },
    )
  }

  change: Change = match if is_idle and rng.below(8) > 0 { rng.below(50) } else { rng.below(100) } {
    0..=5 => :place(at(number, between(edit rng, 2, 30), between(edit rng, 2, 20)))
    6..=44 => :place(on("{rng.below(14)}", Joint.all[rng.below(3)]))
    45..=52 => :describe(tiny_details(edit rng))
    53..=72 => :mark_loaded
    73..=88 => :unmark
    89..=96 => return :set_shelf(number, tiny_shelf(edit rng))
    97 => :unplace
    98 => return :remove_piece(id, piece.version)
    else => return :remove_shelf(number)
  }

  :change_piece(id, piece.version, change)
}

// The rare things that a run is there to try.
type Rarity =
  | rims_exactly_a_gap_apart
  | loaded_cover_over_a_cover
  | shelf_shrunk_under_loaded
  | shelf_too_small_for_loaded
  | shelf_too_small_for_planned

fn Both.rarities(self) -> List<Rarity> {
  var found = List<Rarity>()
  for index, step in @safe.steps {
    for other in @safe.steps[..index] {
      if other.spot.shelf != step.spot.shelf { continue }
      if other.spot != step.spot
          and @model.shelves[step.spot.shelf].gap_mm > 0
          and @model.spare_mm(step.id, other.id) == 0.0 {
        found.push(:rims_exactly_a_gap_apart)
      }

      if other.support is not none
          and other.support == step.support
          and other.pose.is_upside_down
          and @model.pots[step.id].is_loaded {
        found.push(:loaded_cover_over_a_cover)
      }
    }
  }

  found
}

test "the plan agrees with the model in a crowded kiln, whose shelves change" {
  set_time_limit(120s)
  var rng = random.new(1), refusals = Set<Text>(), seen = Set<Rarity>()
  for _ in 0..40 {
    var both = Both()
    for _ in 0..3_000 {
      wanted = crowded_edit(edit rng, both.safe.plan)
      :set_shelf(number, shelf) = wanted else {
        if both.make(wanted) { seen.extend(both.rarities()) }
        continue
      }

      has_loaded = both.safe.steps.any(
        step => step.spot.shelf == number and both.model.pots[step.id].is_loaded
      )
      is_narrower = both.model.shelves.get(number) is some(was) and shelf.width_mm < was.width_mm
      if not both.make(wanted) {
        seen.add(
          if has_loaded { :shelf_too_small_for_loaded } else { :shelf_too_small_for_planned }
        )
      } else if has_loaded and is_narrower {
        seen.add(:shelf_shrunk_under_loaded)
      }
    }

    refusals.add_all(both.refusals)
  }

  // A change to the generator mustn't quietly leave these out.
  expect seen == Set.of(Rarity.all)
  for code in "overhangs too_tall collision overloaded shelf_overloaded does_not_fit shut_in too_close".words() {
    expect refusals.has(code)
  }
}

// ## Packed planters
// These too are only millimetres across. Sizes come in three classes, so that several of one fit in
// the next.

const packed_shelf = Shelf { width_mm: 66, depth_mm: 34, headroom_mm: 40, limit_g: 99, gap_mm: 1 }

fn packed_details(edit rng: random.Rng) -> Details {
  rim_mm = [4, 4, 5, 6, 12, 12, 13, 14, 30, 30, 31][rng.below(11)]
  planter = Planter {
    rim_mm,
    base_mm: [rim_mm, rim_mm, 4, between(edit rng, 3, rim_mm)][rng.below(4)],
    height_mm: [2, 2, 3, 5, 8, 12][rng.below(6)],
    wall_mm: 1,
    weight_g: 1,
    limit_g: between(edit rng, 3, 20),
  }

  Details { label: "Pot", planter }
}

// A placement on `support` that has a fair chance.
fn packed_placement(edit rng: random.Rng, planter: Planter, support: Step) -> Placement {
  rim_mm = support.pose.planter.rim_mm
  if support.pose.is_upside_down { return on(support.id, :base_to_base) }
  if rim_mm <= planter.rim_mm + 1 and rng.below(3) > 0 { return on(support.id, :rim_to_rim) }
  spare_mm = (rim_mm - planter.base_mm).abs() / 2
  inside(support.id, between(edit rng, -spare_mm, spare_mm), between(edit rng, -spare_mm, spare_mm))
}

fn packed_edit(edit rng: random.Rng, safe: SafePlan) -> Edit {
  id = "{rng.below(14)}"
  piece = safe.plan.pieces.get(id) else return :add_piece(id, packed_details(edit rng))
  planter = piece.details.planter
  supports = safe.steps.filter(step => step.pose.planter.rim_mm >= planter.rim_mm - 1)
  change: Change = match if piece.placement() is none { rng.below(70) } else { rng.below(100) } {
    0..=64 if supports.is_empty() or (planter.rim_mm >= 30 and rng.below(8) == 0) =>
      :place(at(1, between(edit rng, 15, 50), between(edit rng, 15, 19)))
    0..=64 => :place(packed_placement(edit rng, planter, supports[rng.below(supports.size)]))
    65..=69 => :describe(packed_details(edit rng))
    70..=79 => :mark_loaded
    80..=98 => :unmark
    else => :unplace
  }

  :change_piece(id, piece.version, change)
}

type PackedRarity =
  | neighbours_touch
  | held_beside_another
  | covered_neighbours
  | loaded_out_of_turn
  | on_the_edge_of_a_base
  | past_a_rim

fn Both.packed_rarities(self) -> List<PackedRarity> {
  var found = List<PackedRarity>()
  for index, step in @safe.steps {
    for other in @safe.steps[..index] {
      if @model.neighbours_under(other.id, step.id) is some((first, second)) {
        if @model.between_rims_mm(other.id, step.id) == 0.0 { found.push(:neighbours_touch) }
        if first != other.id and second != step.id { found.push(:held_beside_another) }
        if @model.pots[step.id].is_loaded and not @model.pots[other.id].is_loaded {
          found.push(:loaded_out_of_turn)
        }

        if @safe.steps[index + 1..].any(
          cover => cover.pose.is_upside_down
            and cover.support == other.support
            and cover.support == step.support
        ) {
          found.push(:covered_neighbours)
        }
      } else if @model.is_over(step.id, other.id) {
        shift_mm = 2.0 * between_centres_mm(step.pose, other.pose)
        if shift_mm == F64(other.pose.planter.base_mm) { found.push(:on_the_edge_of_a_base) }
        if shift_mm > 0.0
            and shift_mm + F64(step.pose.planter.rim_mm) > F64(other.pose.planter.rim_mm) {
          found.push(:past_a_rim)
        }
      }
    }
  }

  found
}

test "the plan agrees with the model when planters are packed with others" {
  set_time_limit(120s)
  var rng = random.new(1), refusals = Set<Text>(), seen = Set<PackedRarity>()
  for _ in 0..60 {
    var both = Both()
    expect both.make(:set_shelf(1, packed_shelf))
    for _ in 0..2_000 {
      if both.make(packed_edit(edit rng, both.safe)) { seen.extend(both.packed_rarities()) }
    }

    refusals.add_all(both.refusals)
  }

  expect seen == Set.of(PackedRarity.all)
  for code in "overhangs collision overloaded does_not_fit shut_in too_close would_tip".words() {
    expect refusals.has(code)
  }
}

// ## Swaps

// Most of these name a placed piece and an unplaced one.
fn random_swap(edit rng: random.Rng, plan: Plan) -> Edit? {
  ids = plan.pieces.keys()
  going = ids.filter(id => plan.pieces[id].placement() is not none or rng.below(10) == 0)
  spares = ids.filter(id => plan.pieces[id].placement() is none or rng.below(10) == 0)
  (id, spare) = (try rng.choice(going), try rng.choice(spares))
  :swap_piece(id, plan.pieces[id].version, spare, plan.pieces[spare].version)
}

test "the plan agrees with the model when pieces are swapped among other edits" {
  set_time_limit(120s)
  var rng = random.new(1), refusals = Set<Text>(), joints_handed_over = Set<Joint>()
  for run in 0..60 {
    var both = Both()
    if run % 3 == 0 { expect both.make(:set_shelf(1, packed_shelf)) }
    for _ in 0..1_000 {
      _ = both.make(match run % 3 {
        0 => packed_edit(edit rng, both.safe)
        1 => crowded_edit(edit rng, both.safe.plan)
        else => random_edit(edit rng, both.safe.plan)
      })

      wanted = random_swap(edit rng, both.safe.plan) else continue
      both.refusals.clear()
      if both.make(wanted) {
        for _, pot in both.model.pots {
          if pot.placement is some(:piece(seat)) and wanted.piece_id() == seat.piece {
            joints_handed_over.add(seat.joint)
          }
        }
      }

      refusals.add_all(both.refusals)
    }
  }

  expect joints_handed_over == Set.of(Joint.all)
  codes = "not_placed spare_placed is_loaded does_not_fit overhangs too_tall collision overloaded"
    + " too_close would_tip"
  for code in codes.words() { expect refusals.has(code) }
}

test "a full plan takes no more pieces" {
  details = Details { label: "Pot", planter: small }
  var plan = Plan {}
  for id in 1..5_000 { plan.pieces["{id}"] = Piece(details, "ann") }
  full = apply(plan, :add_piece("last", details), "ann").plan
  expect apply(full, :add_piece("extra", details), "ann") fails :too_many_pieces
}
