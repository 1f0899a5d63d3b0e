// Makes long runs of random edits, on the real plan and on the model.
import random
import ./drawn_edits { Kiln, draw_swap }
import ./layout { Step }
import ./model { Model, Pot, between_centres_mm, has_clay_over }
import ./planter { Joint, Pose }
import ./samples { small }
import ./weights { carried_by_steps }

// ## One edit

// The model after the edit, safe or not. Returns none if the edit can't be made at all.
fn expected_after(before: Model, wanted: Edit) -> Model? {
  var model = copy before
  match wanted {
    :set_shelf(number, shelf) => model.shelves[number] = shelf
    :remove_shelf(number) => if model.shelves.swap_remove(number) is none { return none }
    :add_piece(id, details) => model.pots[id] = Pot { planter: details.planter }
    :remove_piece(id, _) => if model.pots.swap_remove(id)?.is_loaded == true { return none }
    :swap_piece(id, _, spare, _) => if not model.swap(id, spare) { return none }
    :change_piece(id, _, change) => {
      edit pot = model.pots[id]
      if pot.is_loaded != (change is :unmark) { return none }
      match change {
        :describe(details) => pot.planter = details.planter
        :place(placement) => pot.placement = placement
        :unplace => pot.placement = none
        :mark_loaded | :unmark => pot.is_loaded = not pot.is_loaded
      }
    }
  }

  model.unplace_what_floats()
  if wanted is :change_piece(id, _, :place(_)) and model.pots[id].placement is none { return none }
  if wanted is :swap_piece(..) and model.placed().size < before.placed().size { return none }
  model
}

fn expect_same(safe: SafePlan, model: Model) {
  expect model.shelves
    == Map.of_pairs(safe.plan.shelves.map((number, shelf) => (Int(number), shelf)))
  expect model.pots == Map.of_pairs(safe.plan.pieces.map((id, piece) => {
    is_loaded = piece.status is :loaded(_)
    (id, Pot { planter: piece.details.planter, placement: piece.placement(), is_loaded })
  }))

  (order, carried) = (safe.steps.map(step => step.id), carried_by_steps(safe.steps))
  expect order.sorted() == model.placed().sorted()
  expect safe.steps.map(step => (step.spot.shelf, step.spot.y_mm, step.spot.x_mm)).is_sorted()
  for index, step in safe.steps {
    expect carried[index] == model.carried_g(step.id)
      and step.pose == model.pose(step.id)
      and step.spot == model.spot(step.id)
    expect model.goes_after(step.id).all(earlier => order[..index].has(earlier))
    for earlier in order[..index] {
      (first, second) = model.neighbours_under(earlier, step.id) else continue
      (a, b) = (model.pose(first), model.pose(second))
      expect (a.y_mm, a.x_mm) < (b.y_mm, b.x_mm)
    }
  }
}

// The real plan and the model.
data Both {
  safe: SafePlan,
  model: Model,
  cleared: Set<(Pose, Pose)> = Set(),  // pairs that needn't be lowered past each other again
}

// The harm that the rules on order are there to prevent, whatever those rules say.
fn Both.expect_can_be_loaded(edit self, safe: SafePlan) {
  is_in = safe.steps.map(step => safe.plan.pieces[step.id].status is :loaded(_))
  for index, step in safe.steps {
    for other_index, other in safe.steps {
      is_in_first = other_index < index or (is_in[other_index] and not is_in[index])
      pair = (other.pose, step.pose)
      if is_in_first and other.spot == step.spot and not @cleared.has(pair) {
        expect not has_clay_over(other.pose, step.pose)
        @cleared.add(pair)
      }
    }
  }
}

fn Both.new(kiln: Kiln) -> Both {
  var both = Both {
    safe: settle(Draft(Plan {}), "ann"),
    model: Model { shelves: Map(), pots: Map() },
  }

  for wanted in kiln.set_up() { expect both.make(wanted) is none }
  both
}

// Returns none if both accept the edit.
fn Both.make(edit self, wanted: Edit) -> Refusal? {
  expected = expected_after(@model, wanted)
  fault = if expected is some(model) { model.fault() } else { none }
  after = apply(@safe.plan, wanted, "ann") catch refusal {
    // No order is promised among the reasons that come ahead of these two.
    expect match refusal {
      :too_close(..) => fault == :lacks_air
      :would_tip(piece, carrier) => fault == :tips and expected?.tips(piece) == carrier
      else => expected is none or fault is some(:wrong_marks | :no_room | :too_heavy)
    }

    return refusal
  }

  expect fault is none
  for was in @safe.steps {
    if @model.pots[was.id].is_loaded {
      expect after.steps.any(
        now => now.id == was.id and now.spot == was.spot and now.pose == was.pose
      )
    }
  }

  @model = expected else panic("the model refuses this edit")
  expect_same(after, @model)
  @expect_can_be_loaded(after)
  @safe = after
  none
}

// ## The rare things that a run is there to try

type Rarity =
  | rims_exactly_a_gap_apart
  | loaded_cover_over_a_cover
  | neighbours_touch
  | held_beside_another
  | covered_neighbours
  | loaded_out_of_turn
  | on_the_edge_of_a_base
  | past_a_rim
  | shelf_shrunk_under_loaded
  | shelf_too_small_for_loaded
  | shelf_too_small_for_planned
  | handed_over(Joint)

fn Both.rarities_in_plan(self) -> List<Rarity> {
  var found = List<Rarity>()
  for index, step in @safe.steps {
    for earlier in @safe.steps[..index] { found.append(@rarities_between(earlier, step)) }
  }

  found
}

fn Both.rarities_between(self, earlier: Step, step: Step) -> List<Rarity> {
  var found = List<Rarity>()
  is_loaded = @model.pots[step.id].is_loaded
  share_support = step.support is not none and earlier.support == step.support
  if earlier.spot.shelf == step.spot.shelf
      and earlier.spot != step.spot
      and @model.shelves[step.spot.shelf].gap_mm > 0
      and @model.beyond_gap_mm(step.id, earlier.id) == 0.0 {
    found.push(:rims_exactly_a_gap_apart)
  }

  if share_support and earlier.pose.is_upside_down and is_loaded {
    found.push(:loaded_cover_over_a_cover)
  }

  if @model.neighbours_under(earlier.id, step.id) is some((first, second)) {
    if @model.between_rims_mm(earlier.id, step.id) == 0.0 { found.push(:neighbours_touch) }
    if first != earlier.id and second != step.id { found.push(:held_beside_another) }
    if is_loaded and not @model.pots[earlier.id].is_loaded { found.push(:loaded_out_of_turn) }
    is_covered =
      @safe.steps.any(cover => cover.pose.is_upside_down and cover.support == step.support)
    if share_support and is_covered { found.push(:covered_neighbours) }
  } else if @model.is_over(step.id, earlier.id) {
    shift_mm = 2.0 * between_centres_mm(step.pose, earlier.pose)
    if shift_mm == F64(earlier.pose.planter.base_mm) { found.push(:on_the_edge_of_a_base) }
    if shift_mm > 0.0
        and shift_mm + F64(step.pose.planter.rim_mm) > F64(earlier.pose.planter.rim_mm) {
      found.push(:past_a_rim)
    }
  }

  found
}

fn Both.has_loaded_on(self, number: ShelfNumber) -> Bool {
  @safe.steps.any(step => step.spot.shelf == number and @model.pots[step.id].is_loaded)
}

fn Both.rarities_of_refused(self, wanted: Edit) -> List<Rarity> {
  :set_shelf(number, _) = wanted else return []
  [if @has_loaded_on(number) { :shelf_too_small_for_loaded } else { :shelf_too_small_for_planned }]
}

fn Both.rarities_of_accepted(self, made: Edit, shelves_before: Map<Int, Shelf>) -> List<Rarity> {
  match made {
    :set_shelf(number, shelf) => {
      is_narrower = shelves_before.get(number) is some(was) and shelf.width_mm < was.width_mm
      if is_narrower and @has_loaded_on(number) { [:shelf_shrunk_under_loaded] } else { [] }
    }
    :swap_piece(_, _, spare, _) => @model.pots.filter_map((_, pot) => {
      some(:piece(seat)) = pot.placement else return none
      if seat.piece == spare { Rarity.handed_over(seat.joint) } else { none }
    })
    else => []
  }
}

// ## Runs

// What a test's runs have yet to reach, so that a change to the draws can't quietly leave it out.
data Goals { refusals: List<Text> = [], rarities: List<Rarity> = [] }

// Makes the edit, and strikes off the goals that it reaches.
fn Both.make_towards(edit self, edit goals: Goals, wanted: Edit) {
  shelves_before = @model.shelves
  var found = List<Rarity>()
  if @make(wanted) is some(refusal) {
    goals.refusals.retain(code => code != refusal.explanation().error)
    found = @rarities_of_refused(wanted)
  } else if not goals.rarities.is_empty() {
    found = @rarities_of_accepted(wanted, shelves_before) + @rarities_in_plan()
  }

  goals.rarities.retain(rarity => not found.has(rarity))
}

// Each round has a run in each of the kilns, which starts from an empty plan. With swaps, one is
// drawn after every edit, and only they count towards the goals.
data Runs { kilns: List<Kiln>, rounds: Int, edits: Int, with_swaps: Bool = false, seed: Int = 1 }

fn Runs.expect_agreement(self, take goals: Goals = Goals {}) {
  var rng = random.new(@seed)
  for _ in 0..@rounds {
    for kiln in @kilns {
      var both = Both(kiln)
      for _ in 0..@edits {
        wanted = kiln.draw_edit(edit rng, both.safe)
        if @with_swaps {
          _ = both.make(wanted)
          both.make_towards(edit goals, draw_swap(edit rng, both.safe.plan) else continue)
        } else {
          both.make_towards(edit goals, wanted)
        }
      }
    }
  }

  expect goals == Goals {}
}

test "the plan agrees with the model, and no loaded piece moves" {
  Runs { kilns: [:tall], rounds: 1, edits: 3_000, seed: each(0..20) }.expect_agreement()
}

test "the plan agrees with the model in a crowded kiln, whose shelves change" {
  set_time_limit(120s)
  Runs { kilns: [:crowded], rounds: 40, edits: 3_000 }.expect_agreement(Goals {
    refusals: [
      "overhangs", "too_tall", "collision", "overloaded", "shelf_overloaded", "does_not_fit",
      "shut_in", "too_close",
    ],
    rarities: [
      :rims_exactly_a_gap_apart,
      :loaded_cover_over_a_cover,
      :shelf_shrunk_under_loaded,
      :shelf_too_small_for_loaded,
      :shelf_too_small_for_planned,
    ],
  })
}

test "the plan agrees with the model when planters are packed with others" {
  set_time_limit(120s)
  Runs { kilns: [:packed], rounds: 60, edits: 2_000 }.expect_agreement(Goals {
    refusals: [
      "overhangs", "collision", "overloaded", "does_not_fit", "shut_in", "too_close", "would_tip",
    ],
    rarities: [
      :neighbours_touch,
      :held_beside_another,
      :covered_neighbours,
      :loaded_out_of_turn,
      :on_the_edge_of_a_base,
      :past_a_rim,
    ],
  })
}

test "the plan agrees with the model when pieces are swapped among other edits" {
  set_time_limit(120s)
  runs = Runs { kilns: [:packed, :crowded, :tall], rounds: 20, edits: 1_000, with_swaps: true }
  runs.expect_agreement(Goals {
    refusals: [
      "not_placed", "spare_placed", "is_loaded", "does_not_fit", "overhangs", "too_tall",
      "collision", "overloaded", "too_close", "would_tip",
    ],
    rarities: Joint.all.map(joint => Rarity.handed_over(joint)),
  })
}

test "a full plan takes no more pieces" {
  details = Details { label: "Pot", planter: small }
  var plan = Plan {}
  for id in 1..5_000 { plan.pieces["{id}"] = Piece(details, "ann") }
  full = apply(plan, :add_piece("last", details), "ann").plan
  expect apply(full, :add_piece("extra", details), "ann") fails :too_many_pieces
}
