// What clients are shown.
part views_claims

import format { Flat }
import json { Json }
import ./layout { Step, has_step, is_layout, lay_out, supports_come_first }
import ./piece { Details }
import ./placement { Placement, Seat, Spot }
import ./plan { Plan, has_same_rows }
import ./read_back { reads_back_the_same }
import ./safe_plan { SafePlan }
import ./shelf { Shelf, ShelfNumber }
import ./weights { carried_by_shelf, carried_by_steps, weight_above, weight_on_shelf }

// What follows from a placement. The centre is the piece's own, and heights are above the shelf.
data Position {
  shelf: ShelfNumber,
  x_mm: Int,
  y_mm: Int,
  bottom_mm: Int,
  top_mm: Int,
  upside_down: Bool,
  carried_g: Int,
}

fn position(step: Step, carried_g: Int) -> Position {
  Position {
    shelf: step.spot.shelf,
    x_mm: step.pose.x_mm,
    y_mm: step.pose.y_mm,
    bottom_mm: step.pose.bottom_mm,
    top_mm: step.pose.top_mm(),
    upside_down: step.pose.is_upside_down,
    carried_g,
  }
}

type StatusName = unplaced | lost_support | planned | loaded

pub data PieceView {
  id: Text,
  version: Int,
  details: Flat<Details>,
  status: StatusName,
  placement: Placement?,
  position: Position?,
  last_placement: Placement?,
  added_by: Text,
  changed_by: Text,
}

pub PieceView is Json

fn piece_at(plan: Plan, id: Str, position: Position?) -> PieceView {
  claim shows_record(result, plan, id) and result.position == position

  piece = plan.pieces[id]
  PieceView {
    id,
    version: piece.version,
    details: Flat(piece.details),
    status: match piece.status {
      :unplaced => :unplaced
      :lost_support(_) => :lost_support
      :planned(_) => :planned
      :loaded(_) => :loaded
    },
    placement: piece.placement(),
    position,
    last_placement: if piece.status is :lost_support(last) { last } else { none },
    added_by: piece.added_by,
    changed_by: piece.changed_by,
  }
}

// Returns none if the plan has no such piece.
pub fn of_piece(plan: Plan, steps: [Step], id: Str) -> PieceView? {
  proved require supports_come_first(steps)
  claim (result is not none) == plan.pieces.has(id)
  claim if result is some(view) { shows_piece(view, plan, steps, id) }

  if not plan.pieces.has(id) { return none }
  found = steps.find_where(step => step.id == id)
  piece_at(plan, id, found.map(at => position(steps[at], carried_by_steps(steps)[at])))
}

data ShelfView { number: ShelfNumber, shelf: Flat<Shelf>, carried_g: Int }

pub data PlanView { shelves: List<ShelfView>, placed: List<PieceView>, unplaced: List<PieceView> }
pub PlanView is Json

pub fn of_plan(plan: Plan) -> PlanView {
  claim shows_plan(result, plan)

  steps = lay_out(plan)
  carried = carried_by_steps(steps)
  placed =
    List.filled_by(steps.size, at => piece_at(plan, steps[at].id, position(steps[at], carried[at])))
  PlanView { shelves: shelves_of(plan, steps), placed, unplaced: unplaced_in(plan) }
}

fn shelves_of(plan: Plan, steps: [Step]) -> List<ShelfView> {
  claim shows_shelves(result, plan, steps)

  plan.shelves.map((number, shelf) => {
    ShelfView { number, shelf: Flat(shelf), carried_g: carried_by_shelf(steps, number) }
  })
}

fn unplaced_in(plan: Plan) -> List<PieceView> {
  claim shows_unplaced(result, plan)

  var unplaced = List<PieceView>()
  for id, piece in plan.pieces {
    if piece.placement() is none { unplaced.push(piece_at(plan, id, none)) }
  }

  unplaced
}

data StepView { step: Int, instruction: Text, piece: PieceView }

pub data OrderView { steps: List<StepView> }
pub OrderView is Json

// Steps are numbered from 1, and those that are done stay in the list.
pub fn of_loading_order(plan: Plan) -> OrderView {
  claim shows_order(result, plan)

  steps = lay_out(plan)
  carried = carried_by_steps(steps)
  OrderView {
    steps: List.filled_by(steps.size, at => StepView {
      step: at + 1,
      instruction: instruction(plan, steps, steps[at]),
      piece: piece_at(plan, steps[at].id, position(steps[at], carried[at])),
    }),
  }
}

fn instruction(plan: Plan, steps: [Step], step: Step) -> Text {
  piece = plan.pieces[step.id]
  label = quoted(piece.details.label)
  Spot { shelf, x_mm, y_mm } = step.spot
  below = step.support
    else return "Stand {label} on shelf {shelf}, {x_mm} mm from the left and {y_mm} mm from the back."

  some(:piece(seat)) = piece.placement() else panic("a step with a support is placed on it")
  support = "{quoted(plan.pieces[steps[below].id].details.label)} (step {below + 1})"
  match seat.joint {
    :nested => "Nest {label} in {support}{off_centre(seat)}."
    :rim_to_rim => "Turn {label} upside down, and set it rim to rim on {support}."
    :base_to_base => "Stand {label} base to base on {support}."
  }
}

// A label as an instruction gives it. Nothing in it can end its quotes, or turn the direction of
// the rest of the sentence.
fn quoted(label: Str) -> Text {
  var shown = "“"
  for char in label.chars {
    match char {
      '\u{202A}'..='\u{202E}' | '\u{2066}'..='\u{2069}' => {}
      '“' | '”' => shown.push('"')
      else => shown.push_char(char)
    }
  }

  shown + "”"
}

// Returns "" for a piece that's centred.
fn off_centre(seat: Seat) -> Text {
  (dx_mm, dy_mm) = seat.offsets()
  var parts = List<Text>()
  if dx_mm != 0 {
    parts.push("{dx_mm.abs()} mm to the {if dx_mm < 0 { "left" } else { "right" }}")
  }

  if dy_mm != 0 {
    parts.push("{dy_mm.abs()} mm to the {if dy_mm < 0 { "back" } else { "front" }}")
  }

  if parts.is_empty() { "" } else { ", off centre by {parts.join(" and ")}" }
}

// The reply to an edit. It has the piece that the edit was about, if there still is one, and the
// ids of those that it left without support.
pub data EditView { piece: PieceView?, lost_support: List<Text> }
pub EditView is Json

pub fn of_edit(before: Plan, after: SafePlan, edited: Text?) -> EditView {
  claim if edited is some(id) and after.plan.pieces.has(id) {
    result.piece is some(view) and shows_piece(view, after.plan, after.steps, id)
  } else {
    result.piece is none
  }

  claim every id: Text {
    result.lost_support.has(id)
      == (after.plan.pieces.get(id) is some(now)
        and now.status is :lost_support(_)
        and before.pieces.get(id)?.status != now.status)
  }

  EditView {
    piece: if edited is some(id) { of_piece(after.plan, after.steps, id) } else { none },
    lost_support: after.plan.pieces.filter_map((id, piece) => {
      if piece.status is :lost_support(_) and before.pieces[id].status != piece.status {
        id
      } else {
        none
      }
    }),
  }
}
