// The routes that read and edit the plan.
import error
import json { Json }
import server/http { Patch, Request, Response }
import server/saved_state { Tx }
import server/verbs { Verbs }
import ./access { Master, Potter, role_for }
import ./edits { Edit }
import ./layout { lay_out }
import ./piece { Details, NewLabel }
import ./placement { Placement }
import ./planter { Planter }
import ./refusal { Refusal }
import ./safe_plan { SafePlan }
import ./same_places { keeps_loaded_placements, no_edit_moves_a_loaded_piece }
import ./shelf { NewShelf, Shelf, ShelfNumber }
import ./state { State, database }
import ./views { EditView, OrderView, PieceView, PlanView }

pub fn add_routes(edit router: http.Router<Text>) {
  router.read("GET /plan", show_plan)
  router.read("GET /pieces/:id", show_piece)
  router.write("DELETE /pieces/:id", remove_piece)
  router.write("DELETE /pieces/:id/placement", unplace_piece)
  router.write("POST /pieces/:id/swap", swap_piece)
  router.write("DELETE /shelves/:number", remove_shelf)
  router.read("GET /loading-order", show_loading_order)
  router.write("PUT /pieces/:id/loaded", mark_loaded)
  router.write("DELETE /pieces/:id/loaded", unmark)

  // allow(mass-assignment): a potter gives every field of a placement.
  router.write("PUT /pieces/:id/placement", place_piece)

  // allow(mass-assignment): a potter gives every field of a piece's details.
  router.write("POST /pieces", add_piece)
  router.write("PATCH /pieces/:id", describe_piece)

  // allow(mass-assignment): the master gives every field of a shelf.
  router.write("PUT /shelves/:number", set_shelf)
}

// The version of the piece that the caller last saw.
data Seen is http.Query { version: Int }

fn show_plan(_: Potter, request: Request) -> PlanView {
  claim if succeeds {
    any saved_state.Database<State>.read<PlanView>(_, _, _) returned view {
      identical(view, result)
    }
  }

  database.read(request, state => {
    claim views.shows_plan(result, state.plan())

    views.of_plan(state.plan())
  })
}

fn show_piece(_: Potter, request: Request, id: Str) -> PieceView {
  claim if succeeds {
    any saved_state.Database<State>.read<PieceView>(_, _, _) returned view {
      identical(view, result)
    }
  }

  database.read(request, state => {
    claim if succeeds {
      views.shows_piece(result, state.plan(), lay_out(state.plan()), id)
    }

    plan = state.plan()
    error.found(views.of_piece(plan, lay_out(plan), id))
  })
}

data NewPiece is Json { label: NewLabel, planter: Planter }

fn add_piece(potter: Potter, request: Request, new: NewPiece) -> Response {
  database.write(request, potter.caller, (state, tx) => {
    id = tx.new_id()
    make_edit(edit state, tx, :add_piece(id, Details { label: new.label, planter: new.planter }))
  })
}

// The label is none unless the patch gives one, since a saved label needn't be a NewLabel.
data Correction { label: NewLabel?, planter: Planter }
Correction is Json { null_is_none = false }

fn describe_piece(
  potter: Potter,
  request: Request,
  id: Str,
  seen: Seen,
  patch: Patch<Correction>,
) -> Response {
  database.write(request, potter.caller, (state, tx) => {
    // A patch only makes sense on the version that its potter saw.
    piece = edits.piece_to_edit(state.plan(), id, seen.version) catch refusal {
      return refuse(refusal)
    }

    Correction { label, planter } =
      patch.applied_to(Correction { label: none, planter: piece.details.planter })
    details = Details { label: label else piece.details.label, planter }
    make_edit(edit state, tx, :change_piece(id, seen.version, :describe(details)))
  })
}

fn place_piece(
  potter: Potter,
  request: Request,
  id: Str,
  seen: Seen,
  placement: Placement,
) -> Response {
  database.write(request, potter.caller, (state, tx) => {
    make_edit(edit state, tx, :change_piece(id, seen.version, :place(placement.normalized())))
  })
}

fn unplace_piece(potter: Potter, request: Request, id: Str, seen: Seen) -> Response {
  database.write(request, potter.caller, (state, tx) => {
    make_edit(edit state, tx, :change_piece(id, seen.version, :unplace))
  })
}

fn remove_piece(potter: Potter, request: Request, id: Str, seen: Seen) -> Response {
  database.write(request, potter.caller, (state, tx) => {
    make_edit(edit state, tx, :remove_piece(id, seen.version))
  })
}

data Swap is Json { spare: Text, spare_version: Int }

fn swap_piece(potter: Potter, request: Request, id: Str, seen: Seen, given: Swap) -> Response {
  database.write(request, potter.caller, (state, tx) => {
    make_edit(edit state, tx, :swap_piece(id, seen.version, given.spare, given.spare_version))
  })
}

fn set_shelf(master: Master, request: Request, number: ShelfNumber, given: Shelf) -> Response {
  shelf = error.check_field("gap_mm", NewShelf.of(given), "has to be less than the headroom")
  database.write(
    request,
    master,
    (state, tx) => make_edit(edit state, tx, :set_shelf(number, shelf)),
  )
}

fn remove_shelf(master: Master, request: Request, number: ShelfNumber) -> Response {
  database.write(request, master, (state, tx) => make_edit(edit state, tx, :remove_shelf(number)))
}

fn show_loading_order(_: Master, request: Request) -> OrderView {
  claim if succeeds {
    any saved_state.Database<State>.read<OrderView>(_, _, _) returned view {
      identical(view, result)
    }
  }

  database.read(request, state => {
    claim views.shows_order(result, state.plan())

    views.of_loading_order(state.plan())
  })
}

fn mark_loaded(master: Master, request: Request, id: Str, seen: Seen) -> Response {
  database.write(request, master, (state, tx) => {
    make_edit(edit state, tx, :change_piece(id, seen.version, :mark_loaded))
  })
}

fn unmark(master: Master, request: Request, id: Str, seen: Seen) -> Response {
  database.write(request, master, (state, tx) => {
    make_edit(edit state, tx, :change_piece(id, seen.version, :unmark))
  })
}

fn make_edit(edit state: State, tx: Tx, wanted: Edit) -> Response {
  // An edit that's accepted was applied to the stored rows, and its result is what's stored now.
  claim if succeeds and result.status < 400 {
    any edits.apply(before, applied, _) returned after {
      (old state).holds(before) and applied == wanted and state.holds(after.plan)
    }
  }

  // Its reply is about that edit's piece, and compares the rows as they were with those stored now.
  claim if succeeds and result.status < 400 {
    any views.of_edit(before, after, edited) returned reply {
      (old state).holds(before)
        and state.holds(after.plan)
        and edited == wanted.piece_id()
        and any http.json_of<EditView>(_, sent) returned response {
          identical(sent, reply) and identical(response, result)
        }
    }
  }

  // A route has checked its caller already, but the rules' proofs only see what's checked here.
  if tx.role < role_for(wanted) { fail error.forbidden() }
  member = tx.members.get(tx.user_id) else panic("a signed-in caller is a member")
  before = state.plan()
  after = edits.apply(before, wanted, member.name) catch refusal { return refuse(refusal) }

  state.save(after)

  // `State.rules` needs this to prove that loaded pieces stay. By the claims on `apply` alone, a
  // piece could lose its support as its mark is taken back, though in a safe plan it never does.
  prove every saved: SafePlan {
    if (old state).holds(saved.plan) { keeps_loaded_placements(saved.plan, after.plan) }
  } by {
    no_edit_moves_a_loaded_piece(saved, before, wanted, member.name)
  }

  reply = views.of_edit(before, after, wanted.piece_id())
  http.json_of(if wanted is :add_piece(..) { 201 } else { 200 }, reply)
}

fn refuse(refusal: Refusal) -> Response {
  status: u16 = if refusal is :not_found { 404 } else { 409 }
  http.json(status, json.encode(refusal.explanation()))
}
