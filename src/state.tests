// These tests break each rule in `State.rules` on purpose. The routes never do, so nothing else
// would notice if a rule were weakened or removed.
import ./access { visitor_role }
import ./piece { Details, Status }
import ./samples { at, large, medium, on, plan_of, small, touching_plan, wide_shelf }

// The name of the rule that refuses the edit, or "" if none does.
fn broken_rule(role: Int, make_edit: fn(edit State)) -> Text {
  plan = plan_of([
    ("loaded", large, at(1, 500, 500)),
    ("middle", medium, on("loaded", :nested)),
    ("inner", small, on("middle", :nested)),
  ])

  var before = State {}
  before.save(settle(Draft(plan), "ann"))
  set_status(edit before, "loaded", :loaded(at(1, 500, 500)))
  broken_rule_from(before, "ann", role, make_edit)
}

fn broken_rule_from(before: State, user: Str, role: Int, make_edit: fn(edit State)) -> Text {
  var after = copy before, tx = saved_state.fake_tx(user, Moment.epoch(), role)
  make_edit(edit after)
  saved_state.run_rules(before, after, edit tx)
  tx.broken_rule?.text() else ""
}

fn change(edit state: State, id: Str, make_edit: fn(edit Piece)) {
  expect state.pieces.update(id, piece => {
    make_edit(edit piece)
    piece.version += 1
  })
}

fn set_status(edit state: State, id: Str, status: Status) {
  change(edit state, id, piece => piece.status = status)
}

test "each change needs its role" {
  expect broken_rule(master_role, state => state.shelves.put(3, wide_shelf)) == ""
  expect broken_rule(potter_role, state => state.shelves.put(3, wide_shelf)).contains("shelves")
  expect broken_rule(potter_role, state => state.pieces.remove("inner")) == ""
  expect broken_rule(visitor_role, state => state.pieces.remove("inner")).contains("only potters")

  (id, status) = each(
    ("middle", Status.loaded(on("loaded", :nested))),
    ("loaded", Status.planned(at(1, 500, 500))),
  )
  expect broken_rule(master_role, state => set_status(edit state, id, status)) == ""
  expect broken_rule(potter_role, state => set_status(edit state, id, status)).contains("marks")
}

type Saved = safe | lacking_air | colliding | overloaded | floating

test "whatever state the saved plan is in, a change to a piece needs a potter" {
  var plan = touching_plan()
  saved = each(Saved.all)
  if saved is not :lacking_air {
    plan.pieces["pot"].details.planter.height_mm = if saved is :colliding { 581 } else { 575 }
    if saved is :overloaded { plan.pieces["bottom"].details.planter.limit_g = 0 }
    if saved is :floating { plan.pieces["top"].status = :planned(on("gone", :nested)) }
  }

  var before = State {}
  set_rows(edit before.shelves, plan.shelves)
  set_rows(edit before.pieces, plan.pieces)

  // A change that's made for nobody has the user "", as one in a public route does.
  (user, role) = each(("ann", potter_role), ("vic", visitor_role), ("", visitor_role))
  rule = broken_rule_from(before, user, role, state => {
    if saved is :lacking_air {
      state.mend() catch _ { panic("this plan can be mended") }
    } else {
      for id in ["top", "cover", "pot"] { state.pieces.remove(id) }
    }
  })

  expect if role == potter_role { rule == "" } else { rule.contains("only potters") }
}

test "a piece that changes gets a new version" {
  rule = broken_rule(
    potter_role,
    state => _ = state.pieces.update("inner", piece => piece.status = :unplaced),
  )
  expect rule.contains("version")
}

test "not even the master moves a loaded piece" {
  rule =
    broken_rule(master_role, state => set_status(edit state, "loaded", :loaded(at(2, 500, 500))))
  expect rule.contains("stays where it is")
}

test "nothing floats or is overloaded" {
  expect broken_rule(master_role, state => state.pieces.remove("middle")).contains("supported")
  expect broken_rule(master_role, state => state.shelves.remove(1)).contains("supported")
  rule = broken_rule(master_role, state => {
    change(edit state, "inner", piece => piece.details.planter.weight_g = 10_001)
  })

  expect rule.contains("overloaded")
}

test "a new label is fit to print" {
  expect broken_rule(master_role, state => {
    change(edit state, "inner", piece => piece.details.label = "Fern pot")
  }) == ""

  expect broken_rule(master_role, state => {
    change(edit state, "inner", piece => piece.details.label = "Fern\npot")
  }).contains("label")

  expect broken_rule(master_role, state => {
    state.pieces.put("new", Piece(Details { label: " ", planter: small }, "ann"))
  }).contains("label")
}

test "a shelf that's set has some room" {
  (gap_mm, is_refused) = each((999, false), (1_000, true))
  rule =
    broken_rule(master_role, state => state.shelves.put(each(2, 3), Shelf { ..wide_shelf, gap_mm }))
  expect if is_refused { rule.contains("some room") } else { rule == "" }
}
