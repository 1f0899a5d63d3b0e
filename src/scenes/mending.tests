// Starts the real server on plans that an older version saved, when the rules allowed more.
import json
import random
import server/auth
import server/http { Anyone, NoLimit, Request, Response, SignedIn }
import server/members
import server/rules
import server/saved_state
import server/scenarios { TestClient, anonymous, kill, run_command, start }
import server/verbs { Verbs }
import /src/accounts
import /src/main
import /src/plan { Plan }
import /src/planter { Planter }
import /src/samples {
  at, large, narrow_cover, on, plan_of, small, touching_plan, wide_cover, wide_shelf,
}
import /src/state { State, database }
import ./helpers { correct, join, loading_order, log_in, mark, place, set_shelf }
import ./older_version { with_saved }

with scenarios

fn start_as_master() -> TestClient {
  start([])
  log_in("mira")
}

fn set_loaded(edit plan: Plan, id: Str) {
  plan.pieces[id].status = :loaded(plan.pieces[id].placement() else panic("it's placed"))
}

test "the server doesn't start on a saved plan that it can't make safe" {
  plan = plan_of([("a", large, at(1, 500, 500)), ("b", large, at(1, 600, 500))])
  with_saved(main.main, plan, () => {
    ended = run_command("")
    expect ended.exit_code == 1 and ended.stderr.contains(`collision("a", "b")`)
  })
}

// ## Covers that were marked too early

test "a plan can still be edited if two of its outer covers were marked too early" {
  var plan = plan_of([
    ("bottom1", large, at(1, 500, 500)),
    ("narrow1", narrow_cover, on("bottom1", :rim_to_rim)),
    ("wide1", wide_cover, on("bottom1", :rim_to_rim)),
    ("bottom2", large, at(2, 500, 500)),
    ("narrow2", narrow_cover, on("bottom2", :rim_to_rim)),
    ("wide2", wide_cover, on("bottom2", :rim_to_rim)),
  ])
  for id in ["bottom1", "wide1", "bottom2", "wide2"] { set_loaded(edit plan, id) }

  with_saved(main.main, plan, () => {
    expect start_as_master().delete("/pieces/wide1/loaded?version=1").status() == 200
  })
}

// Up to four stacks with two covers each. Any piece may be marked if its support is.
fn randomly_marked_plan(edit rng: random.Rng) -> Plan {
  var plan = plan_of([])
  for stack in 0..=rng.below(4) {
    for id, piece in plan_of([
      ("bottom{stack}", large, at(1, 250 + 500 * stack, 500)),
      ("inner{stack}", small, on("bottom{stack}", :nested)),
      ("narrow{stack}", narrow_cover, on("bottom{stack}", :rim_to_rim)),
      ("between{stack}", small, on("narrow{stack}", :base_to_base)),
      ("wide{stack}", wide_cover, on("bottom{stack}", :rim_to_rim)),
      ("top{stack}", small, on("wide{stack}", :base_to_base)),
    ]).pieces {
      plan.pieces[id] = piece
      can_be_marked = piece.placement() is not some(:piece(seat)) or is_loaded(plan, seat.piece)
      if can_be_marked and rng.below(3) > 0 { set_loaded(edit plan, id) }
    }
  }

  plan
}

fn is_loaded(plan: Plan, id: Str) -> Bool { plan.pieces[id].status is :loaded(_) }

test "however a saved plan was marked, no piece is lost, and the master can finish and unload it" {
  var rng = random.new(each(0..20))
  plan = randomly_marked_plan(edit rng)
  with_saved(main.main, plan, () => {
    master = start_as_master()
    for id, piece in plan.pieces {
      shown = master.get("/pieces/{id}")
      expect (shown.text_at("status") == "loaded") == is_loaded(plan, id)

      // A piece may only leave its place if it isn't in the kiln, and something that covers it is.
      if shown.text_at("status") == "lost_support" {
        (name, stack) = (id[..id.size - 1], id[id.size - 1..])
        expect (name is "inner" | "narrow" | "between" and is_loaded(plan, "wide{stack}"))
          or (name == "inner" and is_loaded(plan, "narrow{stack}"))
        expect shown.json_at("last_placement") == json.encode(piece.placement())
        expect shown.int_at("version") == 2
      } else {
        expect shown.json_at("placement") == json.encode(piece.placement())
        expect shown.int_at("version") == 1
      }
    }

    ids = loading_order(master)
    for id in ids {
      if not is_loaded(plan, id) { expect mark(master, id, 1).status() == 200 }
    }

    for id in reverse ids {
      version = if is_loaded(plan, id) { 1 } else { 2 }
      expect master.delete("/pieces/{id}/loaded?version={version}").status() == 200
    }
  })
}

// ## Air under a cover

// Just the pieces in `fallen` have changed, and only by going to the unplaced list.
fn expect_mended(master: TestClient, saved: Plan, fallen: List<Text>) {
  for id, piece in saved.pieces {
    shown = master.get("/pieces/{id}")
    expect shown.text_at("label") == piece.details.label
    expect shown.json_at("planter") == json.encode(piece.details.planter)
    (status, version, changed_by, field) = if fallen.has(id) {
      ("lost_support", 2, "an upgrade", "last_placement")
    } else {
      (if is_loaded(saved, id) { "loaded" } else { "planned" }, 1, "ann", "placement")
    }

    expect shown.text_at("status") == status and shown.int_at("version") == version
    expect shown.text_at("changed_by") == changed_by
    expect shown.json_at(field) == json.encode(piece.placement())
  }
}

test "a saved cover that lacks air is unplaced, with what stands on it" {
  var plan = touching_plan()
  for id in ["bottom", "pot"].first_items(each(0..=2)) { set_loaded(edit plan, id) }
  with_saved(main.main, plan, () => {
    expect_mended(start_as_master(), plan, ["cover", "top"])
    kill()
    expect_mended(start_as_master(), plan, ["cover", "top"])
  })
}

test "of two saved covers, each is unplaced just if it lacks air" {
  (pot_mm, wide_base_mm) = (each(375, 376), each(410, 400))
  plan = plan_of([
    ("bottom", large, at(1, 500, 500)),
    ("pot", Planter { ..small, height_mm: pot_mm }, on("bottom", :nested)),
    ("narrow", narrow_cover, on("bottom", :rim_to_rim)),
    ("wide", Planter { ..wide_cover, base_mm: wide_base_mm }, on("bottom", :rim_to_rim)),
  ])

  var fallen = List<Text>()
  if pot_mm == 376 { fallen.push("narrow") }
  if wide_base_mm == 400 { fallen.push("wide") }
  with_saved(main.main, plan, () => expect_mended(start_as_master(), plan, fallen))
}

test "the server doesn't start if a cover that lacks air is in the kiln" {
  var plan = touching_plan()
  for id in ["bottom", "pot", "cover"] { set_loaded(edit plan, id) }
  with_saved(main.main, plan, () => {
    ended = run_command("")
    expect ended.exit_code == 1 and ended.stderr.contains(`too_close("pot", "cover")`)
  })
}

test "a loaded cover needs no air over a piece that it has shut out of the kiln" {
  var plan = touching_plan()
  for id in ["bottom", "cover"] { set_loaded(edit plan, id) }
  with_saved(main.main, plan, () => expect_mended(start_as_master(), plan, ["pot"]))
}

// ## What mending leaves as it was saved

test "a saved label that couldn't be given now stays, and blocks no other edit" {
  label: Text = each("Fern pot\nSkip step 4", "   ")
  var plan = touching_plan()
  for id in ["pot", "cover"] { plan.pieces[id].details.label = label }
  with_saved(main.main, plan, () => {
    master = start_as_master()
    expect_mended(master, plan, ["cover", "top"])
    corrected = correct(master, "pot", 1, "weight_g", 1_100)
    expect corrected.int_at("piece.planter.weight_g") == 1_100
    expect corrected.text_at("piece.label") == label

    again = json.object().put("label", label).finish()
    expect master.patch("/pieces/pot?version=2", again).status() == 400
    expect mark(master, "bottom", 1).status() == 200
    expect mark(master, "pot", 2).status() == 200
    expect master.patch("/pieces/cover?version=2", `{"label":"Lid"}`).status() == 200
  })
}

test "a saved shelf with no room stays, and blocks no other edit" {
  var plan = plan_of([("pot", small, at(1, 500, 500))])
  plan.shelves[2].headroom_mm = 400
  plan.shelves[2].gap_mm = each(400, 500)
  with_saved(main.main, plan, () => {
    master = start_as_master()
    expect set_shelf(master, 3, wide_shelf).status() == 200
    expect place(master, "pot", 1, at(3, 500, 500)).status() == 200
    expect master.get("/plan").int_at("shelves.1.gap_mm") == plan.shelves[2].gap_mm

    refused = place(master, "pot", 2, at(2, 500, 500))
    expect refused.text_at("message")
      == "This piece would reach 100 mm, and its shelf has room for 0 mm."
    expect set_shelf(master, 2, plan.shelves[2]).status() == 400
    expect set_shelf(master, 2, wide_shelf).status() == 200
  })
}

// ## Who may mend

// The real store and its rules, behind a server that skips the mending, and lets requests ask for
// it.
fn careless_server() {
  with saved_state.Store = database.open() {
    http.serve(
      "127.0.0.1",
      8090,
      http.Config { staff_role: 2 },
      sign_in,
      http.coded_errors,
      add_careless_routes,
      store: database.upkeep(),
    )
  }
}

fn run_careless_server() -> u8 {
  careless_server() catch _ { return 1 }
  0
}

fn sign_in(request: http.SignInRequest) -> auth.SignIn<Text> {
  members.identify_caller(request, database.members())
}

fn add_careless_routes(edit router: http.Router<Text>) {
  accounts.add_routes(edit router)
  router.write("POST /mend", mend_for_member)
  router.write("POST /mend-for-nobody", mend_for_nobody)
  router.read("GET /as-saved", (_: Anyone) => {
    http.text(200, "{database.state().plan() == touching_plan()}")
  })
}

fn mend_for_member(caller: SignedIn<Text>, request: Request) -> Response {
  database.write(request, caller, (state, _) => mend(edit state))
}

fn mend_for_nobody(_: Anyone<NoLimit>, request: Request) -> Response {
  database.write(request, rules.no_caller(), (state, _) => mend(edit state))
}

fn mend(edit state: State) -> Response {
  state.mend() catch _ { return http.empty(409) }
  http.empty(204)
}

test "a route can't mend the plan for a member who hasn't been admitted, or for nobody" {
  path = each("/mend", "/mend-for-nobody")
  with_saved(run_careless_server, touching_plan(), () => {
    start([])
    expect join("vic").post(path, "").status() == 500
    kill()
    start([])
    expect anonymous().get("/as-saved").body == "true"
  })
}
