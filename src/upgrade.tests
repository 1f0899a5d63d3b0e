// Starts the real server on plans that an older version saved, when the rules allowed more.
import server/rules
import server/saved_state
import server/scenarios { TestClient, anonymous, as_user, run_command, start }
import server/store
import ./main
import ./piece { Piece }
import ./plan { Plan }
import ./samples { at, large, narrow_cover, on, plan_of, wide_cover }
import ./shelf { Shelf, ShelfNumber }

with scenarios

// The server's tables, with none of its rules.
type OlderState {
  shelves: store.Table<ShelfNumber, Shelf> = store.Table(),
  pieces: store.Table<Text, Piece> = store.Table(),
}

OlderState is store.Tables

OlderState is saved_state.Stored {
  keeps_members = true

  fn rules(_before: OlderState, _after: OlderState, edit _tx: saved_state.Tx) {}
}

const older_database = saved_state.Database<OlderState>.new()

fn save_unchecked(plan: Plan) -> u8 {
  with saved_state.Store = older_database.open() {
    older_database.change(rules.no_caller(), (state, _) => {
      for number, shelf in plan.shelves { state.shelves.put(number, shelf) }
      for id, piece in plan.pieces { state.pieces.put(id, piece) }
    })
  }

  0
}

// The server isn't running yet when the scene begins.
fn with_saved(plan: Plan, scene: fn()) {
  scenarios.run(
    main.main,
    autostart: false,
    settings: ["MASTER_NAME=mira", "MASTER_PASSWORD=mira password", "DATA=data"],
    other_programs: _ => save_unchecked(plan),
    () => {
      expect run_command("", program: "older").exit_code == 0
      scene()
    },
  )
}

fn start_as_master() -> TestClient {
  start([])
  as_user("mira").with_login(anonymous().post("/login", "name=mira&password=mira+password", :form))
}

fn mark(edit plan: Plan, id: Str) {
  plan.pieces[id].status = :loaded(plan.pieces[id].placement() else panic("it's placed"))
}

test "a plan can still be edited if two of its outer covers were marked too early" {
  var plan = plan_of([
    ("bottom1", large, at(1, 500, 500)),
    ("narrow1", narrow_cover, on("bottom1", :rim_to_rim)),
    ("wide1", wide_cover, on("bottom1", :rim_to_rim)),
    ("bottom2", large, at(2, 500, 500)),
    ("narrow2", narrow_cover, on("bottom2", :rim_to_rim)),
    ("wide2", wide_cover, on("bottom2", :rim_to_rim)),
  ])
  for id in ["bottom1", "wide1", "bottom2", "wide2"] { mark(edit plan, id) }

  with_saved(plan, () => {
    expect start_as_master().delete("/pieces/wide1/loaded?version=1").status() == 200
  })
}
