// Saves data as an older version of the server did, when the rules allowed more.
import server/members
import server/rules
import server/saved_state
import server/scenarios { run_command }
import server/store
import /src/main
import /src/piece { Piece }
import /src/plan { Plan }
import /src/shelf { Shelf, ShelfNumber }
import ./helpers { usual_password, usual_settings }

// The server's tables, with none of its rules.
type OlderState {
  shelves: store.Table<ShelfNumber, Shelf> = store.Table(),
  pieces: store.Table<Text, Piece> = store.Table(),
}

OlderState is store.Tables

OlderState is saved_state.Stored {
  keeps_members = true

  fn rules(_before: OlderState, _after: OlderState, edit _tx: saved_state.Tx) {}
}

const older_database = saved_state.Database<OlderState>.new()

fn save_unchecked(plan: Plan) -> u8 {
  with saved_state.Store = older_database.open() {
    older_database.change(rules.no_caller(), (state, _) => {
      for number, shelf in plan.shelves { state.shelves.put(number, shelf) }
      for id, piece in plan.pieces { state.pieces.put(id, piece) }
    })
  }

  0
}

// The server isn't running yet when the scene begins.
pub fn with_saved(server: concurrent fn() -> u8, plan: Plan, scene: fn()) {
  scenarios.run(
    server,
    autostart: false,
    settings: usual_settings,
    other_programs: _ => save_unchecked(plan),
    () => {
      expect run_command("", program: "older").exit_code == 0
      scene()
    },
  )
}

// An older version's start, which made a master and left the earlier ones as they were.
fn add_older_master() -> u8 {
  with saved_state.Store = older_database.open() {
    members.add_admin_from_env("MASTER_NAME", "MASTER_PASSWORD", older_database, role: 2)
  }

  0
}

// The server isn't running yet when the scene begins. All have the usual password.
pub fn with_older_masters(names: [Str], scene: fn()) {
  scenarios.run(
    main.main,
    autostart: false,
    settings: usual_settings,
    other_programs: _ => add_older_master(),
    () => {
      for name in names {
        settings = "MASTER_NAME='{name}' MASTER_PASSWORD='{usual_password}'"
        expect run_command(settings, program: "older").exit_code == 0
      }

      scene()
    },
  )
}
