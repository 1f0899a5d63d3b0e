// A server on which potters plan one kiln load together. NOTES.md has the rules that must always
// hold, and README.md says what checks each.
//
// A request goes from routes.stet to edits.stet, which proposes a new plan. safe_plan.stet settles
// or refuses that, state.stet saves it, and views.stet makes the reply. mending.stet mends an older
// plan at the start. clay.stet, covers.stet, edits_claims.stet, neighbours.stet, read_back.stet,
// same_places.stet and views_claims.stet have only claims and proofs.

import cores
import settings
import system
import server/auth
import server/config
import server/http
import server/members
import server/rules
import server/saved_state
import ./access { master_role }
import ./accounts
import ./mending { mender_name }
import ./refusal { Refusal }
import ./routes
import ./state { database }

fn add_routes(edit router: http.Router<Text>) {
  // So no request passes for the mending at the start.
  claim never uses saved_state.Tx.act_for

  // So no request changes the role of someone whom its caller doesn't outrank.
  claim never uses members.allowed_by_app

  accounts.add_routes(edit router)

  // Every edit compares each pair of pieces, which for the largest plan is over the usual limit.
  router.with(http.Options { cpu: 2s }, group => routes.add_routes(edit group))
  router.health("/healthz", () => true)
}

fn sign_in(request: http.SignInRequest) -> auth.SignIn<Text> {
  members.identify_caller(request, database.members())
}

fn main() {
  system.private_file_modes()  // so that this machine's other users can't read what it saves
  host = settings.host("HOST") else "127.0.0.1"
  port = settings.port("PORT") else 8080
  http_config = http.Config {
    max_body: 65_536,
    logged_params: ["id", "number"],
    staff_role: master_role,
  }

  // Check the settings first, since opening the data may upgrade it, and that can't be undone.
  http_config.validate(host)
  opened = database.open()
  operator = opened.operator()  // A route that had this could change pieces with no potter.
  with saved_state.Store = take opened {
    database.change(rules.no_caller(), (state, tx) => {
      tx.act_for(operator, mender_name)
      state.mend()
    }) catch Refusal(refusal) {
      Log.line("the saved plan breaks a rule, and has to be mended with the version that saved it")
      fail refusal
    }

    accounts.appoint_master()
    cores.each(config.core_count(port), _ => {
      http.serve(
        host,
        port,
        http_config,
        sign_in,
        http.coded_errors,
        add_routes,
        store: database.upkeep(),
      )
    })
  }
}
