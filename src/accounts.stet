// Signing up, logging in, who the kiln master is, and their choice of who may work on the plan.
import error
import json { Json }
import settings
import server/http { Anyone, NoLimit, Request, Response, SignedIn }
import server/members
import server/saved_state { Draft }
import server/verbs { Verbs }
import ./access { Master, master_role, potter_role, visitor_role }
import ./mending { mender_name }
import ./state { database }

pub fn add_routes(edit router: http.Router<Text>) {
  router.write("POST /logout", log_out)
  router.read("GET /members", list_members)
  router.write("PUT /potters/:id", admit)
  router.write("DELETE /potters/:id", dismiss)

  // These hash a password, so they get a longer time limit.
  router.with(members.slow, group => {
    group.write("POST /join", join)
    group.write("POST /login", log_in)
  })
}

// server/members limits the rate of these two itself.
fn join(_: Anyone<NoLimit>, request: Request) -> Response {
  members.sign_up_and_log_in(request, members.login_in(request, "name"), database, (_, member) => {
    // A piece shows who changed it by name, so this member would pass for the server.
    if member.name.equals_no_case_ascii(mender_name) {
      fail error.conflict("that's already taken", code: "taken")
    }

    member.to_member().to_response()
  })
}

fn log_in(_: Anyone<NoLimit>, request: Request) -> Response {
  members.log_in_by_name(request, database)
}

fn log_out(caller: SignedIn<Text>, request: Request) -> Response {
  members.log_out(request, caller, database)
}

data Cursor is http.Query { from: Text = "" }
data MemberPage is Json { members: List<members.Member>, next: Text? }

fn list_members(_: Master, cursor: Cursor) -> MemberPage {
  page = database.members().list(cursor.from, 200)
  MemberPage { members: page.items, next: page.next }
}

fn admit(master: Master, request: Request, id: Str) -> Response {
  set_role(master, request, id, potter_role)
}

fn dismiss(master: Master, request: Request, id: Str) -> Response {
  set_role(master, request, id, visitor_role)
}

fn set_role(master: Master, request: Request, id: Str, role: Int) -> Response {
  database.write(request, master, (_, tx) => {
    members.set_role(edit tx, id, role, members.as_staff(master), database)
    http.empty(204)
  })
}

// Makes the account that MASTER_NAME names, unless there is one. The earlier masters are dismissed
// in the same change, so a crash can't leave them beside the new one.
pub fn appoint_master() {
  earlier = master_ids()
  members.add_admin_from_env_with(
    "MASTER_NAME",
    "MASTER_PASSWORD",
    database,
    role: master_role,
    (Draft { tx, .. }, _) => {
      for id in earlier {
        members.set_role(edit tx, id, visitor_role, members.allowed_by_app(), database)
      }
    },
  )

  if settings.has("MASTER_NAME") and master_ids() == earlier {
    Log.line("MASTER_PASSWORD wasn't used: it only sets the password of a new MASTER_NAME")
  }
}

fn master_ids() -> List<Text> {
  everyone = database.members().list().items
  everyone.filter(member => member.role >= master_role).map(member => member.id)
}
