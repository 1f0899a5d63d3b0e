// Joining, logging in, and the master's choice of potters.
import tasks
import server/scenarios { anonymous, as_user, kill, start }
import /src/samples { wide_shelf }
import /src/mending { mender_name }
import ./helpers {
  Kiln, join, log_in, record, refusal, rights, send_join, send_login, set_shelf, with_server,
  with_stack, with_tub,
}
import ./older_version { with_older_masters }

with scenarios

// ## Names and sessions

test "joining and logging in take a form, as well as JSON" {
  with_server(() => {
    for path in ["/join", "/login"] {
      ann = as_user("ann")
        .with_login(anonymous().post(path, "name=ann&password=ann+password", :form))
      expect rights(ann) == :visitor
    }

    expect send_login("ann", "ann password").status() == 200
  })
}

test "logging out ends just that session, even after a crash" {
  with_tub((_, first, _) => {
    second = log_in("ann")
    expect first.post("/logout", "").status() == 204
    expect first.get("/plan").status() == 401 and second.get("/plan").status() == 200

    kill()
    start([])
    expect first.get("/plan").status() == 401 and second.get("/plan").status() == 200
  })
}

test "nobody joins as \"an upgrade\", though a name that's only like another is free" {
  with_server(() => {
    for name in ["an upgrade", "An UPGRADE"] { expect refusal(send_join(name)) == "taken" }
    expect log_in("mira").get("/members").int_at("members.size") == 1

    for name in ["an mender_name", "Мира", "m\u{456}ra"] { expect send_join(name).status() == 200 }
  })
}

test "the name that the server signs with is taken, just as a member's is, in any mix of cases" (
  capitals: [Bool; 32],
) {
  with_server(() => {
    var name = ""
    for at, byte in mender_name.bytes {
      name.push_char(Char(if capitals[at] { byte.upper_ascii() } else { byte.lower_ascii() }))
    }

    refused = send_join(name)
    expect refusal(refused) == "taken" and refused.body == send_join("mira").body
    expect send_login(name).status() == 401
  })
}

test "a saved account that's named \"an upgrade\" stays, and can be admitted" {
  with_older_masters(["an upgrade"], () => {
    start(["MASTER_NAME=mira"])
    master = log_in("mira")
    expect master.put("/potters/{master.get("/members").text_at("members.0.id")}", "").status()
      == 204
    expect rights(log_in("an upgrade")) == :potter
  })
}

// ## Admitting and dismissing

test "the plan is only open to those whom the master has admitted" {
  with_server(() => {
    (master, ann) = (log_in("mira"), join("ann"))
    _ = set_shelf(master, 1, wide_shelf)
    expect ann.get("/plan").status() == 403

    members = master.get("/members")
    expect members.text_at("members.1.name") == "ann"
    (master_id, ann_id) = (members.text_at("members.0.id"), members.text_at("members.1.id"))
    expect ann.put("/potters/{ann_id}", "").status() == 403
    expect master.put("/potters/{ann_id}", "").status() == 204
    expect ann.get("/plan").int_at("shelves.0.width_mm") == 2000

    expect master.delete("/potters/{ann_id}").status() == 204
    expect ann.get("/plan").status() == 403

    // The master can't lock themselves out.
    expect master.delete("/potters/{master_id}").status() == 403
    expect master.put("/potters/nobody", "").status() == 404
  })
}

test "a dismissed potter's pieces stay, and her session works once she's admitted again" {
  with_tub((master, ann, tub) => {
    ann_id = send_login("ann").text_at("id")
    expect master.delete("/potters/{ann_id}").status() == 204
    expect record(master, tub) == "planned 2 ann ann"
    expect ann.delete("/pieces/{tub}?version=2").status() == 403

    expect master.put("/potters/{ann_id}", "").status() == 204
    expect ann.delete("/pieces/{tub}?version=2").status() == 200
  })
}

test "a potter who's dismissed during an edit either makes it or is refused" {
  with_stack(Kiln { master, ann, top, .. } => {
    ann_id = master.get("/members").text_at("members.1.id")
    replies = simulate(only: [], () => tasks.map_index(2, i => {
      if i == 0 {
        master.delete("/potters/{ann_id}")
      } else {
        ann.delete("/pieces/{top}?version=2")
      }
    }))

    is_gone = master.get("/pieces/{top}").status() == 404
    expect replies[0].status() == 204 and replies[1].status() == if is_gone { 200 } else { 403 }
    expect ann.get("/plan").status() == 403
  })
}
