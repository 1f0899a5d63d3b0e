// These tests run the real server on a simulated network, disk and clock.
import server/scenarios { TestClient, anonymous, as_user }

with scenarios

fn with_server(scene: fn()) {
  scenarios.run(main, settings: ["MASTER_NAME=mira", "MASTER_PASSWORD=mira password"], scene)
}

fn enter(path: Str, name: Str) -> TestClient {
  as_user(name).with_login(anonymous().post(path, "name={name}&password={name}+password", :form))
}

fn log_in_master() -> TestClient { enter("/login", "mira") }

fn admit(master: TestClient, name: Str) -> TestClient {
  joined = anonymous().post("/join", "name={name}&password={name}+password", :form)
  expect master.put("/potters/{joined.text_at("id")}", "").status() == 204
  as_user(name).with_login(joined)
}

const shelf = `{"width_mm":2000,"depth_mm":1000,"headroom_mm":1000,"limit_g":200000}`

test "only the kiln master sets up a shelf" {
  with_server(() => {
    master = log_in_master()
    expect master.put("/shelves/1", shelf).status() == 200
    expect master.put("/shelves/0", shelf).status() == 404
    expect master.put("/shelves/1", shelf.replace("2000,", "0,")).status() == 400
    expect admit(master, "ann").put("/shelves/1", shelf).status() == 403
    expect anonymous().put("/shelves/1", shelf).status() == 401
  })
}

test "the plan is only open to those whom the master has admitted" {
  with_server(() => {
    (master, ann) = (log_in_master(), enter("/join", "ann"))
    _ = master.put("/shelves/1", shelf)
    expect ann.get("/plan").status() == 403

    members = master.get("/members")
    expect members.text_at("members.1.name") == "ann"
    (master_id, ann_id) = (members.text_at("members.0.id"), members.text_at("members.1.id"))
    expect ann.put("/potters/{ann_id}", "").status() == 403
    expect master.put("/potters/{ann_id}", "").status() == 204
    expect ann.get("/plan").int_at("shelves.0.width_mm") == 2000

    expect master.delete("/potters/{ann_id}").status() == 204
    expect ann.get("/plan").status() == 403

    // The master can't lock themselves out.
    expect master.delete("/potters/{master_id}").status() == 403
    expect master.put("/potters/nobody", "").status() == 404
  })
}
