// These tests run the real server on a simulated network, disk and clock.
import server/scenarios { TestClient, anonymous, as_user, kill, start }

with scenarios

fn with_server(scene: fn()) {
  scenarios.run(main, settings: ["MASTER_NAME=mira", "MASTER_PASSWORD=mira password"], scene)
}

fn enter(path: Str, name: Str) -> TestClient {
  as_user(name).with_login(anonymous().post(path, "name={name}&password={name}+password", :form))
}

fn log_in_master() -> TestClient { enter("/login", "mira") }

fn admit(master: TestClient, name: Str) -> TestClient {
  joined = anonymous().post("/join", "name={name}&password={name}+password", :form)
  expect master.put("/potters/{joined.text_at("id")}", "").status() == 204
  as_user(name).with_login(joined)
}

const shelf = `{"width_mm":2000,"depth_mm":1000,"headroom_mm":1000,"limit_g":200000}`

const large_pot = """
  \{"label":"Large pot","planter":\{"rim_mm":400,"base_mm":300,"height_mm":300,"wall_mm":10,
  "weight_g":8000,"limit_g":20000}}
  """

// Returns the new piece's id.
fn add(potter: TestClient, details: Str = large_pot) -> Text {
  reply = potter.post("/pieces", details)
  expect reply.status() == 201
  reply.text_at("piece.id")
}

test "only the kiln master sets up a shelf" {
  with_server(() => {
    master = log_in_master()
    expect master.put("/shelves/1", shelf).status() == 200
    expect master.put("/shelves/0", shelf).status() == 404
    expect master.put("/shelves/1", shelf.replace("2000,", "0,")).status() == 400
    expect admit(master, "ann").put("/shelves/1", shelf).status() == 403
    expect anonymous().put("/shelves/1", shelf).status() == 401
  })
}

test "the plan is only open to those whom the master has admitted" {
  with_server(() => {
    (master, ann) = (log_in_master(), enter("/join", "ann"))
    _ = master.put("/shelves/1", shelf)
    expect ann.get("/plan").status() == 403

    members = master.get("/members")
    expect members.text_at("members.1.name") == "ann"
    (master_id, ann_id) = (members.text_at("members.0.id"), members.text_at("members.1.id"))
    expect ann.put("/potters/{ann_id}", "").status() == 403
    expect master.put("/potters/{ann_id}", "").status() == 204
    expect ann.get("/plan").int_at("shelves.0.width_mm") == 2000

    expect master.delete("/potters/{ann_id}").status() == 204
    expect ann.get("/plan").status() == 403

    // The master can't lock themselves out.
    expect master.delete("/potters/{master_id}").status() == 403
    expect master.put("/potters/nobody", "").status() == 404
  })
}

test "a piece is added, corrected and removed, and outlasts a crash" {
  with_server(() => {
    master = log_in_master()
    (ann, bo) = (admit(master, "ann"), admit(master, "bo"))
    id = add(ann)
    expect bo.patch("/pieces/{id}?version=1", `{"planter":{"weight_g":8100}}`).status() == 200

    kill()
    start([])
    piece = ann.get("/pieces/{id}")
    expect piece.int_at("planter.weight_g") == 8100 and piece.int_at("planter.rim_mm") == 400
    expect piece.text_at("added_by") == "ann" and piece.text_at("changed_by") == "bo"
    expect ann.get("/plan").text_at("unplaced.0.id") == id

    expect ann.delete("/pieces/{id}?version=2").status() == 200
    expect ann.get("/pieces/{id}").status() == 404
    expect ann.delete("/pieces/{id}?version=2").status() == 404
  })
}

test "an edit has to name the piece's current version" {
  with_server(() => {
    ann = admit(log_in_master(), "ann")
    id = add(ann)
    expect ann.patch("/pieces/{id}", `{"label":"Urn"}`).status() == 400
    expect ann.patch("/pieces/{id}?version=1", `{"label":"Urn"}`).int_at("piece.version") == 2

    late = ann.patch("/pieces/{id}?version=1", `{"label":"Tub"}`)
    expect late.status() == 409 and late.text_at("error") == "out_of_date"
    expect ann.delete("/pieces/{id}?version=1").status() == 409
    expect ann.get("/pieces/{id}").text_at("label") == "Urn"
  })
}

test "a planter that couldn't exist is refused" {
  with_server(() => {
    ann = admit(log_in_master(), "ann")
    id = add(ann)
    for wrong in [
      `"base_mm":401`,
      `"wall_mm":150`,
      `"height_mm":10`,
      `"weight_g":0`,
      `"limit_g":-1`,
    ] {
      expect ann.patch("/pieces/{id}?version=1", "\{\"planter\":\{{wrong}}}").status() == 400
    }

    expect ann.post("/pieces", large_pot.replace("400", "299")).status() == 400
  })
}
