// What the scenes in this folder share. A scene runs the real server on a simulated network, disk
// and clock. In one, `simulate(only: [])` has no faults, and just tries other orders of its tasks.
import json
import server/scenarios { Reply, TestClient, anonymous, as_user }
import /src/main
import /src/piece { Details }
import /src/placement { Placement }
import /src/planter { Planter }
import /src/samples { a_foot, a_tray, a_tub, at, deep_shelf, large, medium, on, small, wide_shelf }
import /src/shelf { Shelf }

// ## The server and its accounts

pub const usual_password = "the usual password"

pub const usual_settings = ["MASTER_NAME=mira", "MASTER_PASSWORD={usual_password}", "DATA=data"]

pub fn with_server(scene: fn()) { scenarios.run(main.main, settings: usual_settings, scene) }

fn credentials(name: Str, password: Str) -> Text {
  json.object().put("name", name).put("password", password).finish()
}

pub fn send_join(name: Str, password: Str = usual_password) -> Reply {
  anonymous().post("/join", credentials(name, password))
}

pub fn send_login(name: Str, password: Str = usual_password) -> Reply {
  anonymous().post("/login", credentials(name, password))
}

pub fn join(name: Str) -> TestClient { as_user(name).with_login(send_join(name)) }

pub fn log_in(name: Str, password: Str = usual_password) -> TestClient {
  as_user(name).with_login(send_login(name, password))
}

// Returns a new potter.
pub fn admit(master: TestClient, name: Str) -> TestClient {
  joined = send_join(name)
  expect master.put("/potters/{joined.text_at("id")}", "").status() == 204
  as_user(name).with_login(joined)
}

// What the client is let do.
pub type Rights = visitor | potter | master

pub fn rights(client: TestClient) -> Rights {
  match (client.get("/plan").status(), client.get("/loading-order").status()) {
    (403, 403) => :visitor
    (200, 403) => :potter
    (200, 200) => :master
    else => panic("no role gets those replies")
  }
}

// ## Edits

pub fn set_shelf(master: TestClient, number: Int, shelf: Shelf) -> Reply {
  master.put("/shelves/{number}", json.encode(shelf))
}

// Returns the new piece's id.
pub fn add(potter: TestClient, planter: Planter, label: Str = "Pot") -> Text {
  reply = potter.post("/pieces", json.encode(Details { label, planter }))
  expect reply.status() == 201
  reply.text_at("piece.id")
}

pub fn place(potter: TestClient, id: Str, version: Int, placement: Placement) -> Reply {
  potter.put("/pieces/{id}/placement?version={version}", json.encode(placement))
}

// Adds a piece and places it, which leaves it at version 2. Returns its id.
pub fn stand(
  potter: TestClient,
  planter: Planter,
  placement: Placement,
  label: Str = "Pot",
) -> Text {
  id = add(potter, planter, label)
  expect place(potter, id, 1, placement).status() == 200
  id
}

// Places a piece at whatever version it has. Returns "ok", or the reason for a refusal.
pub fn move(potter: TestClient, id: Str, placement: Placement) -> Text {
  before = potter.get("/plan").body
  reply = place(potter, id, version_of(potter, id), placement)
  if reply.status() == 200 { return "ok" }
  expect potter.get("/plan").body == before
  refusal(reply)
}

// Sets one field of the piece's planter, and keeps the others.
pub fn correct(potter: TestClient, id: Str, version: Int, field: Str, value: Int) -> Reply {
  patch = json.object().object("planter", json.object().put(field, value)).finish()
  potter.patch("/pieces/{id}?version={version}", patch)
}

pub fn mark(client: TestClient, id: Str, version: Int = 2) -> Reply {
  client.put("/pieces/{id}/loaded?version={version}", "")
}

pub fn send_swap(
  potter: TestClient,
  id: Str,
  version: Int,
  spare: Str,
  spare_version: Int,
) -> Reply {
  body = json.object().put("spare", spare).put("spare_version", spare_version).finish()
  potter.post("/pieces/{id}/swap?version={version}", body)
}

// ## Reads

pub fn version_of(potter: TestClient, id: Str) -> Int {
  potter.get("/pieces/{id}").int_at("version")
}

// Its status, its version, who added it and who changed it last.
pub fn record(potter: TestClient, id: Str) -> Text {
  piece = potter.get("/pieces/{id}")
  "{piece.text_at("status")} {piece.int_at("version")} {piece.text_at("added_by")} {piece.text_at("changed_by")}"
}

// Its x, y, bottom and top.
pub fn position(potter: TestClient, id: Str) -> List<Int> {
  piece = potter.get("/pieces/{id}")
  ["x", "y", "bottom", "top"].map(name => piece.int_at("position.{name}_mm"))
}

pub fn instructions(master: TestClient) -> List<Text> { in_each_step(master, "instruction") }

// The pieces' ids.
pub fn loading_order(master: TestClient) -> List<Text> { in_each_step(master, "piece.id") }

fn in_each_step(master: TestClient, field: Str) -> List<Text> {
  order = master.get("/loading-order")
  List.filled_by(order.int_at("steps.size"), i => order.text_at("steps.{i}.{field}"))
}

// ## Refusals

// Returns the reason for a 409.
pub fn refusal(reply: Reply) -> Text {
  expect reply.status() == 409
  reply.text_at("error")
}

pub fn expect_refused(reply: Reply, reason: Str, pieces: List<Text>) {
  expect refusal(reply) == reason and reply.json_at("pieces") == json.encode(pieces)
}

// ## Kilns to start from

// Sets that up as shelf 1. The scene gets the master and a potter.
pub fn with_shelf(shelf: Shelf, scene: fn(TestClient, TestClient)) {
  with_server(() => {
    master = log_in("mira")
    expect set_shelf(master, 1, shelf).status() == 200
    scene(master, admit(master, "ann"))
  })
}

// The scene also gets the id of a tub that stands there.
pub fn with_tub(scene: fn(TestClient, TestClient, Text)) {
  with_shelf(
    deep_shelf,
    (master, ann) => scene(master, ann, stand(ann, a_tub, at(1, 500, 500), label: "Tub")),
  )
}

pub data Kiln {
  master: TestClient,
  ann: TestClient,
  bottom: Text,
  inner: Text,
  cover: Text,
  top: Text,
}

// Shelf 1 has a closed pair with a small pot in it and a medium one on it. Shelf 2 is empty.
pub fn with_stack(scene: fn(Kiln)) {
  with_shelf(wide_shelf, (master, ann) => {
    expect set_shelf(master, 2, wide_shelf).status() == 200
    bottom = stand(ann, large, at(1, 500, 500))
    cover = stand(ann, large, on(bottom, :rim_to_rim))
    top = stand(ann, medium, on(cover, :base_to_base))
    inner = stand(ann, small, on(bottom, :nested))
    scene(Kiln { master, ann, bottom, inner, cover, top })
  })
}

pub data Pedestal { ann: TestClient, foot: Text, cap: Text, tray: Text }

// A foot has a cap rim to rim on it, and a tray base to base on that.
pub fn with_pedestal(scene: fn(Pedestal)) {
  with_shelf(deep_shelf, (_, ann) => {
    foot = stand(ann, a_foot, at(1, 1_500, 500))
    cap = stand(ann, a_tray, on(foot, :rim_to_rim))
    scene(Pedestal { ann, foot, cap, tray: stand(ann, a_tray, on(cap, :base_to_base)) })
  })
}
