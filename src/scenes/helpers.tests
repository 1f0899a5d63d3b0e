// What the scenes in this folder share. A scene runs the real server on a simulated network, disk
// and clock.
import json
import server/scenarios { Reply, TestClient, anonymous, as_user }
import /src/main
import /src/piece { Details }
import /src/placement { Placement }
import /src/planter { Planter }
import /src/shelf { Shelf }

// ## The server and its accounts

pub const usual_password = "the usual password"

pub const usual_settings = ["MASTER_NAME=mira", "MASTER_PASSWORD={usual_password}", "DATA=data"]

pub fn with_server(scene: fn()) { scenarios.run(main.main, settings: usual_settings, scene) }

fn credentials(name: Str, password: Str) -> Text {
  json.object().put("name", name).put("password", password).finish()
}

pub fn send_join(name: Str, password: Str = usual_password) -> Reply {
  anonymous().post("/join", credentials(name, password))
}

pub fn send_login(name: Str, password: Str = usual_password) -> Reply {
  anonymous().post("/login", credentials(name, password))
}

pub fn join(name: Str) -> TestClient { as_user(name).with_login(send_join(name)) }

pub fn log_in(name: Str, password: Str = usual_password) -> TestClient {
  as_user(name).with_login(send_login(name, password))
}

// Returns a new potter.
pub fn admit(master: TestClient, name: Str) -> TestClient {
  joined = send_join(name)
  expect master.put("/potters/{joined.text_at("id")}", "").status() == 204
  as_user(name).with_login(joined)
}

// ## Edits

pub fn set_shelf(master: TestClient, number: Int, shelf: Shelf) -> Reply {
  master.put("/shelves/{number}", json.encode(shelf))
}

// Returns the new piece's id.
pub fn add(potter: TestClient, planter: Planter, label: Str = "Pot") -> Text {
  reply = potter.post("/pieces", json.encode(Details { label, planter }))
  expect reply.status() == 201
  reply.text_at("piece.id")
}

pub fn place(potter: TestClient, id: Str, version: Int, placement: Placement) -> Reply {
  potter.put("/pieces/{id}/placement?version={version}", json.encode(placement))
}

// Adds a piece and places it, which leaves it at version 2. Returns its id.
pub fn stand(
  potter: TestClient,
  planter: Planter,
  placement: Placement,
  label: Str = "Pot",
) -> Text {
  id = add(potter, planter, label)
  expect place(potter, id, 1, placement).status() == 200
  id
}

// Sets one field of the piece's planter, and keeps the others.
pub fn correct(potter: TestClient, id: Str, version: Int, field: Str, value: Int) -> Reply {
  patch = json.object().object("planter", json.object().put(field, value)).finish()
  potter.patch("/pieces/{id}?version={version}", patch)
}

pub fn mark(client: TestClient, id: Str, version: Int = 2) -> Reply {
  client.put("/pieces/{id}/loaded?version={version}", "")
}

// ## Refusals

// Returns the reason for a 409.
pub fn refusal(reply: Reply) -> Text {
  expect reply.status() == 409
  reply.text_at("error")
}

pub fn expect_refused(reply: Reply, reason: Str, pieces: List<Text>) {
  expect refusal(reply) == reason and reply.json_at("pieces") == json.encode(pieces)
}
