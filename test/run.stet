// Runs the built server with real sockets and files, on a kiln of 600 planters. slow/largest.py
// tries the largest plan that the limits allow.
import exec
import json { Json }
import settings
import web

const password = "a long password"
const stacks = 200

data Login is Json { name: Text, password: Text }

// Starts the server, and waits until it says that it's ready.
fn start() -> exec.Child {
  program = settings.program("PROGRAM") else panic("PROGRAM isn't set")
  options = exec.Start {
    output: :pipe,
    env: [
      exec.Variable { name: "MASTER_NAME", value: "mira" },
      exec.Variable { name: "MASTER_PASSWORD", value: password },
    ],
    overrides: exec.any_environment(),
  }

  :started(server) = exec.start(program, options) else panic("the server didn't start")
  if Exec.stream(server, :output)?.next() is none { panic("the server didn't start") }
  server
}

fn send(api: web.Client, method: Str, path: Url, body: Str = "") -> json.Doc {
  reply = api.request(path, web.Request { method, body: :bytes("application/json", body) })
  json.parse(reply.body)
}

// Returns the new piece's id.
fn add_placed(api: web.Client, width_mm: Int, take placement: json.Writer) -> Text {
  planter = json.object()
    .put("rim_mm", width_mm)
    .put("base_mm", width_mm - 50)
    .put("height_mm", 200)
    .put("wall_mm", 10)
    .put("weight_g", 4_000)
    .put("limit_g", 8_000)
  details = json.object().put("label", "Pot").object("planter", planter).finish()
  id = send(api, "POST", "/pieces", details).at("piece").at("id").text()
  _ = send(api, "PUT", "/pieces/{id}/placement?version=1", placement.finish())
  id
}

fn on(piece: Str, joint: Str) -> json.Writer {
  json.object().put("on", "piece").put("piece", piece).put("joint", joint)
}

fn main() {
  url = settings.url("URL") else panic("URL isn't set")
  var api = web.Client { site: web.site(url) }, server = start()
  token =
    send(api, "POST", "/login", json.encode(Login { name: "mira", password })).at("token").text()
  api.auth = web.bearer_from_secret(token, url)

  shelf = `{"width_mm":4000,"depth_mm":400,"headroom_mm":400,"limit_g":120000}`
  for stack in 0..stacks {
    number = 1 + stack / 10
    _ = send(api, "PUT", "/shelves/{number}", shelf)
    spot = json.object()
      .put("on", "shelf")
      .put("shelf", number)
      .put("x_mm", 200 + stack % 10 * 400)
      .put("y_mm", 200)
    bottom = add_placed(api, 400, spot)
    _ = add_placed(api, 400, on(bottom, "rim_to_rim"))
    _ = add_placed(api, 250, on(bottom, "nested"))
  }

  // The plan is really on the disk.
  order = api.get("/loading-order").body
  _ = exec.stop(server, :kill, 0s)
  server = start()
  if api.get("/loading-order").body != order { panic("the plan changed in a restart") }

  // Every step can be done in its turn.
  var marked = 0
  steps = json.parse(order)
  for step in steps.at("steps").items() {
    id = step.at("piece").at("id").text()
    _ = send(api, "PUT", "/pieces/{id}/loaded?version=2")
    marked += 1
  }

  if marked != 3 * stacks { panic("the loading order leaves pieces out") }
  if exec.stop(server, :term, 10s) is not :exited(0) { panic("the server didn't stop cleanly") }
}
