// These tests run the real server on a simulated network, disk and clock.
import server/scenarios { TestClient, anonymous, as_user }

with scenarios

fn with_server(scene: fn()) {
  scenarios.run(main, settings: ["MASTER_NAME=mira", "MASTER_PASSWORD=mira password"], scene)
}

fn enter(path: Str, name: Str) -> TestClient {
  as_user(name).with_login(anonymous().post(path, "name={name}&password={name}+password", :form))
}

fn log_in_master() -> TestClient { enter("/login", "mira") }

const shelf = `{"width_mm":2000,"depth_mm":1000,"headroom_mm":1000,"limit_g":200000}`

test "only the kiln master sets up a shelf" {
  with_server(() => {
    master = log_in_master()
    expect master.put("/shelves/1", shelf).status() == 200
    expect master.put("/shelves/0", shelf).status() == 404
    expect master.put("/shelves/1", shelf.replace("2000,", "0,")).status() == 400
    expect enter("/join", "ann").put("/shelves/1", shelf).status() == 403
    expect anonymous().put("/shelves/1", shelf).status() == 401
  })
}
