// Setting up and changing shelves.
import server/scenarios { anonymous }
import /src/samples { wide_shelf }
import /src/shelf { Shelf }
import ./helpers { admit, log_in, set_shelf, with_server }

with scenarios

test "only the kiln master sets up a shelf" {
  with_server(() => {
    master = log_in("mira")
    expect set_shelf(master, 1, wide_shelf).status() == 200
    expect set_shelf(master, 0, wide_shelf).status() == 404
    no_width = `{"width_mm":0,"depth_mm":1000,"headroom_mm":1000,"limit_g":200000}`
    expect master.put("/shelves/1", no_width).status() == 400
    expect set_shelf(admit(master, "ann"), 1, wide_shelf).status() == 403
    expect set_shelf(anonymous(), 1, wide_shelf).status() == 401
  })
}

test "a shelf's gap has to be less than its headroom" {
  with_server(() => {
    master = log_in("mira")
    refused = set_shelf(master, 1, Shelf { ..wide_shelf, headroom_mm: 400, gap_mm: each(500, 400) })
    expect refused.status() == 400
    expect refused.text_at("message") == "gap_mm: has to be less than the headroom"
    expect master.get("/plan").int_at("shelves.size") == 0
    expect set_shelf(master, 1, Shelf { ..wide_shelf, headroom_mm: 400, gap_mm: 399 }).status()
      == 200
  })
}
