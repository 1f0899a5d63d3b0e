// Setting up and changing shelves.
import server/scenarios { anonymous }
import /src/planter { Planter }
import /src/samples { a_tub, at, deep_shelf, wide_shelf }
import /src/shelf { Shelf }
import ./helpers { admit, log_in, mark, record, refusal, set_shelf, stand, with_server, with_shelf }

with scenarios

test "only the kiln master sets up a shelf" {
  with_server(() => {
    master = log_in("mira")
    expect set_shelf(master, 1, wide_shelf).status() == 200
    expect set_shelf(master, 0, wide_shelf).status() == 404
    no_width = `{"width_mm":0,"depth_mm":1000,"headroom_mm":1000,"limit_g":200000}`
    expect master.put("/shelves/1", no_width).status() == 400
    expect set_shelf(admit(master, "ann"), 1, wide_shelf).status() == 403
    expect set_shelf(anonymous(), 1, wide_shelf).status() == 401
  })
}

test "a shelf's gap is 0 if it's left out" {
  with_shelf(deep_shelf, (master, _) => {
    no_gap = `{"width_mm":2000,"depth_mm":1000,"headroom_mm":1000,"limit_g":200000}`
    expect master.put("/shelves/1", no_gap).status() == 200
    expect master.get("/plan").int_at("shelves.0.gap_mm") == 0
  })
}

test "a shelf's gap has to be less than its headroom" {
  with_server(() => {
    master = log_in("mira")
    refused = set_shelf(master, 1, Shelf { ..wide_shelf, headroom_mm: 400, gap_mm: each(500, 400) })
    expect refused.status() == 400
    expect refused.text_at("message") == "gap_mm: has to be less than the headroom"
    expect master.get("/plan").int_at("shelves.size") == 0
    expect set_shelf(master, 1, Shelf { ..wide_shelf, headroom_mm: 400, gap_mm: 399 }).status()
      == 200
  })
}

test "a shelf may shrink until its loaded piece just fits, and no further" {
  with_shelf(deep_shelf, (master, ann) => {
    tub = stand(ann, Planter { ..a_tub, weight_g: 700 }, at(1, 500, 500))
    expect mark(master, tub).status() == 200

    tight = Shelf { width_mm: 950, depth_mm: 950, headroom_mm: 515, limit_g: 700, gap_mm: 15 }
    expect set_shelf(master, 1, tight).status() == 200
    expect refusal(set_shelf(master, 1, Shelf { ..tight, width_mm: 949 })) == "overhangs"
    expect refusal(set_shelf(master, 1, Shelf { ..tight, depth_mm: 949 })) == "overhangs"
    expect refusal(set_shelf(master, 1, Shelf { ..tight, headroom_mm: 514 })) == "too_tall"
    expect refusal(set_shelf(master, 1, Shelf { ..tight, limit_g: 699 })) == "shelf_overloaded"
    expect record(ann, tub) == "loaded 3 ann mira"
  })
}
