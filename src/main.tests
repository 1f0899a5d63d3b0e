// These tests run the real server on a simulated network, disk and clock.
import json
import tasks
import server/access_test { Customer }
import server/request_search
import server/scenarios { anonymous, kill, start }
import server/two_worlds
import ./planter { Planter }
import ./samples { a_pot, at, inside, large, medium, on, small, wide_shelf }
import ./shelf { Shelf }
import ./scenes/helpers {
  Kiln, add, admit, correct, join, log_in, mark, move, place, refusal, send_swap, set_shelf, stand,
  with_server, with_stack, with_tub,
}

with scenarios

test "only the kiln master sets up a shelf" {
  with_server(() => {
    master = log_in("mira")
    expect set_shelf(master, 1, wide_shelf).status() == 200
    expect set_shelf(master, 0, wide_shelf).status() == 404
    no_width = `{"width_mm":0,"depth_mm":1000,"headroom_mm":1000,"limit_g":200000}`
    expect master.put("/shelves/1", no_width).status() == 400
    expect set_shelf(admit(master, "ann"), 1, wide_shelf).status() == 403
    expect set_shelf(anonymous(), 1, wide_shelf).status() == 401
  })
}

test "a shelf's gap has to be less than its headroom" {
  with_server(() => {
    master = log_in("mira")
    refused = set_shelf(master, 1, Shelf { ..wide_shelf, headroom_mm: 400, gap_mm: each(500, 400) })
    expect refused.status() == 400
    expect refused.text_at("message") == "gap_mm: has to be less than the headroom"
    expect master.get("/plan").int_at("shelves.size") == 0
    expect set_shelf(master, 1, Shelf { ..wide_shelf, headroom_mm: 400, gap_mm: 399 }).status()
      == 200
  })
}

test "a piece is added, corrected and removed, and outlasts a crash" {
  with_server(() => {
    master = log_in("mira")
    (ann, bo) = (admit(master, "ann"), admit(master, "bo"))
    id = add(ann, large)
    expect correct(bo, id, 1, "weight_g", 8_100).status() == 200

    kill()
    start([])
    piece = ann.get("/pieces/{id}")
    expect piece.int_at("planter.weight_g") == 8100 and piece.int_at("planter.rim_mm") == 400
    expect piece.text_at("added_by") == "ann" and piece.text_at("changed_by") == "bo"
    expect ann.get("/plan").text_at("unplaced.0.id") == id

    expect ann.delete("/pieces/{id}?version=2").status() == 200
    expect ann.get("/pieces/{id}").status() == 404
    expect ann.delete("/pieces/{id}?version=2").status() == 404
  })
}

test "an edit has to name the piece's current version" {
  with_server(() => {
    ann = admit(log_in("mira"), "ann")
    id = add(ann, large)
    expect ann.patch("/pieces/{id}", `{"label":"Urn"}`).status() == 400
    expect ann.patch("/pieces/{id}?version=1", `{"label":"Urn"}`).int_at("piece.version") == 2

    late = ann.patch("/pieces/{id}?version=1", `{"label":"Tub"}`)
    expect late.status() == 409 and late.text_at("error") == "out_of_date"
    expect ann.delete("/pieces/{id}?version=1").status() == 409
    expect ann.get("/pieces/{id}").text_at("label") == "Urn"
  })
}

test "a correction that only suits the version that its potter saw is out of date" {
  with_server(() => {
    master = log_in("mira")
    (ann, bo) = (admit(master, "ann"), admit(master, "bo"))
    id = add(ann, large)
    expect correct(bo, id, 1, "rim_mm", 320).status() == 200
    expect refusal(correct(ann, id, 1, "base_mm", 350)) == "out_of_date"
  })
}

test "whatever someone else has changed, each edit of the old version is told to look again" {
  // Each suits a large planter by itself, and many pairs of them don't.
  lengths = [
    ("rim_mm", 300),
    ("rim_mm", 500),
    ("base_mm", 21),
    ("base_mm", 400),
    ("height_mm", 11),
    ("wall_mm", 1),
    ("wall_mm", 149),
  ]
  (their_field, their_mm) = lengths[each(0..lengths.size)]
  with_stack(Kiln { master, ann, bottom, .. } => {
    expect correct(master, bottom, 2, their_field, their_mm).status() == 200
    before = ann.get("/plan").body
    replies = lengths.map(((field, mm)) => correct(ann, bottom, 2, field, mm)) + [
      place(ann, bottom, 2, at(2, 500, 500)),
      ann.delete("/pieces/{bottom}/placement?version=2"),
      ann.delete("/pieces/{bottom}?version=2"),
      mark(master, bottom),
      master.delete("/pieces/{bottom}/loaded?version=2"),
    ]

    for reply in replies { expect refusal(reply) == "out_of_date" }
    expect ann.get("/plan").body == before
  })
}

test "a planter that couldn't exist is refused" {
  with_server(() => {
    ann = admit(log_in("mira"), "ann")
    id = add(ann, large)
    wrong = [
      ("base_mm", 401),
      ("wall_mm", 150),
      ("height_mm", 10),
      ("weight_g", 0),
      ("limit_g", -1),
    ]
    for (field, value) in wrong { expect correct(ann, id, 1, field, value).status() == 400 }

    wider_at_its_base = `{"label":"Pot","planter":{"rim_mm":299,"base_mm":300,"height_mm":300,`
      + `"wall_mm":10,"weight_g":8000,"limit_g":20000}}`
    expect ann.post("/pieces", wider_at_its_base).status() == 400
  })
}

test "the plan shows heights and carried weights, and a stack moves as one" {
  with_stack(Kiln { ann, bottom, top, .. } => {
    moved = ann.put(
      "/pieces/{bottom}/placement?version=2",
      `{"on":"shelf","shelf":2,"x_mm":300,"y_mm":400}`,
    )
    expect moved.int_at("piece.position.carried_g") == 11_500
      and moved.json_at("lost_support") == "[]"

    plan = ann.get("/plan")
    expect plan.int_at("shelves.0.carried_g") == 0 and plan.int_at("shelves.1.carried_g") == 19_500
    expect plan.text_at("placed.3.id") == top and plan.int_at("unplaced.size") == 0
    expect plan.json_at("placed.2.position")
      == `{"shelf":2,"x_mm":300,"y_mm":400,"bottom_mm":300,"top_mm":600,"upside_down":true,"carried_g":3000}`
    expect plan.json_at("placed.3") == ann.get("/pieces/{top}").body
  })
}

type Loss = removed | unplaced | remeasured | shelf_removed

test "however a support goes, what was on it ends up in the unplaced list" {
  loss = each(Loss.all)
  with_stack(Kiln { master, ann, bottom, inner, cover, top } => {
    reply = match loss {
      :removed => ann.delete("/pieces/{bottom}?version=2")
      :unplaced => ann.delete("/pieces/{bottom}/placement?version=2")
      :remeasured =>
        ann.patch("/pieces/{bottom}?version=2", `{"planter":{"rim_mm":120,"base_mm":90}}`)
      :shelf_removed => master.delete("/shelves/1")
    }

    unplaced = ann.get("/plan").json_at("unplaced")
    for id in [inner, cover, top] {
      expect reply.json_at("lost_support").contains(id) and unplaced.contains("\"id\":\"{id}\"")
    }

    fallen = ann.get("/pieces/{top}")
    expect fallen.text_at("status") == "lost_support"
      and fallen.text_at("last_placement.piece") == cover
    expect place(ann, top, 3, at(2, 500, 500)).json_at("lost_support") == "[]"
  })
}

test "an edit that can't be made says why, and changes nothing" {
  with_stack(Kiln { master, ann, bottom, inner, cover, top } => {
    (pot, spare) = (add(ann, medium), add(ann, large))
    before = ann.get("/plan").body
    expect refusal(place(ann, pot, 1, at(3, 500, 500))) == "no_such_shelf"
    expect refusal(place(ann, pot, 1, on("gone", :nested))) == "no_such_support"
    expect refusal(place(ann, pot, 1, on(spare, :nested))) == "support_unplaced"
    expect refusal(place(ann, pot, 1, on(inner, :nested))) == "does_not_fit"
    expect refusal(place(ann, bottom, 2, on(top, :nested))) == "rests_on_itself"
    expect refusal(place(ann, cover, 2, on(cover, :base_to_base))) == "rests_on_itself"
    expect refusal(place(ann, pot, 1, at(1, 100, 500))) == "overhangs"
    expect refusal(place(ann, pot, 1, at(1, 839, 500))) == "collision"
    expect refusal(place(ann, spare, 1, on(bottom, :rim_to_rim))) == "collision"
    expect refusal(correct(ann, cover, 2, "height_mm", 501)) == "too_tall"
    expect refusal(set_shelf(master, 1, Shelf { ..wide_shelf, limit_g: 19_499 }))
      == "shelf_overloaded"
    expect master.delete("/shelves/3").status() == 404

    heavy = correct(ann, top, 2, "weight_g", 21_501)
    expect refusal(heavy) == "overloaded" and heavy.text_at("pieces.0") == bottom
    expect heavy.text_at("message") == "This piece would carry 30001 g, and its limit is 30000 g."
    expect ann.get("/plan").body == before
  })
}

// ## Side by side

test "a tub carries all its pots, and only the one that no longer fits loses its support" {
  with_tub((_, ann, tub) => {
    expect correct(ann, tub, 2, "limit_g", 1_400).status() == 200
    (middle, edge) = (stand(ann, a_pot, inside(tub, 0, 0)), stand(ann, a_pot, inside(tub, 284, 0)))
    expect move(ann, add(ann, a_pot), inside(tub, -284, 0)) == "overloaded"

    expect correct(ann, tub, 3, "base_mm", 690).json_at("lost_support") == "[\"{edge}\"]"
    fallen = ann.get("/pieces/{edge}")
    expect fallen.text_at("status") == "lost_support"
    expect fallen.json_at("last_placement") == json.encode(inside(tub, 284, 0))
    expect ann.get("/pieces/{middle}").json_at("placement") == json.encode(on(tub, :nested))
  })
}

// ## Several callers, faults and outsiders

// `simulate(only: [])` has no faults, and just tries other orders of the server's tasks.
test "placements from two workshops merge, unless together they're too heavy" {
  (weight_g, accepted) = each((9_250, 2), (9_251, 1))
  with_stack(Kiln { master, ann, bottom, inner, top, .. } => {
    expect correct(ann, top, 2, "limit_g", 20_000).status() == 200
    expect correct(ann, inner, 2, "limit_g", 20_000).status() == 200
    (potters, supports) = ([ann, admit(master, "bo")], [inner, top])
    ids = potters.map(potter => add(potter, Planter { ..small, rim_mm: 60, base_mm: 40, weight_g }))

    replies = simulate(only: [], () => {
      tasks.map_index(2, i => place(potters[i], ids[i], 1, on(supports[i], :nested)))
    })

    expect replies.count(reply => reply.status() == 200) == accepted
    expect replies.all(reply => reply.status() == 200 or refusal(reply) == "overloaded")
    expect ann.get("/pieces/{bottom}").int_at("position.carried_g") == 11_500 + accepted * weight_g
  })
}

test "when a piece is moved and marked at once, one of the two is told to look again" {
  with_stack(Kiln { master, ann, bottom, .. } => {
    replies = simulate(only: [], () => tasks.map_index(2, i => {
      if i == 0 { mark(master, bottom) } else { place(ann, bottom, 2, at(2, 500, 500)) }
    }))

    is_marked = replies[0].status() == 200
    expect refusal(replies[if is_marked { 1 } else { 0 }]) == "out_of_date"
    piece = ann.get("/pieces/{bottom}")
    expect piece.text_at("status") == if is_marked { "loaded" } else { "planned" }
    expect piece.int_at("position.shelf") == if is_marked { 1 } else { 2 }
  })
}

test "a piece that's placed as its support is removed ends up unplaced" {
  with_stack(Kiln { master, ann, top, .. } => {
    (bo, id) = (admit(master, "bo"), add(ann, small))
    replies = simulate(only: [], () => tasks.map_index(2, i => {
      if i == 0 {
        place(ann, id, 1, on(top, :nested))
      } else {
        bo.delete("/pieces/{top}?version=2")
      }
    }))

    was_placed = replies[0].status() == 200
    expect was_placed or refusal(replies[0]) == "no_such_support"
    expect replies[1].json_at("lost_support").contains(id) == was_placed
    expect ann.get("/plan").text_at("unplaced.0.id") == id
  })
}

// This runs many times, with a crash, a power loss or a disk fault at each write in turn.
test "whatever fails, a support and its stack leave together, and a retry does it once" {
  with_stack(Kiln { ann, bottom, top, .. } => {
    keyed = ann.with_header("idempotency-key", "broken-pot")
    reply = simulate(() => keyed.delete("/pieces/{bottom}?version=2"))

    plan = ann.get("/plan")
    counts = (plan.int_at("placed.size"), plan.int_at("unplaced.size"))
    expect counts == (0, 3) or (counts == (4, 0) and reply.end is not :status(200))

    expect keyed.delete("/pieces/{bottom}?version=2").int_at("lost_support.size") == 3
    expect ann.get("/pieces/{top}").int_at("version") == 3
  })
}

test "someone who hasn't been admitted can't tell what's in the plan" {
  two_worlds.run(with_server, worlds => {
    master = log_in("mira")
    (ann, visitor) = (admit(master, "ann"), join("vic"))
    _ = worlds.secretly(owner: ann, outsiders: [visitor, anonymous()], () => {
      expect set_shelf(master, 1, wide_shelf).status() == 200
      place(ann, add(ann, large), 1, at(1, 500, 500))
    })
  })
}

// Sends each route a request that works, for the next two tests to vary. Everyone shares the plan,
// so a "customer" is just a workshop, with a shelf of its own.
fn set_up_workshop(name: Str) -> Customer {
  (master, potter, visitor) = (log_in("mira"), admit(log_in("mira"), name), join("{name}-visitor"))
  number = 1 + master.get("/plan").int_at("shelves.size")
  for each_number in [number, 1_000] { _ = set_shelf(master, each_number, wide_shelf) }
  _ = master.delete("/shelves/1000")

  bottom = stand(potter, large, at(number, 500, 500))
  inner = stand(potter, medium, on(bottom, :nested))
  cover = stand(potter, large, on(bottom, :rim_to_rim))
  top = stand(potter, small, on(cover, :base_to_base))
  (cracked, spare) = (stand(potter, small, inside(inner, 10, -10)), add(potter, small))
  _ = send_swap(potter, cracked, 2, spare, 1)
  _ = place(potter, spare, 2, at(number, 1_500, 500))
  _ = potter.patch(
    "/pieces/{inner}?version=2",
    json.object().put("label", name).put("planter", medium).finish(),
  )
  _ = potter.delete("/pieces/{cover}/placement?version=2")
  _ = potter.delete("/pieces/{top}?version=3")

  // for the search to place
  for planter in [large, medium, small] { _ = add(potter, planter) }
  _ = mark(master, bottom)
  _ = mark(master, inner, 3)
  _ = master.delete("/pieces/{inner}/loaded?version=4")
  Customer {
    people: [master, potter],
    refused: [
      (visitor, "/* except /join /login /logout /healthz"),
      (
        potter,
        "/* except /join /login /logout /healthz /plan /pieces /pieces/:id /pieces/:id/placement"
          + " /pieces/:id/swap",
      ),
    ],
  }
}

test "each route refuses those who lack its role" {
  set_time_limit(5m)
  access_test.run(with_server, set_up_workshop, [:shared("/*")])
}

test "no sequence of requests breaks a rule, panics or gets a 500" (seed: request_search.Seed) {
  set_time_limit(5m)
  request_search.run(with_server, seed, set_up_workshop)
}
