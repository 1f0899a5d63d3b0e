// Swapping a piece for a spare.
import json
import tasks
import server/scenarios { Reply, TestClient, kill, start }
import /src/planter { Planter }
import /src/samples { a_dish, a_foot, a_lid, a_pot, a_tray, a_tub, a_vat, at, inside, on, sized }
import ./helpers {
  Pedestal, add, admit, correct, expect_refused, join, mark, place, position, record, refusal,
  send_swap, stand, version_of, with_pedestal, with_tub,
}

with scenarios

data Yard { master: TestClient, ann: TestClient, tub: Text, vat: Text }

// A tub stands on the shelf, and a vat is in the unplaced list.
fn with_spare(scene: fn(Yard)) {
  with_tub((master, ann, tub) => scene(Yard {
    master,
    ann,
    tub,
    vat: add(ann, a_vat, label: "Vat"),
  }))
}

// Swaps two pieces at whatever versions they have.
fn swap_for(potter: TestClient, id: Str, spare: Str) -> Reply {
  before = potter.get("/plan").body
  reply = send_swap(potter, id, version_of(potter, id), spare, version_of(potter, spare))
  expect reply.status() == 200 or potter.get("/plan").body == before
  reply
}

// ## What a spare takes over

test "a spare takes over a tub's spot, its pots and its lid" {
  with_spare(Yard { master, ann, tub, vat } => {
    pot = stand(ann, a_pot, inside(tub, 150, 0))
    _ = stand(ann, a_pot, inside(tub, -150, -150))
    lid = stand(ann, a_lid, on(tub, :rim_to_rim))
    reply = send_swap(admit(master, "bob"), tub, 2, vat, 1)
    expect reply.status() == 200 and reply.json_at("lost_support") == "[]"
    expect reply.json_at("piece") == ann.get("/pieces/{vat}").body
    expect record(ann, vat) == "planned 2 ann bob" and position(ann, vat) == [500, 500, 0, 520]
    expect reply.int_at("piece.position.carried_g") == 2_100

    expect position(ann, pot) == [650, 500, 25, 165] and position(ann, lid) == [500, 500, 520, 720]
    expect ann.get("/pieces/{pot}").json_at("placement") == json.encode(inside(vat, 150, 0))
    expect ann.get("/plan").int_at("shelves.0.carried_g") == 34_100
    expect master.get("/loading-order").text_at("steps.2.instruction")
      == "Nest “Pot” in “Vat” (step 1), off centre by 150 mm to the right."

    out = ann.get("/pieces/{tub}")
    expect record(ann, tub) == "unplaced 3 ann bob" and not out.contains("placement")
    expect out.text_at("label") == "Tub" and out.json_at("planter") == json.encode(a_tub)
    expect ann.delete("/pieces/{tub}?version=3").json_at("lost_support") == "[]"
  })
}

test "a spare takes over a nested piece's offsets" {
  with_spare(Yard { ann, tub, .. } => {
    dish = stand(ann, a_dish, inside(tub, 100, 0))
    pot = stand(ann, a_pot, inside(dish, 50, -20))
    bowl = add(ann, sized(400, 380, 80, 15, weight_g: 1_200))
    expect swap_for(ann, dish, bowl).json_at("piece.placement") == json.encode(inside(tub, 100, 0))
    expect position(ann, pot) == [650, 480, 35, 175]
    expect ann.get("/pieces/{tub}").int_at("position.carried_g") == 1_900
    expect version_of(ann, tub) == 2
  })
}

test "a spare takes over from a cover, upside down" {
  with_spare(Yard { master, ann, .. } => {
    foot = stand(ann, a_foot, at(1, 1_500, 500))
    cap = stand(ann, a_tray, on(foot, :rim_to_rim))
    tray = stand(ann, a_tray, on(cap, :base_to_base), label: "Tray")
    hood = add(ann, sized(400, 400, 150, 10), label: "Hood")
    expect swap_for(ann, cap, hood).json_at("piece.position.upside_down") == "true"
    expect position(ann, hood)[2..] == [300, 450] and position(ann, tray)[2..] == [450, 550]
    order = master.get("/loading-order")
    expect order.int_at("steps.size") == 4
    expect order.text_at("steps.3.instruction") == "Stand “Tray” base to base on “Hood” (step 3)."
  })
}

test "a piece that lost its support can be a spare, and a swap can be undone by another" {
  with_spare(Yard { ann, tub, .. } => {
    dish = stand(ann, a_dish, at(1, 1_500, 500))
    pot = stand(ann, a_pot, on(dish, :nested))
    jar = stand(ann, a_pot, inside(tub, 150, 0), label: "Jar")
    expect ann.delete("/pieces/{dish}?version=2").json_at("lost_support") == json.encode([pot])
    for (going, spare) in [(jar, pot), (pot, jar)] {
      reply = swap_for(ann, going, spare)
      expect reply.json_at("piece.placement") == json.encode(inside(tub, 150, 0))
      expect reply.text_at("piece.status") == "planned"
      expect not ann.get("/plan").contains("last_placement")
    }

    expect record(ann, jar) == "planned 4 ann ann" and record(ann, pot) == "unplaced 5 ann ann"
  })
}

test "a swap gives a new version to just the pieces whose placement changes" {
  with_spare(Yard { master, ann, tub, vat } => {
    dish = stand(ann, a_dish, on(tub, :nested))
    pot = stand(ann, a_pot, on(dish, :nested))
    fallen = stand(ann, a_pot, inside(tub, 284, 0))
    expect correct(ann, tub, 2, "base_mm", 690).json_at("lost_support") == json.encode([fallen])
    was = ann.get("/pieces/{fallen}").body
    expect swap_for(master, tub, vat).json_at("lost_support") == "[]"
    expect record(ann, dish) == "planned 3 ann mira" and record(ann, pot) == "planned 2 ann ann"
    expect ann.get("/pieces/{fallen}").body == was
  })
}

// ## Refusals

test "a swap that can't be made gets the first reason that applies, and changes nothing" {
  with_spare(Yard { ann, tub, vat, .. } => {
    pot = stand(ann, a_pot, on(tub, :nested))
    before = ann.get("/plan").body
    expect_refused(send_swap(ann, tub, 1, vat, 1), "out_of_date", [tub])
    expect_refused(send_swap(ann, tub, 2, vat, 2), "out_of_date", [vat])
    expect_refused(send_swap(ann, vat, 1, tub, 2), "not_placed", [vat])
    expect_refused(send_swap(ann, tub, 2, pot, 2), "spare_placed", [pot])
    expect_refused(send_swap(ann, tub, 2, tub, 2), "spare_placed", [tub])
    expect_refused(send_swap(ann, tub, 2, "gone", 1), "no_such_spare", [])
    expect send_swap(join("vic"), tub, 2, vat, 1).status() == 403

    // Each of these has the next reason too.
    no_version = json.object().put("spare", vat).finish()
    for id in [tub, "gone"] {
      expect ann.post("/pieces/{id}/swap?version=2", no_version).status() == 400
    }

    expect send_swap(ann, "gone", 1, "gone", 1).status() == 404
    expect_refused(send_swap(ann, vat, 2, "gone", 1), "out_of_date", [vat])
    expect_refused(send_swap(ann, vat, 1, "gone", 1), "not_placed", [vat])
    expect_refused(send_swap(ann, tub, 2, pot, 1), "out_of_date", [pot])
    expect ann.get("/plan").body == before
  })
}

test "a loaded piece isn't swapped until its mark is taken back, but a planned one in it is" {
  with_spare(Yard { master, ann, tub, vat } => {
    pot = stand(ann, a_pot, on(tub, :nested))
    expect mark(master, tub).status() == 200
    for client in [ann, master] {
      expect_refused(swap_for(client, tub, vat), "is_loaded", [tub])
    }

    expect_refused(swap_for(ann, tub, pot), "spare_placed", [pot])
    expect_refused(swap_for(ann, pot, tub), "spare_placed", [tub])
    expect swap_for(ann, pot, add(ann, a_pot)).status() == 200

    expect master.delete("/pieces/{tub}/loaded?version=3").status() == 200
    expect swap_for(ann, tub, vat).status() == 200
  })
}

test "a spare has to fit its support" {
  with_pedestal(Pedestal { ann, foot, cap, tray } => {
    pot = stand(ann, a_pot, inside(tray, 100, 0))
    for (going, support, fitting, too_large) in [
      (pot, tray, sized(180, 180, 50, 5), sized(181, 181, 50, 5)),
      (tray, cap, sized(410, 410, 100, 10), sized(411, 411, 100, 10)),
      (cap, foot, sized(410, 400, 100, 10), sized(411, 400, 100, 10)),
    ] {
      spare = add(ann, too_large)
      expect_refused(swap_for(ann, going, spare), "does_not_fit", [spare, support])
      expect swap_for(ann, going, add(ann, fitting)).json_at("lost_support") == "[]"
    }
  })
}

test "all that stood in or on a piece has to fit its spare, and the reply names the first that doesn't" {
  with_spare(Yard { ann, tub, .. } => {
    lid = stand(ann, a_lid, on(tub, :rim_to_rim))
    (front, back) =
      (stand(ann, a_pot, inside(tub, 0, 284)), stand(ann, a_pot, inside(tub, 0, -284)))
    _ = stand(ann, a_pot, on(back, :rim_to_rim))
    narrow = add(ann, sized(879, 690, 500, 20))
    for misfit in [back, front, lid] {
      expect_refused(swap_for(ann, tub, narrow), "does_not_fit", [misfit, narrow])
      expect ann.delete("/pieces/{misfit}/placement?version=2").status() == 200
    }

    expect swap_for(ann, tub, narrow).status() == 200
  })
}

test "a swap is refused if it would break any other rule" {
  with_spare(Yard { ann, tub, .. } => {
    _ = stand(ann, a_dish, at(1, 1_165, 500))
    _ = stand(ann, sized(150, 100, 580, 8), inside(tub, 250, 0))
    _ = stand(ann, a_lid, on(tub, :rim_to_rim))
    for (planter, reason) in [
      (Planter { ..a_tub, rim_mm: 901 }, "collision"),
      (Planter { ..a_tub, height_mm: 986 }, "too_tall"),
      (Planter { ..a_tub, limit_g: 1_399 }, "overloaded"),
      (Planter { ..a_tub, weight_g: 497_901 }, "shelf_overloaded"),
      (Planter { ..a_tub, height_mm: 499 }, "too_close"),
    ] {
      expect refusal(swap_for(ann, tub, add(ann, planter))) == reason
    }
  })
}

test "a swap that would tip a stack is refused, and for a misfit if there's one too" {
  with_pedestal(Pedestal { ann, foot, tray, .. } => {
    pot = stand(ann, a_pot, inside(tray, 100, 0))
    slim = add(ann, Planter { ..a_foot, base_mm: 199 })
    expect_refused(swap_for(ann, foot, slim), "would_tip", [pot, slim])

    cup = stand(ann, sized(186, 186, 50, 5), on(foot, :nested))
    expect_refused(swap_for(ann, foot, slim), "does_not_fit", [cup, slim])
  })
}

// ## Retries, several callers and faults

test "a swap that's sent again with its key is made once, and outlasts a crash" {
  with_spare(Yard { ann, tub, vat, .. } => {
    pot = stand(ann, a_pot, on(tub, :nested))
    keyed = ann.with_header("idempotency-key", "cracked-tub")
    (first, again) = (send_swap(keyed, tub, 2, vat, 1), send_swap(keyed, tub, 2, vat, 1))
    expect first.status() == 200 and again.status() == 200 and again.body == first.body
    expect version_of(ann, vat) == 2
    expect_refused(send_swap(ann, tub, 2, vat, 1), "out_of_date", [tub])

    kill()
    start([])
    expect ann.get("/pieces/{pot}").json_at("placement") == json.encode(on(vat, :nested))
  })
}

test "of two swaps that want the same piece or the same spare, one is told to look again" {
  shares_spare = each(true, false)
  with_spare(Yard { master, ann, tub, vat } => {
    potters = [ann, admit(master, "bo")]
    going = [tub, if shares_spare { stand(ann, a_tub, at(1, 1_500, 500)) } else { tub }]
    spares = [vat, if shares_spare { vat } else { add(ann, a_vat) }]
    replies = simulate(only: [], () => {
      tasks.map_index(2, i => send_swap(potters[i], going[i], 2, spares[i], 1))
    })

    (won, lost) = if replies[0].status() == 200 { (0, 1) } else { (1, 0) }
    expect replies[won].json_at("piece") == ann.get("/pieces/{spares[won]}").body
    expect_refused(replies[lost], "out_of_date", [if shares_spare { vat } else { tub }])
  })
}

test "a pot that's placed in a tub as it's swapped ends up in the spare, or is refused" {
  with_spare(Yard { master, ann, tub, vat } => {
    (bo, pot) = (admit(master, "bo"), add(ann, a_pot))
    replies = simulate(only: [], () => tasks.map_index(2, i => {
      if i == 0 { place(ann, pot, 1, on(tub, :nested)) } else { send_swap(bo, tub, 2, vat, 1) }
    }))

    expect replies[1].json_at("lost_support") == "[]"
    if replies[0].status() == 200 {
      expect ann.get("/pieces/{pot}").json_at("placement") == json.encode(on(vat, :nested))
    } else {
      expect refusal(replies[0]) == "support_unplaced" and record(ann, pot) == "unplaced 1 ann ann"
    }
  })
}

test "whatever fails, nobody sees half a swap, and a retry makes it once" {
  with_spare(Yard { master, ann, tub, vat } => {
    pot = stand(ann, a_pot, inside(tub, 150, 0))
    _ = stand(ann, a_lid, on(tub, :rim_to_rim))
    (before, keyed) = (ann.get("/plan").body, ann.with_header("idempotency-key", "cracked-tub"))
    replies = simulate(() => tasks.map_index(2, i => {
      if i == 0 { send_swap(keyed, tub, 2, vat, 1) } else { master.get("/plan") }
    }))

    recovered = ann.get("/plan").body
    expect send_swap(keyed, tub, 2, vat, 1).int_at("piece.version") == 2
    expect ann.get("/pieces/{pot}").json_at("placement") == json.encode(inside(vat, 150, 0))

    after = ann.get("/plan").body
    expect recovered == after or (recovered == before and replies[0].end is not :status(200))
    if replies[1].end is :status(200) {
      expect replies[1].body == before or replies[1].body == after
    }
  })
}
