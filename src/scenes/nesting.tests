// Pieces that stand in another, off centre or side by side.
import json
import tasks
import server/scenarios { kill, start }
import /src/samples { a_dish, a_pot, at, deep_shelf, inside, on, sized }
import ./helpers {
  add, admit, expect_refused, instructions, loading_order, move, place, position, refusal, stand,
  with_shelf, with_tub,
}

with scenarios

// ## Off centre

test "a nested pot may stand off centre, as far as its planter's wall" {
  with_tub((_, ann, tub) => {
    pot = stand(ann, a_pot, inside(tub, 284, 0))
    expect move(ann, pot, inside(tub, -200, 201)) == "ok"
    expect move(ann, pot, inside(tub, 285, 0)) == "does_not_fit"
    expect move(ann, pot, inside(tub, -201, 201)) == "does_not_fit"
    expect move(ann, pot, inside(tub, 100_000, -100_000)) == "does_not_fit"
  })
}

test "an offset is a whole number within its range, and only goes with nesting" {
  field = each("dx_mm", "dy_mm")
  with_tub((_, ann, tub) => {
    pot = add(ann, a_pot)
    wrong = ["1.5", "100001", "-100001", "null", `"5"`].map(value => (on(tub, :nested), value))
    others = [on(tub, :rim_to_rim), on(tub, :base_to_base), at(1, 1_500, 500)]
    for (placement, value) in wrong + others.flat_map(other => [(other, "0"), (other, "5")]) {
      body = json.encode(placement).replace("}", ",\"{field}\":{value}}")
      expect ann.put("/pieces/{pot}/placement?version=1", body).status() == 400
    }
  })
}

test "a placement and its instruction show the offsets, and outlast a crash" {
  (given, shown, words) = each(
    ("", "", ""),
    (`,"dx_mm":0`, "", ""),
    (`,"dx_mm":0,"dy_mm":0`, "", ""),
    (`,"dx_mm":150`, `,"dx_mm":150,"dy_mm":0`, ", off centre by 150 mm to the right"),
    (`,"dy_mm":-1`, `,"dx_mm":0,"dy_mm":-1`, ", off centre by 1 mm to the back"),
    (
      `,"dy_mm":40,"dx_mm":-120`,
      `,"dx_mm":-120,"dy_mm":40`,
      ", off centre by 120 mm to the left and 40 mm to the front",
    ),
  )
  with_tub((master, ann, tub) => {
    pot = add(ann, a_pot)
    centred = json.encode(on(tub, :nested))
    placed = ann.put("/pieces/{pot}/placement?version=1", centred.replace("}", "{given}}"))
    expect placed.json_at("piece.placement") == centred.replace("}", "{shown}}")

    kill()
    start([])
    order = master.get("/loading-order")
    expect order.json_at("steps.1.piece") == placed.json_at("piece")
    expect order.text_at("steps.1.instruction") == "Nest “Pot” in “Tub” (step 1){words}."
  })
}

test "offsets add up, and a piece takes along what's in it" {
  with_tub((_, ann, tub) => {
    dish = stand(ann, a_dish, inside(tub, 100, 0))
    pot = stand(ann, a_pot, inside(dish, 50, -20))
    cover = stand(ann, a_pot, on(pot, :rim_to_rim))
    expect position(ann, pot) == [650, 480, 30, 170]
    expect move(ann, tub, at(1, 600, 500)) == "ok"
    expect position(ann, pot) == [750, 480, 30, 170]
      and position(ann, cover) == [750, 480, 170, 310]
    expect ann.get("/pieces/{pot}").int_at("version") == 2
  })
}

test "a piece that reaches past its planter's rim stays over the shelf, and away from other stacks" {
  with_shelf(deep_shelf, (_, ann) => {
    dish = stand(ann, a_dish, at(1, 200, 500))
    _ = stand(ann, a_dish, at(1, 615, 500))
    vase = stand(ann, sized(300, 100, 400, 5), inside(dish, -50, 0))
    expect move(ann, vase, inside(dish, 50, 0)) == "ok"
    expect move(ann, vase, inside(dish, -51, 0)) == "overhangs"
    expect move(ann, vase, inside(dish, 51, 0)) == "collision"
  })
}

// ## Side by side

test "several pots stand in one tub, and are loaded from the back and from the left" {
  with_tub((master, ann, tub) => {
    pots = [(150, 0), (0, 0), (0, 150), (-150, -150)].map(
      ((dx, dy)) => stand(ann, a_pot, inside(tub, dx, dy))
    )
    fifth = add(ann, a_pot)
    expect_refused(place(ann, fifth, 1, inside(tub, 149, 149)), "collision", [pots[0], fifth])
    expect move(ann, fifth, inside(tub, 150, 150)) == "ok"
    expect ann.get("/pieces/{tub}").int_at("position.carried_g") == 3_500
    expect position(ann, pots[0]) == [650, 500, 20, 160]
    expect ann.get("/pieces/{pots[0]}").int_at("position.carried_g") == 0

    expect loading_order(master) == [tub, pots[3], pots[1], pots[0], pots[2], fifth]
    expect instructions(master)[1..4] == [
      "Nest “Pot” in “Tub” (step 1), off centre by 150 mm to the left and 150 mm to the back.",
      "Nest “Pot” in “Tub” (step 1).",
      "Nest “Pot” in “Tub” (step 1), off centre by 150 mm to the right.",
    ]
  })
}

test "what a pot holds up has to clear its neighbours from above, and the tub's wall" {
  with_tub((_, ann, tub) => {
    _ = stand(ann, a_pot, inside(tub, 0, 0))
    second = stand(ann, a_pot, inside(tub, 209, 0))
    flute = add(ann, sized(270, 60, 400, 5))
    expect move(ann, flute, on(second, :nested)) == "collision"
    expect move(ann, second, inside(tub, 210, 0)) == "ok"
    expect move(ann, flute, on(second, :nested)) == "ok"
    expect move(ann, second, inside(tub, 280, 0)) == "ok"
    expect move(ann, second, inside(tub, 281, 0)) == "collision"
  })
}

test "pots that two workshops put in one tub merge, unless they overlap" {
  (dx_mm, accepted) = each((150, 2), (149, 1))
  with_tub((master, ann, tub) => {
    potters = [ann, admit(master, "bo")]
    ids = potters.map(potter => add(potter, a_pot))
    replies = simulate(only: [], () => {
      tasks.map_index(2, i => place(potters[i], ids[i], 1, inside(tub, i * dx_mm, 0)))
    })

    expect replies.count(reply => reply.status() == 200) == accepted
    expect replies.all(reply => reply.status() == 200 or refusal(reply) == "collision")
    expect ann.get("/pieces/{tub}").int_at("position.carried_g") == accepted * 700
  })
}
