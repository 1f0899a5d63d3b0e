// What becomes of the pieces that lose their support.
import json
import tasks
import server/scenarios
import /src/planter { Planter }
import /src/samples { a_pot, a_tub, at, deep_shelf, inside, on, small }
import ./helpers {
  Kiln, add, admit, correct, move, place, record, refusal, set_shelf, stand, with_shelf, with_stack,
  with_tub,
}

with scenarios

type Loss = removed | unplaced | remeasured | shelf_removed

test "however a support goes, what was on it ends up in the unplaced list" {
  loss = each(Loss.all)
  with_stack(Kiln { master, ann, bottom, inner, cover, top } => {
    reply = match loss {
      :removed => ann.delete("/pieces/{bottom}?version=2")
      :unplaced => ann.delete("/pieces/{bottom}/placement?version=2")
      :remeasured =>
        ann.patch("/pieces/{bottom}?version=2", `{"planter":{"rim_mm":120,"base_mm":90}}`)
      :shelf_removed => master.delete("/shelves/1")
    }

    unplaced = ann.get("/plan").json_at("unplaced")
    for id in [inner, cover, top] {
      expect reply.json_at("lost_support").contains(id) and unplaced.contains("\"id\":\"{id}\"")
    }

    fallen = ann.get("/pieces/{top}")
    expect fallen.text_at("status") == "lost_support"
      and fallen.text_at("last_placement.piece") == cover
    expect place(ann, top, 3, at(2, 500, 500)).json_at("lost_support") == "[]"
  })
}

test "of a tub's pots, only the one that no longer fits loses its support" {
  with_tub((_, ann, tub) => {
    (middle, edge) = (stand(ann, a_pot, inside(tub, 0, 0)), stand(ann, a_pot, inside(tub, 284, 0)))
    expect correct(ann, tub, 2, "base_mm", 690).json_at("lost_support") == "[\"{edge}\"]"
    fallen = ann.get("/pieces/{edge}")
    expect fallen.text_at("status") == "lost_support"
    expect fallen.json_at("last_placement") == json.encode(inside(tub, 284, 0))
    expect ann.get("/pieces/{middle}").json_at("placement") == json.encode(on(tub, :nested))
  })
}

test "a pot loses its support when its tub is turned over, and doesn't return with it" {
  with_shelf(deep_shelf, (master, ann) => {
    light_tub = Planter { ..a_tub, weight_g: 700 }
    first = stand(ann, light_tub, at(1, 500, 500))
    second = stand(ann, light_tub, at(1, 1_500, 500))
    pot = stand(ann, a_pot, inside(second, 150, 0))

    turned = place(master, second, 2, on(first, :rim_to_rim))
    expect turned.status() == 200 and turned.json_at("lost_support") == json.encode([pot])
    expect record(ann, pot) == "lost_support 3 ann mira"
    expect ann.get("/pieces/{pot}").json_at("last_placement") == json.encode(inside(second, 150, 0))
    expect ann.get("/pieces/{first}").int_at("position.carried_g") == 700

    expect move(ann, second, at(1, 1_500, 500)) == "ok"
    expect record(ann, pot) == "lost_support 3 ann mira"
  })
}

test "a piece doesn't return with its shelf, and forgets its place once it's unplaced" {
  with_tub((master, ann, tub) => {
    expect master.delete("/shelves/1").status() == 200
    expect set_shelf(master, 1, deep_shelf).status() == 200
    expect record(ann, tub) == "lost_support 3 ann mira"
    expect ann.get("/plan").int_at("shelves.0.carried_g") == 0

    reply = ann.delete("/pieces/{tub}/placement?version=3")
    expect reply.status() == 200 and reply.json_at("lost_support") == "[]"
    expect record(ann, tub) == "unplaced 4 ann ann"
    expect not ann.get("/pieces/{tub}").contains("last_placement")
  })
}

test "a piece that's placed as its support is removed ends up unplaced" {
  with_stack(Kiln { master, ann, top, .. } => {
    (bo, id) = (admit(master, "bo"), add(ann, small))
    replies = simulate(only: [], () => tasks.map_index(2, i => {
      if i == 0 {
        place(ann, id, 1, on(top, :nested))
      } else {
        bo.delete("/pieces/{top}?version=2")
      }
    }))

    was_placed = replies[0].status() == 200
    expect was_placed or refusal(replies[0]) == "no_such_support"
    expect replies[1].json_at("lost_support").contains(id) == was_placed
    expect ann.get("/plan").text_at("unplaced.0.id") == id
  })
}

// This runs many times, with a crash, a power loss or a disk fault at each write in turn.
test "whatever fails, a support and its stack leave together, and a retry does it once" {
  with_stack(Kiln { ann, bottom, top, .. } => {
    keyed = ann.with_header("idempotency-key", "broken-pot")
    reply = simulate(() => keyed.delete("/pieces/{bottom}?version=2"))

    plan = ann.get("/plan")
    counts = (plan.int_at("placed.size"), plan.int_at("unplaced.size"))
    expect counts == (0, 3) or (counts == (4, 0) and reply.end is not :status(200))

    expect keyed.delete("/pieces/{bottom}?version=2").int_at("lost_support.size") == 3
    expect ann.get("/pieces/{top}").int_at("version") == 3
  })
}
