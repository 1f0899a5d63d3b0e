// What each planter carries, and its limit.
import tasks
import server/scenarios
import /src/planter { Planter }
import /src/samples { a_pot, inside, on, small }
import ./helpers { Kiln, add, admit, correct, move, place, refusal, stand, with_stack, with_tub }

with scenarios

test "the plan shows heights and carried weights, and a stack moves as one" {
  with_stack(Kiln { ann, bottom, top, .. } => {
    moved = ann.put(
      "/pieces/{bottom}/placement?version=2",
      `{"on":"shelf","shelf":2,"x_mm":300,"y_mm":400}`,
    )
    expect moved.int_at("piece.position.carried_g") == 11_500
      and moved.json_at("lost_support") == "[]"

    plan = ann.get("/plan")
    expect plan.int_at("shelves.0.carried_g") == 0 and plan.int_at("shelves.1.carried_g") == 19_500
    expect plan.text_at("placed.3.id") == top and plan.int_at("unplaced.size") == 0
    expect plan.json_at("placed.2.position")
      == `{"shelf":2,"x_mm":300,"y_mm":400,"bottom_mm":300,"top_mm":600,"upside_down":true,"carried_g":3000}`
    expect plan.json_at("placed.3") == ann.get("/pieces/{top}").body
  })
}

test "a tub carries all its pots, up to its limit" {
  with_tub((_, ann, tub) => {
    expect correct(ann, tub, 2, "limit_g", 1_400).status() == 200
    for dx_mm in [0, 284] { _ = stand(ann, a_pot, inside(tub, dx_mm, 0)) }
    expect move(ann, add(ann, a_pot), inside(tub, -284, 0)) == "overloaded"
  })
}

test "placements from two workshops merge, unless together they're too heavy" {
  (weight_g, accepted) = each((9_250, 2), (9_251, 1))
  with_stack(Kiln { master, ann, bottom, inner, top, .. } => {
    expect correct(ann, top, 2, "limit_g", 20_000).status() == 200
    expect correct(ann, inner, 2, "limit_g", 20_000).status() == 200
    (potters, supports) = ([ann, admit(master, "bo")], [inner, top])
    ids = potters.map(potter => add(potter, Planter { ..small, rim_mm: 60, base_mm: 40, weight_g }))

    replies = simulate(only: [], () => {
      tasks.map_index(2, i => place(potters[i], ids[i], 1, on(supports[i], :nested)))
    })

    expect replies.count(reply => reply.status() == 200) == accepted
    expect replies.all(reply => reply.status() == 200 or refusal(reply) == "overloaded")
    expect ann.get("/pieces/{bottom}").int_at("position.carried_g") == 11_500 + accepted * weight_g
  })
}
