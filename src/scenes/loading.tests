// The loading order, and the master's marks.
import tasks
import server/scenarios
import /src/planter { Planter }
import /src/samples {
  a_pot, a_tub, at, deep_shelf, large, medium, narrow_cover, on, small, wide_cover, wide_shelf,
}
import /src/shelf { Shelf }
import ./helpers {
  Kiln, add, admit, correct, instructions, log_in, mark, place, refusal, set_shelf, stand,
  with_server, with_shelf, with_stack,
}

with scenarios

// ## The order

test "the master loads the kiln by following the order" {
  with_stack(Kiln { master, ann, bottom, inner, cover, top } => {
    expect ann.get("/loading-order").status() == 403 and mark(ann, bottom).status() == 403
    order = master.get("/loading-order")
    expect instructions(master) == [
      "Stand “Pot” on shelf 1, 500 mm from the left and 500 mm from the back.",
      "Nest “Pot” in “Pot” (step 1).",
      "Turn “Pot” upside down, and set it rim to rim on “Pot” (step 1).",
      "Stand “Pot” base to base on “Pot” (step 3).",
    ]

    for i, id in [bottom, inner, cover, top] {
      expect order.text_at("steps.{i}.piece.id") == id
      expect mark(master, id).text_at("piece.status") == "loaded"
    }

    expect master.get("/loading-order").text_at("steps.3.piece.status") == "loaded"
  })
}

// The claims stop at the records that are written as JSON, and say nothing of an instruction's
// words.
test "a step's words and JSON name the right pieces and numbers" {
  with_server(() => {
    master = log_in("mira")
    expect set_shelf(master, 7, wide_shelf).status() == 200
    (ann, bo) = (admit(master, "ann"), admit(master, "bo"))
    [urn, lid, tub, cup] = [("Urn", large), ("Lid", large), ("Tub", medium), ("Cup", small)].map(
      ((label, planter)) => add(ann, planter, label)
    ) else panic("there are four")
    for (id, placement) in [
      (urn, at(7, 600, 400)),
      (lid, on(urn, :rim_to_rim)),
      (tub, on(lid, :base_to_base)),
      (cup, on(tub, :nested)),
    ] {
      expect place(bo, id, 1, placement).status() == 200
    }

    (order, plan) = (master.get("/loading-order"), ann.get("/plan"))
    expect instructions(master) == [
      "Stand “Urn” on shelf 7, 600 mm from the left and 400 mm from the back.",
      "Turn “Lid” upside down, and set it rim to rim on “Urn” (step 1).",
      "Stand “Tub” base to base on “Lid” (step 2).",
      "Nest “Cup” in “Tub” (step 3).",
    ]

    for i in 0..4 {
      expect order.int_at("steps.{i}.step") == i + 1
      expect order.json_at("steps.{i}.piece") == plan.json_at("placed.{i}")
    }

    expect plan.json_at("placed.2").replace(tub, "TUB").replace(lid, "LID")
      == `{"id":"TUB","version":2,"label":"Tub","planter":{"rim_mm":280,"base_mm":200,`
        + `"height_mm":200,"wall_mm":8,"weight_g":3000,"limit_g":10000},"status":"planned",`
        + `"placement":{"on":"piece","piece":"LID","joint":"base_to_base"},`
        + `"position":{"shelf":7,"x_mm":600,"y_mm":400,"bottom_mm":600,"top_mm":800,`
        + `"upside_down":false,"carried_g":500},"added_by":"ann","changed_by":"bo"}`
    expect plan.json_at("shelves")
      == `[{"number":7,"width_mm":2000,"depth_mm":1000,"headroom_mm":1000,"limit_g":200000,`
        + `"gap_mm":0,"carried_g":19500}]`
  })
}

// ## Marks

test "a piece can't be marked before its support, after its cover, or from an old order" {
  with_stack(Kiln { master, ann, bottom, inner, cover, .. } => {
    expect refusal(mark(master, add(ann, small), 1)) == "not_placed"
    expect refusal(mark(master, inner)) == "out_of_order"
    expect place(ann, bottom, 2, at(2, 500, 500)).status() == 200
    expect refusal(mark(master, bottom)) == "out_of_date"
    expect mark(master, bottom, 3).status() == 200
    expect refusal(mark(master, cover)) == "shut_in"

    // Nor can anything be planned for the inside of a pair that's been closed.
    expect mark(master, inner).status() == 200 and mark(master, cover).status() == 200
    tiny = add(ann, Planter { ..small, rim_mm: 60, base_mm: 40 })
    expect refusal(place(ann, tiny, 1, on(inner, :nested))) == "shut_in"
  })
}

test "a cover that goes over another is marked after it, and after what stands on it" {
  with_stack(Kiln { master, ann, .. } => {
    bottom = stand(ann, large, at(2, 500, 500))
    narrow = stand(ann, narrow_cover, on(bottom, :rim_to_rim))
    wide = stand(ann, wide_cover, on(bottom, :rim_to_rim))
    between = stand(ann, small, on(narrow, :base_to_base))
    for id in [bottom, narrow, between] {
      expect refusal(mark(master, wide)) == if id == bottom { "out_of_order" } else { "shut_in" }
      expect mark(master, id).status() == 200
    }

    expect mark(master, wide).status() == 200
    expect refusal(master.delete("/pieces/{between}/loaded?version=3")) == "shut_in"
  })
}

test "a loaded piece is fixed until the master takes the mark back" {
  with_stack(Kiln { master, ann, bottom, inner, top, .. } => {
    expect mark(master, bottom).status() == 200 and mark(master, inner).status() == 200
    before = ann.get("/plan").body
    for client in [ann, master] {
      expect refusal(place(client, bottom, 3, at(2, 500, 500))) == "is_loaded"
      expect refusal(client.delete("/pieces/{bottom}/placement?version=3")) == "is_loaded"
      expect refusal(client.delete("/pieces/{inner}?version=3")) == "is_loaded"
      expect refusal(correct(client, bottom, 3, "wall_mm", 11)) == "is_loaded"
    }

    expect refusal(master.delete("/shelves/1")) == "is_loaded"
    expect refusal(master.delete("/pieces/{bottom}/loaded?version=3")) == "out_of_order"
    expect refusal(master.delete("/pieces/{top}/loaded?version=2")) == "not_loaded"
    expect ann.delete("/pieces/{inner}/loaded?version=3").status() == 403
    expect ann.get("/plan").body == before

    for id in [inner, bottom] {
      expect master.delete("/pieces/{id}/loaded?version=3").status() == 200
    }

    expect place(ann, bottom, 4, at(2, 500, 500)).status() == 200
  })
}

test "when a piece is moved and marked at once, one of the two is told to look again" {
  with_stack(Kiln { master, ann, bottom, .. } => {
    replies = simulate(only: [], () => tasks.map_index(2, i => {
      if i == 0 { mark(master, bottom) } else { place(ann, bottom, 2, at(2, 500, 500)) }
    }))

    is_marked = replies[0].status() == 200
    expect refusal(replies[if is_marked { 1 } else { 0 }]) == "out_of_date"
    piece = ann.get("/pieces/{bottom}")
    expect piece.text_at("status") == if is_marked { "loaded" } else { "planned" }
    expect piece.int_at("position.shelf") == if is_marked { 1 } else { 2 }
  })
}

// ## Reach

test "a pot may be planned for a loaded tub, however little room there is to get it in" {
  with_shelf(deep_shelf, (master, ann) => {
    tubs = [(1, 515), (2, 1_200)].map(((number, headroom_mm)) => {
      expect set_shelf(master, number, Shelf { ..deep_shelf, headroom_mm }).status() == 200
      stand(ann, a_tub, at(number, 500, 500))
    })

    for tub in tubs { expect mark(master, tub).status() == 200 }
    pot = stand(ann, a_pot, on(tubs[0], :nested))

    // These are the master's two ways out.
    expect master.delete("/pieces/{pot}/placement?version=2").status() == 200
    expect master.delete("/pieces/{tubs[1]}/loaded?version=3").status() == 200
  })
}
