// The air that a cover needs over all that it shuts in.
import server/scenarios { TestClient }
import /src/planter { Planter }
import /src/samples {
  a_lid, a_pot, at, inside, large, narrow_cover, on, sized, wide_cover, wide_shelf,
}
import /src/shelf { Shelf }
import ./helpers {
  add, correct, expect_refused, log_in, mark, move, place, refusal, stand, with_shelf, with_tub,
}

with scenarios

// The scene gets a potter, and the id of a large planter that stands on a shelf.
fn with_bottom(scene: fn(TestClient, Text)) {
  with_shelf(Shelf { ..wide_shelf, headroom_mm: 900 }, (_, ann) => {
    scene(ann, stand(ann, large, at(1, 500, 500)))
  })
}

test "a cover's floor needs air over a nested pot" {
  height_mm = each(580, 576, 575, 581)  // The pot stands 10 mm up, and the floor is at 590 mm.
  with_bottom((ann, bottom) => {
    pot = stand(
      ann,
      sized(150, 100, height_mm, 10, weight_g: 1_000, limit_g: 0),
      on(bottom, :nested),
    )
    cover = add(ann, large)
    before = ann.get("/plan").body
    reply = place(ann, cover, 1, on(bottom, :rim_to_rim))
    if height_mm == 575 {
      expect reply.status() == 200
      expect ann.get("/pieces/{pot}").int_at("position.carried_g") == 0
      expect ann.get("/pieces/{bottom}").int_at("position.carried_g") == 9_000
      return
    }

    if height_mm == 581 {
      expect refusal(reply) == "collision"
    } else {
      expect_refused(reply, "too_close", [pot, cover])
      expect reply.text_at("message").contains(" 5 mm ")
    }

    expect ann.get("/plan").body == before
  })
}

test "a cover's rim needs air over a rim that's partly under it" {
  height_mm = each(290, 286, 285)
  with_bottom((ann, bottom) => {
    pot = stand(ann, sized(370, 270, height_mm, 10, limit_g: 0), on(bottom, :nested))
    cover = add(ann, Planter { ..large, wall_mm: 20 })
    reply = place(ann, cover, 1, on(bottom, :rim_to_rim))
    if height_mm == 285 {
      expect reply.status() == 200
    } else {
      expect_refused(reply, "too_close", [pot, cover])
    }
  })
}

test "a piece can't be placed, moved or remeasured to within 5 mm of a cover's sloping wall" {
  with_bottom((ann, bottom) => {
    cover = stand(ann, large, on(bottom, :rim_to_rim))
    tall = add(ann, sized(340, 200, 406, 10, limit_g: 0))
    expect_refused(place(ann, tall, 1, on(bottom, :nested)), "too_close", [tall, cover])
    expect place(ann, tall, 1, at(1, 1_500, 500)).status() == 200
    expect_refused(place(ann, tall, 2, on(bottom, :nested)), "too_close", [tall, cover])

    pot = stand(ann, sized(340, 200, 405, 10, limit_g: 0), on(bottom, :nested))
    before = ann.get("/plan").body
    expect_refused(correct(ann, pot, 2, "height_mm", 406), "too_close", [pot, cover])
    expect_refused(correct(ann, cover, 2, "height_mm", 299), "too_close", [pot, cover])
    expect_refused(correct(ann, bottom, 2, "height_mm", 299), "too_close", [pot, cover])
    expect ann.get("/plan").body == before
  })
}

test "a cover's upright wall may touch a pot from the side" {
  with_bottom((ann, bottom) => {
    _ = stand(ann, sized(380, 200, 400, 10, limit_g: 0), on(bottom, :nested))
    cover = add(ann, Planter { ..large, base_mm: 400 })
    expect place(ann, cover, 1, on(bottom, :rim_to_rim)).status() == 200
  })
}

test "a cover needs air over a pot that's nested in another" {
  height_mm = each(566, 565)
  with_bottom((ann, bottom) => {
    pot = stand(ann, sized(200, 150, 100, 10, limit_g: 5_000), on(bottom, :nested))
    second = stand(ann, sized(100, 80, height_mm, 10, limit_g: 0), on(pot, :nested))
    cover = add(ann, large)
    reply = place(ann, cover, 1, on(bottom, :rim_to_rim))
    if height_mm == 565 {
      expect reply.status() == 200
    } else {
      expect_refused(reply, "too_close", [second, cover])
    }
  })
}

test "a cover needs air over a narrower cover, and over what stands on that" {
  with_bottom((ann, bottom) => {
    narrow = stand(ann, narrow_cover, on(bottom, :rim_to_rim))
    wide = stand(ann, wide_cover, on(bottom, :rim_to_rim))

    // Their rims touch side by side, so the outer wall can't lean in at all.
    expect_refused(correct(ann, wide, 2, "base_mm", 409), "too_close", [narrow, wide])
    between = stand(ann, sized(150, 100, 185, 10, limit_g: 0), on(narrow, :base_to_base))
    expect_refused(correct(ann, between, 2, "height_mm", 186), "too_close", [between, wide])
  })
}

test "a lid needs air over each pot where it stands, and shuts them all in" {
  with_tub((master, ann, tub) => {
    tall = stand(ann, sized(150, 100, 580, 8), inside(tub, 250, 0))
    lid = stand(ann, a_lid, on(tub, :rim_to_rim))
    expect_refused(correct(ann, tall, 2, "height_mm", 581), "too_close", [tall, lid])
    expect_refused(place(ann, tall, 2, inside(tub, 251, 0)), "too_close", [tall, lid])
    expect refusal(correct(ann, tall, 2, "height_mm", 586)) == "collision"

    expect mark(master, tub).status() == 200 and mark(master, tall).status() == 200
    pot = stand(ann, a_pot, inside(tub, -200, 0))
    expect refusal(mark(master, lid)) == "shut_in"
    expect mark(master, pot).status() == 200 and mark(master, lid).status() == 200
    expect move(ann, add(ann, a_pot), inside(tub, 0, 0)) == "shut_in"
  })
}

test "a cover on a pot doesn't shut in its neighbours, or need air over them" {
  dx_mm = each(-150, 150)
  with_tub((master, ann, tub) => {
    pot = stand(ann, a_pot, on(tub, :nested))
    cover = stand(ann, a_pot, on(pot, :rim_to_rim))
    for id in [tub, pot, cover] { expect mark(master, id).status() == 200 }
    expect mark(master, stand(ann, a_pot, inside(tub, dx_mm, 0))).status() == 200
  })
}

test "an edit that also breaks another rule gets that rule's reason" {
  with_bottom((ann, bottom) => {
    cover = stand(ann, large, on(bottom, :rim_to_rim))
    heavy = add(ann, sized(150, 100, 580, 10, weight_g: 22_001, limit_g: 0))
    expect refusal(place(ann, heavy, 1, on(bottom, :nested))) == "overloaded"

    master = log_in("mira")
    expect mark(master, bottom).status() == 200 and mark(master, cover).status() == 200
    pot = add(ann, sized(150, 100, 580, 10, limit_g: 0))
    expect refusal(place(ann, pot, 1, on(bottom, :nested))) == "shut_in"
  })
}
