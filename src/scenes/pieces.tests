// A piece's record, and the version that each edit of it has to name.
import server/scenarios { kill, start }
import /src/samples { a_pot, at, large, medium, on, wide_shelf }
import /src/shelf { Shelf }
import ./helpers {
  Kiln, add, admit, correct, log_in, mark, place, refusal, set_shelf, with_server, with_stack,
  with_tub,
}

with scenarios

test "a piece is added, corrected and removed, and outlasts a crash" {
  with_server(() => {
    master = log_in("mira")
    (ann, bo) = (admit(master, "ann"), admit(master, "bo"))
    id = add(ann, large)
    expect correct(bo, id, 1, "weight_g", 8_100).status() == 200

    kill()
    start([])
    piece = ann.get("/pieces/{id}")
    expect piece.int_at("planter.weight_g") == 8100 and piece.int_at("planter.rim_mm") == 400
    expect piece.text_at("added_by") == "ann" and piece.text_at("changed_by") == "bo"
    expect ann.get("/plan").text_at("unplaced.0.id") == id

    expect ann.delete("/pieces/{id}?version=2").status() == 200
    expect ann.get("/pieces/{id}").status() == 404
    expect ann.delete("/pieces/{id}?version=2").status() == 404
  })
}

test "a piece that's sent twice is added once with a key, and twice without" {
  with_tub((_, ann, _) => {
    keyed = ann.with_header("idempotency-key", "new-pot")
    (first, again) = (add(keyed, a_pot), add(keyed, a_pot))
    expect again == first and ann.get("/plan").int_at("unplaced.size") == 1

    for _ in 0..2 { _ = add(ann, a_pot) }
    expect ann.get("/plan").int_at("unplaced.size") == 3
  })
}

test "a planter that couldn't exist is refused" {
  with_server(() => {
    ann = admit(log_in("mira"), "ann")
    id = add(ann, large)
    wrong = [
      ("base_mm", 401),
      ("wall_mm", 150),
      ("height_mm", 10),
      ("weight_g", 0),
      ("limit_g", -1),
    ]
    for (field, value) in wrong { expect correct(ann, id, 1, field, value).status() == 400 }

    wider_at_its_base = `{"label":"Pot","planter":{"rim_mm":299,"base_mm":300,"height_mm":300,`
      + `"wall_mm":10,"weight_g":8000,"limit_g":20000}}`
    expect ann.post("/pieces", wider_at_its_base).status() == 400
  })
}

test "an edit that can't be made says why, and changes nothing" {
  with_stack(Kiln { master, ann, bottom, inner, cover, top } => {
    (pot, spare) = (add(ann, medium), add(ann, large))
    before = ann.get("/plan").body
    expect refusal(place(ann, pot, 1, at(3, 500, 500))) == "no_such_shelf"
    expect refusal(place(ann, pot, 1, on("gone", :nested))) == "no_such_support"
    expect refusal(place(ann, pot, 1, on(spare, :nested))) == "support_unplaced"
    expect refusal(place(ann, pot, 1, on(pot, :nested))) == "support_unplaced"
    expect refusal(place(ann, pot, 1, on(inner, :nested))) == "does_not_fit"
    expect refusal(place(ann, bottom, 2, on(top, :nested))) == "rests_on_itself"
    expect refusal(place(ann, cover, 2, on(cover, :base_to_base))) == "rests_on_itself"
    expect refusal(place(ann, pot, 1, at(1, 100, 500))) == "overhangs"
    expect refusal(place(ann, pot, 1, at(1, 839, 500))) == "collision"
    expect refusal(place(ann, spare, 1, on(bottom, :rim_to_rim))) == "collision"
    expect refusal(correct(ann, cover, 2, "height_mm", 501)) == "too_tall"
    expect refusal(set_shelf(master, 1, Shelf { ..wide_shelf, limit_g: 19_499 }))
      == "shelf_overloaded"
    expect master.delete("/shelves/3").status() == 404

    heavy = correct(ann, top, 2, "weight_g", 21_501)
    expect refusal(heavy) == "overloaded" and heavy.text_at("pieces.0") == bottom
    expect heavy.text_at("message") == "This piece would carry 30001 g, and its limit is 30000 g."
    expect ann.get("/plan").body == before
  })
}

// ## Versions

test "an edit has to name the piece's current version" {
  with_server(() => {
    ann = admit(log_in("mira"), "ann")
    id = add(ann, large)
    expect ann.patch("/pieces/{id}", `{"label":"Urn"}`).status() == 400
    expect ann.patch("/pieces/{id}?version=1", `{"label":"Urn"}`).int_at("piece.version") == 2

    late = ann.patch("/pieces/{id}?version=1", `{"label":"Tub"}`)
    expect late.status() == 409 and late.text_at("error") == "out_of_date"
    expect ann.delete("/pieces/{id}?version=1").status() == 409
    expect ann.get("/pieces/{id}").text_at("label") == "Urn"
  })
}

test "a correction that only suits the version that its potter saw is out of date" {
  with_server(() => {
    master = log_in("mira")
    (ann, bo) = (admit(master, "ann"), admit(master, "bo"))
    id = add(ann, large)
    expect correct(bo, id, 1, "rim_mm", 320).status() == 200
    expect refusal(correct(ann, id, 1, "base_mm", 350)) == "out_of_date"
  })
}

test "whatever someone else has changed, each edit of the old version is told to look again" {
  // Each suits a large planter by itself, and many pairs of them don't.
  lengths = [
    ("rim_mm", 300),
    ("rim_mm", 500),
    ("base_mm", 21),
    ("base_mm", 400),
    ("height_mm", 11),
    ("wall_mm", 1),
    ("wall_mm", 149),
  ]
  (their_field, their_mm) = lengths[each(0..lengths.size)]
  with_stack(Kiln { master, ann, bottom, .. } => {
    expect correct(master, bottom, 2, their_field, their_mm).status() == 200
    before = ann.get("/plan").body
    replies = lengths.map(((field, mm)) => correct(ann, bottom, 2, field, mm)) + [
      place(ann, bottom, 2, at(2, 500, 500)),
      ann.delete("/pieces/{bottom}/placement?version=2"),
      ann.delete("/pieces/{bottom}?version=2"),
      mark(master, bottom),
      master.delete("/pieces/{bottom}/loaded?version=2"),
    ]

    for reply in replies { expect refusal(reply) == "out_of_date" }
    expect ann.get("/plan").body == before
  })
}
