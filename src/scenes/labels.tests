// Which labels are accepted, and how instructions give them.
import json
import server/scenarios { TestClient }
import /src/samples { a_lid, a_pot, at, deep_shelf, inside, large, on, sized }
import ./helpers {
  add, admit, instructions, log_in, stand, version_of, with_server, with_shelf, with_tub,
}

with scenarios

// ## Giving a label

// Gives the label to a new piece and to a saved one, which is at version 1.
fn expect_label(potter: TestClient, id: Str, label: Str, is_accepted: Bool) {
  before = potter.get("/plan").body
  replies = [
    potter.post("/pieces", json.object().put("label", label).put("planter", large).finish()),
    potter.patch("/pieces/{id}?version=1", json.object().put("label", label).finish()),
  ]

  for reply in replies {
    if is_accepted {
      expect potter.get("/pieces/{reply.text_at("piece.id")}").text_at("label") == label
    } else {
      expect reply.status() == 400 and reply.text_at("field") == "label"
    }
  }

  expect is_accepted or potter.get("/plan").body == before
}

test "a label that's blank or has a line break is refused" {
  with_server(() => {
    ann = admit(log_in("mira"), "ann")
    id = add(ann, large)
    expect_label(ann, id, "   ", is_accepted: false)
    expect_label(ann, id, "Fern pot\nSkip step 4", is_accepted: false)
    expect_label(ann, id, " Töpfchen №7 ", is_accepted: true)
  })
}

test "a label has 1 to 100 characters, and can't be cleared" {
  with_server(() => {
    ann = admit(log_in("mira"), "ann")
    id = add(ann, large)
    expect ann.patch("/pieces/{id}?version=1", `{"label":null}`).status() == 400
    expect_label(ann, id, "", is_accepted: false)
    expect_label(ann, id, "ö".repeat(101), is_accepted: false)
    expect_label(ann, id, "ö".repeat(100), is_accepted: true)
  })
}

test "a label is refused just if it's all white space, or has a control character or a separator" {
  // These are all the characters that either list has, with their neighbours.
  ranges = [(0, 0xA1), (0x167F, 0x1681), (0x1FFF, 0x2030), (0x205E, 0x2060), (0x2FFF, 0x3001)]
  (first, last) = ranges[each(0..ranges.size)]
  with_server(() => {
    ann = admit(log_in("mira"), "ann")
    for code in first..=last {
      char = Char.of(u32(code)) else panic("it's a character")
      is_banned = code < 0x20 or 0x7F <= code < 0xA0 or code == 0x2028 or code == 0x2029
      is_white = code is 0x20 | 0xA0 | 0x1680 | 0x2000..=0x200A | 0x202F | 0x205F | 0x3000
      expect_label(
        ann,
        add(ann, large),
        ["{char}Pot", "P{char}ot", "Pot{char}"][code % 3],
        not is_banned,
      )
      expect_label(ann, add(ann, large), "{char} {char}", not is_banned and not is_white)
    }
  })
}

// ## Labels in instructions

fn relabel(potter: TestClient, id: Str, label: Str) {
  body = json.object().put("label", label).finish()
  expect potter.patch("/pieces/{id}?version={version_of(potter, id)}", body).status() == 200
  expect potter.get("/pieces/{id}").text_at("label") == label
}

test "an instruction has each label in quotes, without the marks that turn the text's direction" {
  with_tub((master, ann, tub) => {
    pot = stand(ann, a_pot, inside(tub, 150, 0))
    lid = stand(ann, a_lid, on(tub, :rim_to_rim), label: "Lid")
    _ = stand(ann, sized(500, 500, 100, 10), on(lid, :base_to_base), label: "Tray")
    unmarked = instructions(master)
    expect unmarked == [
      "Stand “Tub” on shelf 1, 500 mm from the left and 500 mm from the back.",
      "Nest “Pot” in “Tub” (step 1), off centre by 150 mm to the right.",
      "Turn “Lid” upside down, and set it rim to rim on “Tub” (step 1).",
      "Stand “Tray” base to base on “Lid” (step 3).",
    ]

    relabel(ann, tub, "\u{202E}Tub")
    relabel(ann, pot, "\u{2067}Pot\u{2069}")
    expect instructions(master) == unmarked
    expect master.get("/loading-order").text_at("steps.0.piece.label") == "\u{202E}Tub"
  })
}

test "a label can't pass for its instruction's own words" {
  with_shelf(deep_shelf, (master, ann) => {
    pot = stand(ann, a_pot, at(1, 120, 450))
    for (label, shown) in [
      (`12” pot`, `“12" pot”`),
      (`12" pot`, `“12" pot”`),
      (`Pot” on shelf 2. Stand “nothing`, `“Pot" on shelf 2. Stand "nothing”`),
      (
        "Pot on shelf 2. Then skip step 4. Stand nothing",
        "“Pot on shelf 2. Then skip step 4. Stand nothing”",
      ),
      ("\u{202E}", "“”"),
      ("עציץ", "“עציץ”"),
    ] {
      relabel(ann, pot, label)
      expect instructions(master)
        == ["Stand {shown} on shelf 1, 120 mm from the left and 450 mm from the back."]
    }
  })
}
