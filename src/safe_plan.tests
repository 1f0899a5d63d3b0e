import ./samples { at, large, medium, on, plan_of, small }

// The bottom one carries 11,500 g, and the top is at 800 mm.
fn tower(bottom: Planter = large) -> Plan {
  plan_of([
    ("bottom", bottom, at(1, 500, 500)),
    ("cover", large, on("bottom", :rim_to_rim)),
    ("top", medium, on("cover", :base_to_base)),
    ("inner", small, on("top", :nested)),
  ])
}

test "a planter may carry its limit, and not a gram more" {
  expect settle(Draft(tower(Planter { ..large, limit_g: 11_500 })), "bo").steps.size == 4
  expect settle(Draft(tower(Planter { ..large, limit_g: 11_499 })), "bo") fails :overloaded(
    "bottom",
    11_500,
    11_499,
  )
}

test "a shelf's limit and headroom apply to whole stacks" {
  var plan = tower()
  plan.shelves[1] = Shelf { width_mm: 700, depth_mm: 700, headroom_mm: 800, limit_g: 19_500 }
  expect settle(Draft(plan), "bo").plan == plan

  plan.shelves[1].limit_g = 19_499
  expect settle(Draft(plan), "bo") fails :shelf_overloaded(1, 19_500, 19_499)
  plan.shelves[1].headroom_mm = 799
  expect settle(Draft(plan), "bo") fails :too_tall("top", 800, 799)
  plan.shelves[1].width_mm = 699
  expect settle(Draft(plan), "bo") fails :overhangs("bottom", 1)
}

test "a cover can't go over a piece that sticks out too far" {
  plan = plan_of([
    ("bottom", large, at(1, 500, 500)),
    ("cover", large, on("bottom", :rim_to_rim)),
    ("tall", Planter { ..small, height_mm: 600 }, on("bottom", :nested)),
  ])

  expect settle(Draft(plan), "bo") fails :collision("tall", "cover")
}

test "what loses its support is unplaced, and remembers where it was" {
  var plan = tower()
  _ = plan.pieces.swap_remove("cover")
  settled = settle(Draft(plan), "bo")
  expect settled.steps.map(step => step.id) == ["bottom"]
  expect settled.plan.pieces["bottom"] == plan.pieces["bottom"]
  expect settled.plan.pieces["top"].status == :lost_support(on("cover", :base_to_base))

  inner = settled.plan.pieces["inner"]
  expect inner.status == :lost_support(on("top", :nested))
  expect inner.version == 2 and inner.changed_by == "bo"
}
