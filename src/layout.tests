import ./samples { at, inside, large, medium, narrow_cover, on, plan_of, small, wide_cover }

fn order(plan: Plan) -> Text { lay_out(plan).map(step => step.id).join(" ") }

test "a stack is loaded from the bottom, and filled before it's covered" {
  plan = plan_of([
    ("top", medium, on("cover", :base_to_base)),
    ("inner", small, on("middle", :nested)),
    ("cover", large, on("bottom", :rim_to_rim)),
    ("middle", medium, on("bottom", :nested)),
    ("bottom", large, at(1, 500, 500)),
  ])

  expect order(plan) == "bottom middle inner cover top"
  expect lay_out(plan).map(step => step.pose.bottom_mm) == [0, 10, 18, 300, 600]
  expect lay_out(plan).all(step => step.spot == Spot { shelf: 1, x_mm: 500, y_mm: 500 })
}

test "a piece goes in before the cover, even if it starts higher than the cover does" {
  plan = plan_of([
    ("bottom", large, at(1, 500, 500)),
    ("cover", large, on("bottom", :rim_to_rim)),
    ("inner", medium, on("bottom", :nested)),
    ("inner_cover", medium, on("inner", :rim_to_rim)),
    ("inner_top", small, on("inner_cover", :base_to_base)),
  ])

  expect order(plan) == "bottom inner inner_cover inner_top cover"
}

test "of two covers on one planter, the inner one goes first, with what's on it" {
  (first, second) = each((0, 1), (1, 0))
  covers = [("narrow", narrow_cover), ("wide", wide_cover)]
  plan = plan_of([
    ("bottom", large, at(1, 500, 500)),
    (covers[first].0, covers[first].1, on("bottom", :rim_to_rim)),
    (covers[second].0, covers[second].1, on("bottom", :rim_to_rim)),
    ("between", small, on("narrow", :base_to_base)),
  ])

  expect order(plan) == "bottom narrow between wide"
}

test "the pieces in a planter go from the back and from the left, each with what it holds up" {
  tiny = Planter { ..small, rim_mm: 40, base_mm: 40 }
  plan = plan_of([
    ("cover", large, on("bottom", :rim_to_rim)),
    ("front", tiny, inside("bottom", -100, 1)),
    ("in_left", tiny, inside("left", 20, 10)),
    ("right", tiny, inside("bottom", 100, 0)),
    ("on_left", small, on("left", :rim_to_rim)),
    ("left", small, on("bottom", :nested)),
    ("bottom", large, at(1, 500, 500)),
  ])

  expect order(plan) == "bottom left in_left on_left right front cover"
}

test "shelves are loaded by number, from the back, and then from the left" {
  plan = plan_of([
    ("d", small, at(2, 100, 100)),
    ("c", small, at(1, 100, 800)),
    ("a", small, at(1, 100, 100)),
    ("b", small, at(1, 800, 100)),
  ])

  expect order(plan) == "a b c d"
}

test "a piece that nothing holds up is left out, with all that's on it" {
  plan = plan_of([
    ("stands", large, at(1, 500, 500)),
    ("no_shelf", large, at(3, 500, 500)),
    ("no_support", large, on("gone", :nested)),
    ("wrong_rim", medium, on("stands", :rim_to_rim)),
    ("on_wrong_rim", small, on("wrong_rim", :base_to_base)),
    ("on_itself", large, on("on_itself", :rim_to_rim)),
    ("ring_a", large, on("ring_b", :rim_to_rim)),
    ("ring_b", large, on("ring_a", :base_to_base)),
  ])

  expect order(plan) == "stands"
  expect order(Plan {}) == ""
}
