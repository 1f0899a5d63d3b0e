import ./layout { lay_out }
import ./samples { at, large, medium, on, plan_of, small }

test "a planter carries what's in it and what's on it, and a covered one doesn't carry the cover" {
  steps = lay_out(plan_of([
    ("bottom", large, at(1, 500, 500)),
    ("middle", medium, on("bottom", :nested)),
    ("inner", small, on("middle", :nested)),
    ("cover", large, on("bottom", :rim_to_rim)),
    ("top", medium, on("cover", :base_to_base)),
    ("apart", small, at(2, 500, 500)),
  ]))

  expect carried_by_steps(steps) == [14_500, 500, 0, 3_000, 0, 0]
  expect carried_by_shelf(steps, 1) == 22_500 and carried_by_shelf(steps, 2) == 500
  expect carried_by_shelf(steps, 3) == 0
}
