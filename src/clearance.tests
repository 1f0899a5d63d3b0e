import ./layout { lay_out }
import ./placement { Placement }
import ./samples { at, inside, large, medium, on, plan_of, small, wide_shelf }

const airy_shelf = Shelf { ..wide_shelf, gap_mm: 100 }

fn large_at(placement: Placement) -> Step { lay_out(plan_of([("a", large, placement)]))[0] }

test "a rim may reach the shelf's edge, and go no further" {
  expect not overhangs(large_at(at(1, each(200, 1_800), each(200, 800))), wide_shelf)
  expect overhangs(large_at(at(1, each(199, 1_801, 5_000), 500)), wide_shelf)
  expect overhangs(large_at(at(1, 500, each(199, 801))), wide_shelf)
}

test "the gap is left over a stack" {
  step = large_at(at(1, 500, 500))
  expect not is_too_tall(step, Shelf { ..airy_shelf, headroom_mm: 400 })
  expect is_too_tall(step, Shelf { ..airy_shelf, headroom_mm: 399 })
}

test "the gap is left between stacks on one shelf" {
  corner = large_at(at(1, 200, 200))
  expect not collide(corner, large_at(at(1, 500, 600)), airy_shelf)  // Centres are 500 mm apart.
  expect collide(corner, large_at(at(1, 499, 600)), airy_shelf)
  expect collide(corner, corner, wide_shelf)
  expect not collide(corner, large_at(at(2, 200, 200)), airy_shelf)
}

test "a planter has room for one piece in its middle, and one on its rim" {
  steps = lay_out(plan_of([
    ("bottom", large, at(1, 500, 500)),
    ("inner", medium, on("bottom", :nested)),
    ("second_inner", medium, on("bottom", :nested)),
    ("cover", large, on("bottom", :rim_to_rim)),
    ("second_cover", large, on("bottom", :rim_to_rim)),
  ]))

  expect collide(steps[1], steps[2], wide_shelf) and collide(steps[3], steps[4], wide_shelf)
  expect not collide(steps[0], steps[1], wide_shelf) and not collide(steps[1], steps[3], wide_shelf)
}

test "of several pieces that are in the way, the first in the order is found" {
  steps = lay_out(plan_of([
    ("bottom", large, at(1, 500, 500)),
    ("left", medium, inside("bottom", -1, 0)),
    ("right", medium, inside("bottom", 1, 0)),
    ("in_right", small, inside("right", -1, 0)),
    ("last", small, inside("right", 1, 0)),
  ]))

  expect first_in_the_way(steps, 4, wide_shelf).map(other => steps[other].id) == "left"
}
