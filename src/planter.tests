import ./model

fn pot(rim_mm: Length, base_mm: Length, height_mm: Length, wall_mm: Length = 10) -> Planter {
  Planter { rim_mm, base_mm, height_mm, wall_mm, weight_g: 1, limit_g: 0 }
}

const large = pot(400, 300, 300)
const upright = Pose.on_shelf(large, 500, 500)
const cover = upright.seat(large, :rim_to_rim)

test "a nested planter stands on the floor, and a stacked one on top" {
  expect upright.seat(pot(200, 150, 100), :nested).top_mm() == 110
  expect cover.bottom_mm == 300 and cover.is_upside_down
  expect cover.seat(large, :base_to_base).top_mm() == 900
}

test "rims have to meet within the thinner wall" {
  expect upright.can_seat(pot(each(390, 400, 410), 300, 300), :rim_to_rim)
  expect not upright.can_seat(pot(each(389, 411), 300, 300), :rim_to_rim)
  expect not upright.can_seat(pot(406, 300, 300, wall_mm: 5), :rim_to_rim)
}

test "a base can't overhang the base under it by more than the thinner wall" {
  expect cover.can_seat(pot(400, each(100, 310), 300), :base_to_base)
  expect not cover.can_seat(pot(400, 311, 300), :base_to_base)
}

test "each joint needs its support the right way up" {
  small = pot(200, 150, 100)
  expect not cover.can_seat(small, :nested) and not cover.can_seat(large, :rim_to_rim)
  expect not upright.can_seat(small, :base_to_base)
}

test "a nested planter has to clear the wall all the way up" {
  // The hollow is 283.3 mm across at the floor, and 313.3 mm at 90 mm above that.
  expect upright.can_seat(pot(313, 283, 90), :nested)
  expect not upright.can_seat(pot(314, 283, 90), :nested)
  expect not upright.can_seat(pot(313, 284, 90), :nested)
}

test "a nested planter may stand off centre until its base or its rim touches the wall" {
  tub = Pose.on_shelf(pot(900, 700, 500, wall_mm: 20), 500, 500)
  fern = pot(150, 100, 140)  // Its base has 284 mm of leeway.
  expect tub.can_seat(fern, :nested, (each(284, -284), 0))
    and tub.can_seat(fern, :nested, (-200, 201))
  expect not tub.can_seat(fern, :nested, (0, each(285, -285)))
  expect not tub.can_seat(fern, :nested, (-201, 201))

  bowl = pot(224, 100, 140)  // Its rim has 250 mm.
  expect tub.can_seat(bowl, :nested, (150, 200)) and not tub.can_seat(bowl, :nested, (151, 200))
}

test "a planter that sticks out may be covered, if it fits in the cover too" {
  expect not upright.seat(pot(200, 150, 580), :nested).must_stand_apart_from(cover)

  // It hits the cover's floor.
  expect upright.seat(pot(200, 150, 581), :nested).must_stand_apart_from(cover)

  // It hits the cover's side.
  expect upright.seat(pot(340, 150, 500), :nested).must_stand_apart_from(cover)
}

type Few = Int where 0 <= it <= 12
type Wall = Int where 1 <= it <= 3
data Sketch { wall: Wall, hollow: Few, flare: Few, depth: Few, bottom: Few, is_upside_down: Bool }

fn Sketch.pose(self) -> Pose {
  base = 2 * @wall + 1 + 2 * @hollow
  planter = pot(base + @flare, base, @wall + 1 + @depth, @wall)
  Pose { planter, x_mm: 0, y_mm: 0, bottom_mm: @bottom, is_upside_down: @is_upside_down }
}

// The diameters between which a planter has clay at a level, or none if it doesn't reach there.
fn clay_at(pose: Pose, level: F64) -> (F64, F64)? {
  Planter { rim_mm, base_mm, height_mm, wall_mm, .. } = pose.planter
  up = level - F64(pose.bottom_mm)
  if up < 0.0 or up > F64(height_mm) { return none }
  from_base = if pose.is_upside_down { F64(height_mm) - up } else { up }
  outside = F64(base_mm) + F64(rim_mm - base_mm) * from_base / F64(height_mm)
  (if from_base < F64(wall_mm) { 0.0 } else { outside - 2.0 * F64(wall_mm) }, outside)
}

fn shares_clay_at(a: Pose, b: Pose, level: F64) -> Bool {
  (a_inside, a_outside) = clay_at(a, level) else return false
  (b_inside, b_outside) = clay_at(b, level) else return false
  min(a_outside, b_outside) - max(a_inside, b_inside) > 0.000_000_1
}

test "planters run into each other just when some slice has clay of both in one place" (
  first: Sketch,
  second: Sketch,
) {
  (a, b) = (first.pose(), second.pose())
  var shares_clay = false
  for mm in 0..30 {
    for part in [0.000_01, 0.1, 0.2, 0.3, 0.4, 0.5, 0.6, 0.7, 0.8, 0.9, 0.999_99] {
      if shares_clay_at(a, b, F64(mm) + part) { shares_clay = true }
    }
  }

  expect a.must_stand_apart_from(b) == shares_clay
}

test "a cover has air over a piece inside it just when it could sink 5 mm and hit nothing" (
  outer: Sketch,
  inner: Sketch,
) {
  // The cover is made wide, so that the piece is often inside it.
  lid = Sketch { ..outer, hollow: 12, is_upside_down: true }.pose()
  piece = inner.pose()
  if piece.top_mm() > lid.top_mm() or piece.planter.rim_mm >= lid.planter.rim_mm { return }
  hits = [0, 1, 2, 3, 4, 5].any(mm => lid.must_stand_apart_from(Pose {
    ..piece,
    bottom_mm: piece.bottom_mm + mm,
  }))

  expect lid.has_air_over(piece) == not hits
}

type Shift = Int where -8 <= it <= 8

test "an off-centre planter fits, and has air, just when its slices do" (
  outer: Sketch,
  inner: Sketch,
  x_mm: Shift,
  y_mm: Shift,
) {
  // The outer one is made wide, so that it's always over the other's centre.
  wide = Sketch { ..outer, hollow: 12 }.pose()
  piece = Pose { ..inner.pose(), x_mm, y_mm }
  expect wide.must_stand_apart_from(piece) == model.shares_clay(wide, piece)
  expect piece.must_stand_apart_from(wide) == wide.must_stand_apart_from(piece)
  if not wide.is_upside_down {
    seated = wide.seat(piece.planter, :nested, (x_mm, y_mm))
    expect wide.can_seat(piece.planter, :nested, (x_mm, y_mm))
      == not model.shares_clay(wide, seated)
  } else if piece.top_mm() <= wide.top_mm() and piece.planter.rim_mm < wide.planter.rim_mm {
    expect wide.has_air_over(piece)
      == not (wide.must_stand_apart_from(piece) or model.is_within_5_mm(wide, piece))
  }
}

test "a planter never runs into one that can seat it" (lower: Sketch, upper: Sketch, joint: Joint) {
  (support, planter) = (lower.pose(), upper.pose().planter)
  if support.can_seat(planter, joint) {
    expect not support.must_stand_apart_from(support.seat(planter, joint))
  }
}

test "the largest measurements don't overflow" (a: Planter, b: Planter, joint: Joint) {
  support = Pose {
    planter: a,
    x_mm: 0,
    y_mm: 0,
    bottom_mm: 1_000_000_000,
    is_upside_down: joint is :base_to_base,
  }

  seated = support.seat(b, joint)
  if support.can_seat(b, joint) { expect not seated.must_stand_apart_from(support) }
}

test "nor do the largest offsets" {
  widest = pot(100_000, 100_000, 100_000, wall_mm: 1)
  (support, thin) = (Pose.on_shelf(widest, 100_000, 0), pot(4, 4, 100_000, wall_mm: 1))
  expect support.can_seat(thin, :nested, (49_997, 0))
    and not support.can_seat(thin, :nested, (49_997, 1))
  expect not support.can_seat(widest, :nested, (each(100_000, -100_000), each(100_000, -100_000)))
}
