// Where a planter has clay, point by point. This is what the claims on fit and collisions mean, so
// it uses none of the code that it judges.
import ./planter { Planter, Pose }

// A height above the shelf, and a diameter about a stack's axis. Both are counted in parts of a
// millimetre, which can be as fine as you like.
pub spec data Ring { parts_per_mm: Int, level: Int, diameter: Int }

// How far a level is from the planter's base, towards its rim.
spec fn from_base(pose: Pose, level: Int, parts_per_mm: Int) -> Int {
  up = level - pose.bottom_mm * parts_per_mm
  if pose.is_upside_down { pose.planter.height_mm * parts_per_mm - up } else { up }
}

// The outside diameter goes evenly from the base's to the rim's. This is it times the height.
spec fn outside(pose: Pose, level: Int, parts_per_mm: Int) -> Int {
  Planter { rim_mm, base_mm, height_mm, .. } = pose.planter
  along = from_base(pose, level, parts_per_mm)
  rim_mm * along + base_mm * (height_mm * parts_per_mm - along)
}

// Whether the ring is within the planter's floor or its wall, and not just on their surface.
spec fn is_in_clay(ring: Ring, pose: Pose) -> Bool {
  Ring { parts_per_mm, level, diameter } = ring
  (height_mm, wall) = (pose.planter.height_mm, pose.planter.wall_mm * parts_per_mm)
  along = from_base(pose, level, parts_per_mm)
  parts_per_mm > 0
    and 0 < along < height_mm * parts_per_mm
    and diameter * height_mm < outside(pose, level, parts_per_mm)
    and (along < wall or (diameter + 2 * wall) * height_mm > outside(pose, level, parts_per_mm))
}

// Whether two planters on one axis have no clay in the same place.
pub spec fn share_no_clay(a: Pose, b: Pose) -> Bool {
  opaque

  every ring: Ring { not (is_in_clay(ring, a) and is_in_clay(ring, b)) }
}

// Whether `upper` could sink by up to `air_mm`, and never have clay in the same place as `lower`.
pub spec fn could_sink(upper: Pose, lower: Pose, air_mm: Int) -> Bool {
  opaque

  every ring: Ring {
    every sunk in 0..=air_mm * ring.parts_per_mm {
      not (is_in_clay(ring, lower) and is_in_clay(Ring { ..ring, level: ring.level + sunk }, upper))
    }
  }
}

// If a slip above left a planter with no clay, anything would pass for sharing none.
pub proof fn every_planter_has_clay(pose: Pose) {
  claim not share_no_clay(pose, pose)

  up = if pose.is_upside_down { 2 * pose.planter.height_mm - 1 } else { 1 }
  prove is_in_clay(Ring { parts_per_mm: 2, level: 2 * pose.bottom_mm + up, diameter: 0 }, pose)
}

// ## Why it's enough to look at two levels

// What's left of `outer`'s hollow beside `inner`, times both heights.
spec fn spare(outer: Pose, inner: Pose, level: Int, parts_per_mm: Int) -> Int {
  walls = 2 * outer.planter.wall_mm * parts_per_mm * outer.planter.height_mm
  (outside(outer, level, parts_per_mm) - walls) * inner.planter.height_mm
    - outside(inner, level, parts_per_mm) * outer.planter.height_mm
}

pub spec fn is_in_hollow_at(outer: Pose, inner: Pose, level_mm: Int) -> Bool {
  from_base(outer, level_mm, 1) >= outer.planter.wall_mm and spare(outer, inner, level_mm, 1) >= 0
}

spec fn lowest_shared(a: Pose, b: Pose) -> Int { max(a.bottom_mm, b.bottom_mm) }

spec fn highest_shared(a: Pose, b: Pose) -> Int {
  min(a.bottom_mm + a.planter.height_mm, b.bottom_mm + b.planter.height_mm)
}

pub spec fn is_in_hollow(outer: Pose, inner: Pose) -> Bool {
  is_in_hollow_at(outer, inner, lowest_shared(outer, inner))
    and is_in_hollow_at(outer, inner, highest_shared(outer, inner))
}

pub proof fn two_levels_are_enough(a: Pose, b: Pose) {
  claim if highest_shared(a, b) <= lowest_shared(a, b) or is_in_hollow(a, b) or is_in_hollow(b, a) {
    share_no_clay(a, b)
  }

  prove every ring: Ring {
    if is_in_clay(ring, a) and is_in_clay(ring, b) {
      lowest_shared(a, b) < highest_shared(a, b)
        and not is_in_hollow(a, b)
        and not is_in_hollow(b, a)
    }
  } by {
    shared_clay_is_not_in_hollow(a, b, ring)
    shared_clay_is_not_in_hollow(b, a, ring)  // Either one may be the outer.
  }
}

proof fn shared_clay_is_not_in_hollow(outer: Pose, inner: Pose, ring: Ring) {
  require is_in_clay(ring, outer) and is_in_clay(ring, inner)
  claim lowest_shared(outer, inner) < highest_shared(outer, inner)
    and not is_in_hollow(outer, inner)

  if is_in_hollow(outer, inner) { clay_stays_in_hollow(outer, inner, ring) }
}

// Whether the ring is clear of the planter's floor, and no wider than its hollow.
spec fn is_ring_in_hollow(ring: Ring, pose: Pose) -> Bool {
  Ring { parts_per_mm, level, diameter } = ring
  wall = pose.planter.wall_mm * parts_per_mm
  from_base(pose, level, parts_per_mm) >= wall
    and (diameter + 2 * wall) * pose.planter.height_mm <= outside(pose, level, parts_per_mm)
}

proof fn clay_stays_in_hollow(outer: Pose, inner: Pose, ring: Ring) {
  require is_in_hollow(outer, inner) and is_in_clay(ring, inner)
  require lowest_shared(outer, inner) * ring.parts_per_mm
    <= ring.level
    <= highest_shared(outer, inner) * ring.parts_per_mm
  claim is_ring_in_hollow(ring, outer)

  Ring { parts_per_mm, level, diameter } = ring
  (low, high) = (lowest_shared(outer, inner), highest_shared(outer, inner))
  start = spare(outer, inner, 0, 1)
  slope = spare(outer, inner, 1, 0)
  spare_is_linear(outer, inner, low, 1)
  spare_is_linear(outer, inner, high, 1)
  spare_is_linear(outer, inner, level, parts_per_mm)
  line_stays_up(start, slope, low, high, level, parts_per_mm)
  walls = 2 * outer.planter.wall_mm * parts_per_mm * outer.planter.height_mm
  if outside(outer, level, parts_per_mm) - walls < diameter * outer.planter.height_mm {
    fractions_in_order(
      outside(outer, level, parts_per_mm) - walls,
      outer.planter.height_mm,
      diameter,
      outside(inner, level, parts_per_mm),
      inner.planter.height_mm,
    )
  }
}

proof fn spare_is_linear(outer: Pose, inner: Pose, level: Int, parts_per_mm: Int) {
  claim spare(outer, inner, level, parts_per_mm)
    == spare(outer, inner, 0, 1) * parts_per_mm + spare(outer, inner, 1, 0) * level
}

// A line that's not below 0 at two levels isn't below 0 between them.
proof fn line_stays_up(start: Int, slope: Int, low: Int, high: Int, level: Int, parts_per_mm: Int) {
  require parts_per_mm > 0 and low * parts_per_mm <= level <= high * parts_per_mm
  require start + slope * low >= 0 and start + slope * high >= 0
  claim start * parts_per_mm + slope * level >= 0
}

// If a / b < between < c / d, then a / b < c / d.
proof fn fractions_in_order(a: Int, b: Int, between: Int, c: Int, d: Int) {
  require b > 0 and d > 0 and a < between * b and between * d < c
  claim a * d < c * b
}

// ## Why it's enough to look at where a cover would end up

// `raised` is where `inner` is, as seen from a cover that has sunk all the way. A cover's hollow
// only narrows towards its floor, so there was no less room on the way there.
pub proof fn sinking_all_the_way_is_enough(cover: Pose, inner: Pose, raised: Pose, air_mm: Int) {
  require cover.is_upside_down and raised.bottom_mm == inner.bottom_mm + air_mm
  require raised.planter == inner.planter and raised.is_upside_down == inner.is_upside_down
  claim if raised.bottom_mm + raised.planter.height_mm <= cover.bottom_mm
      or is_in_hollow(cover, raised) {
    could_sink(cover, inner, air_mm)
  }

  prove every ring: Ring {
    every sunk in 0..=air_mm * ring.parts_per_mm {
      if is_in_clay(ring, inner) and is_in_clay(Ring { ..ring, level: ring.level + sunk }, cover) {
        raised.bottom_mm + raised.planter.height_mm > cover.bottom_mm
          and not is_in_hollow(cover, raised)
      }
    }
  } by {
    hit = Ring { ..ring, level: ring.level + sunk }
    end = Ring { ..ring, level: ring.level + air_mm * ring.parts_per_mm }
    hit_on_the_way_is_not_in_hollow(cover, raised, hit, end)
  }
}

proof fn hit_on_the_way_is_not_in_hollow(cover: Pose, raised: Pose, hit: Ring, end: Ring) {
  require cover.is_upside_down and is_in_clay(hit, cover) and is_in_clay(end, raised)
  require hit.parts_per_mm == end.parts_per_mm
    and hit.diameter == end.diameter
    and hit.level <= end.level
  claim raised.bottom_mm + raised.planter.height_mm > cover.bottom_mm
    and not is_in_hollow(cover, raised)

  prove outside(cover, end.level, end.parts_per_mm) <= outside(cover, hit.level, end.parts_per_mm)

  if is_in_hollow(cover, raised) { clay_stays_in_hollow(cover, raised, end) }
}
