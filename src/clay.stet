// Where a planter has clay, point by point. This is what the claims on fit and collisions mean, so
// it uses none of the code that it judges.
import ./circles {
  circles_scale, circles_widen, distances_add, is_in_or_on_circle, is_strictly_in_circle,
}
import ./planter { Planter, Pose }

// A place on a shelf, and a height above it. All are counted in parts of a millimetre, which can be
// as fine as you like.
pub spec data Point { parts_per_mm: Int, x: Int, y: Int, level: Int }

// How far a level is from the planter's base, towards its rim.
spec fn from_base(pose: Pose, level: Int, parts_per_mm: Int) -> Int {
  up = level - pose.bottom_mm * parts_per_mm
  if pose.is_upside_down { pose.planter.height_mm * parts_per_mm - up } else { up }
}

// The outside diameter goes evenly from the base's to the rim's. This is it times the height.
spec fn outside(pose: Pose, level: Int, parts_per_mm: Int) -> Int {
  Planter { rim_mm, base_mm, height_mm, .. } = pose.planter
  along = from_base(pose, level, parts_per_mm)
  rim_mm * along + base_mm * (height_mm * parts_per_mm - along)
}

// The same, inside the wall.
spec fn hollow(pose: Pose, level: Int, parts_per_mm: Int) -> Int {
  outside(pose, level, parts_per_mm)
    - 2 * pose.planter.wall_mm * parts_per_mm * pose.planter.height_mm
}

// How far the point is to the right of the planter's centre, and to the front of it. Each is
// doubled and times the height, to compare with those diameters.
spec fn across(pose: Pose, point: Point) -> Int {
  2 * (point.x - pose.x_mm * point.parts_per_mm) * pose.planter.height_mm
}

spec fn forward(pose: Pose, point: Point) -> Int {
  2 * (point.y - pose.y_mm * point.parts_per_mm) * pose.planter.height_mm
}

// Whether the point is within the planter's floor or its wall, and not just on their surface.
spec fn is_in_clay(point: Point, pose: Pose) -> Bool {
  Point { parts_per_mm, level, .. } = point
  (x, y) = (across(pose, point), forward(pose, point))
  along = from_base(pose, level, parts_per_mm)
  parts_per_mm > 0
    and 0 < along < pose.planter.height_mm * parts_per_mm
    and is_strictly_in_circle(x, y, outside(pose, level, parts_per_mm))
    and (along < pose.planter.wall_mm * parts_per_mm
      or not is_in_or_on_circle(x, y, hollow(pose, level, parts_per_mm)))
}

// Whether two planters on one shelf have no clay in the same place.
pub spec fn share_no_clay(a: Pose, b: Pose) -> Bool {
  opaque

  every point: Point { not (is_in_clay(point, a) and is_in_clay(point, b)) }
}

// Whether `upper` could sink by up to `air_mm`, and never have clay in the same place as `lower`.
pub spec fn could_sink(upper: Pose, lower: Pose, air_mm: Int) -> Bool {
  opaque

  every point: Point {
    every sunk in 0..=air_mm * point.parts_per_mm {
      not (is_in_clay(point, lower)
        and is_in_clay(Point { ..point, level: point.level + sunk }, upper))
    }
  }
}

// If a slip above left a planter with no clay, anything would pass for sharing none.
pub proof fn every_planter_has_clay(pose: Pose) {
  claim not share_no_clay(pose, pose)

  up = if pose.is_upside_down { 2 * pose.planter.height_mm - 1 } else { 1 }
  (x, y, level) = (2 * pose.x_mm, 2 * pose.y_mm, 2 * pose.bottom_mm + up)
  prove is_in_clay(Point { parts_per_mm: 2, x, y, level }, pose)
}

// ## Why it's enough to look at two rims from above

// Whether the centres are at least both rims' radiuses and the gap apart. This is in half
// millimetres, in which a radius is a whole number.
pub spec fn are_apart(a: Pose, b: Pose, gap_mm: Int) -> Bool {
  reach = a.planter.rim_mm + 2 * gap_mm + b.planter.rim_mm
  not is_strictly_in_circle(2 * b.x_mm - 2 * a.x_mm, 2 * b.y_mm - 2 * a.y_mm, reach)
}

pub proof fn apart_rims_are_enough(a: Pose, b: Pose, gap_mm: Int) {
  require gap_mm >= 0
  claim if are_apart(a, b, gap_mm) { share_no_clay(a, b) }

  prove every point: Point {
    if is_in_clay(point, a) and is_in_clay(point, b) { not are_apart(a, b, gap_mm) }
  } by {
    shared_clay_is_not_apart(a, b, gap_mm, point)
  }
}

proof fn shared_clay_is_not_apart(a: Pose, b: Pose, gap_mm: Int, point: Point) {
  require gap_mm >= 0 and is_in_clay(point, a) and is_in_clay(point, b)
  claim not are_apart(a, b, gap_mm)

  Point { parts_per_mm, x, y, .. } = point
  clay_is_within_the_rim(a, point)
  clay_is_within_the_rim(b, point)
  distances_add(
    2 * (x - a.x_mm * parts_per_mm),
    2 * (y - a.y_mm * parts_per_mm),
    a.planter.rim_mm * parts_per_mm,
    2 * (b.x_mm * parts_per_mm - x),
    2 * (b.y_mm * parts_per_mm - y),
    b.planter.rim_mm * parts_per_mm,
  )
  (dx, dy, rims) =
    (2 * b.x_mm - 2 * a.x_mm, 2 * b.y_mm - 2 * a.y_mm, a.planter.rim_mm + b.planter.rim_mm)
  circles_scale(dx, dy, rims, parts_per_mm)
}

proof fn clay_is_within_the_rim(pose: Pose, point: Point) {
  require is_in_clay(point, pose)

  spec x = 2 * (point.x - pose.x_mm * point.parts_per_mm)
  spec y = 2 * (point.y - pose.y_mm * point.parts_per_mm)
  spec rim = pose.planter.rim_mm * point.parts_per_mm
  claim is_strictly_in_circle(x, y, rim)

  height_mm = pose.planter.height_mm
  circles_widen(
    x * height_mm,
    y * height_mm,
    outside(pose, point.level, point.parts_per_mm),
    rim * height_mm,
  )
  circles_scale(x, y, rim, height_mm)  // The height cancels out.
}

// ## Why it's enough to look at two levels

// How much wider `outer`'s hollow is than `inner`, times both heights.
spec fn leeway(outer: Pose, inner: Pose, level: Int, parts_per_mm: Int) -> Int {
  hollow(outer, level, parts_per_mm) * inner.planter.height_mm
    - outside(inner, level, parts_per_mm) * outer.planter.height_mm
}

pub spec fn is_in_hollow_at(outer: Pose, inner: Pose, level_mm: Int) -> Bool {
  scale = 2 * outer.planter.height_mm * inner.planter.height_mm
  (x, y) = ((inner.x_mm - outer.x_mm) * scale, (inner.y_mm - outer.y_mm) * scale)
  from_base(outer, level_mm, 1) >= outer.planter.wall_mm
    and is_in_or_on_circle(x, y, leeway(outer, inner, level_mm, 1))
}

spec fn lowest_shared(a: Pose, b: Pose) -> Int { max(a.bottom_mm, b.bottom_mm) }

spec fn highest_shared(a: Pose, b: Pose) -> Int {
  min(a.bottom_mm + a.planter.height_mm, b.bottom_mm + b.planter.height_mm)
}

pub spec fn is_in_hollow(outer: Pose, inner: Pose) -> Bool {
  is_in_hollow_at(outer, inner, lowest_shared(outer, inner))
    and is_in_hollow_at(outer, inner, highest_shared(outer, inner))
}

pub proof fn two_levels_are_enough(a: Pose, b: Pose) {
  claim if highest_shared(a, b) <= lowest_shared(a, b) or is_in_hollow(a, b) or is_in_hollow(b, a) {
    share_no_clay(a, b)
  }

  prove every point: Point {
    if is_in_clay(point, a) and is_in_clay(point, b) {
      lowest_shared(a, b) < highest_shared(a, b)
        and not is_in_hollow(a, b)
        and not is_in_hollow(b, a)
    }
  } by {
    shared_clay_is_not_in_hollow(a, b, point)
    shared_clay_is_not_in_hollow(b, a, point)  // Either one may be the outer.
  }
}

proof fn shared_clay_is_not_in_hollow(outer: Pose, inner: Pose, point: Point) {
  require is_in_clay(point, outer) and is_in_clay(point, inner)
  claim lowest_shared(outer, inner) < highest_shared(outer, inner)
    and not is_in_hollow(outer, inner)

  if is_in_hollow(outer, inner) { clay_stays_in_hollow(outer, inner, point) }
}

// Whether the point is clear of the planter's floor, and within its hollow.
spec fn is_point_in_hollow(point: Point, pose: Pose) -> Bool {
  Point { parts_per_mm, level, .. } = point
  from_base(pose, level, parts_per_mm) >= pose.planter.wall_mm * parts_per_mm
    and is_in_or_on_circle(
      across(pose, point),
      forward(pose, point),
      hollow(pose, level, parts_per_mm),
    )
}

// From the outer centre to the inner one, and from there to the point, is no further than the
// hollow reaches.
proof fn clay_stays_in_hollow(outer: Pose, inner: Pose, point: Point) {
  require is_in_hollow(outer, inner) and is_in_clay(point, inner)
  require lowest_shared(outer, inner) * point.parts_per_mm
    <= point.level
    <= highest_shared(outer, inner) * point.parts_per_mm
  claim is_point_in_hollow(point, outer)

  Point { parts_per_mm, level, .. } = point
  (outer_mm, inner_mm) = (outer.planter.height_mm, inner.planter.height_mm)
  scale = 2 * outer_mm * inner_mm
  has_room_between(outer, inner, level, parts_per_mm)
  circles_scale(
    across(inner, point),
    forward(inner, point),
    outside(inner, level, parts_per_mm),
    outer_mm,
  )
  distances_add(
    across(inner, point) * outer_mm,
    forward(inner, point) * outer_mm,
    outside(inner, level, parts_per_mm) * outer_mm,
    (inner.x_mm - outer.x_mm) * scale * parts_per_mm,
    (inner.y_mm - outer.y_mm) * scale * parts_per_mm,
    leeway(outer, inner, level, parts_per_mm),
  )
  circles_scale(
    across(outer, point),
    forward(outer, point),
    hollow(outer, level, parts_per_mm),
    inner_mm,
  )
}

proof fn has_room_between(outer: Pose, inner: Pose, level: Int, parts_per_mm: Int) {
  require is_in_hollow(outer, inner) and parts_per_mm > 0
  require lowest_shared(outer, inner) * parts_per_mm
    <= level
    <= highest_shared(outer, inner) * parts_per_mm

  spec scale = 2 * outer.planter.height_mm * inner.planter.height_mm
  spec x = (inner.x_mm - outer.x_mm) * scale
  spec y = (inner.y_mm - outer.y_mm) * scale
  claim is_in_or_on_circle(
    x * parts_per_mm,
    y * parts_per_mm,
    leeway(outer, inner, level, parts_per_mm),
  )

  (low, high) = (lowest_shared(outer, inner), highest_shared(outer, inner))
  least = min(leeway(outer, inner, low, 1), leeway(outer, inner, high, 1))
  leeway_is_linear(outer, inner, low, 1)
  leeway_is_linear(outer, inner, high, 1)              // Both ends are on the line,
  leeway_is_linear(outer, inner, level, parts_per_mm)  // and so is this level.
  line_stays_up(
    leeway(outer, inner, 0, 1) - least,
    leeway(outer, inner, 1, 0),
    low,
    high,
    level,
    parts_per_mm,
  )
  circles_scale(x, y, least, parts_per_mm)
  circles_widen(
    x * parts_per_mm,
    y * parts_per_mm,
    least * parts_per_mm,
    leeway(outer, inner, level, parts_per_mm),
  )
}

// If `outer` widens upwards at least as fast as `inner`, there's least room at the bottom.
// Otherwise that's at the top.
pub proof fn the_tighter_level_is_enough(outer: Pose, inner: Pose, level_mm: Int) {
  spec low = lowest_shared(outer, inner)
  spec high = highest_shared(outer, inner)

  require low <= high and level_mm == if leeway(outer, inner, 1, 0) >= 0 { low } else { high }
  require min(from_base(outer, low, 1), from_base(outer, high, 1)) >= outer.planter.wall_mm

  claim is_in_hollow(outer, inner) == is_in_hollow_at(outer, inner, level_mm)

  leeway_is_linear(outer, inner, low, 1)
  leeway_is_linear(outer, inner, high, 1)  // So the slope says which has less.
  scale = 2 * outer.planter.height_mm * inner.planter.height_mm
  (x, y) = ((inner.x_mm - outer.x_mm) * scale, (inner.y_mm - outer.y_mm) * scale)
  circles_widen(
    x,
    y,
    leeway(outer, inner, level_mm, 1),
    leeway(outer, inner, low + high - level_mm, 1),
  )
}

proof fn leeway_is_linear(outer: Pose, inner: Pose, level: Int, parts_per_mm: Int) {
  claim leeway(outer, inner, level, parts_per_mm)
    == leeway(outer, inner, 0, 1) * parts_per_mm + leeway(outer, inner, 1, 0) * level
}

// A line that's not below 0 at two levels isn't below 0 between them.
proof fn line_stays_up(start: Int, slope: Int, low: Int, high: Int, level: Int, parts_per_mm: Int) {
  require parts_per_mm > 0 and low * parts_per_mm <= level <= high * parts_per_mm
  require start + slope * low >= 0 and start + slope * high >= 0
  claim start * parts_per_mm + slope * level >= 0
}

// ## Why it's enough to look at where a cover would end up

// `raised` is where `inner` is, as seen from a cover that has sunk all the way. A cover's hollow
// only narrows towards its floor, so there was no less room on the way there.
pub proof fn sinking_all_the_way_is_enough(cover: Pose, inner: Pose, raised: Pose, air_mm: Int) {
  require cover.is_upside_down and raised.bottom_mm == inner.bottom_mm + air_mm
  require raised.x_mm == inner.x_mm and raised.y_mm == inner.y_mm
  require raised.planter == inner.planter and raised.is_upside_down == inner.is_upside_down
  claim if raised.bottom_mm + raised.planter.height_mm <= cover.bottom_mm
      or is_in_hollow(cover, raised) {
    could_sink(cover, inner, air_mm)
  }

  prove every point: Point {
    every sunk in 0..=air_mm * point.parts_per_mm {
      if is_in_clay(point, inner)
          and is_in_clay(Point { ..point, level: point.level + sunk }, cover) {
        raised.bottom_mm + raised.planter.height_mm > cover.bottom_mm
          and not is_in_hollow(cover, raised)
      }
    }
  } by {
    hit = Point { ..point, level: point.level + sunk }
    end = Point { ..point, level: point.level + air_mm * point.parts_per_mm }
    hit_on_the_way_is_not_in_hollow(cover, raised, hit, end)
  }
}

proof fn hit_on_the_way_is_not_in_hollow(cover: Pose, raised: Pose, hit: Point, end: Point) {
  require cover.is_upside_down and is_in_clay(hit, cover) and is_in_clay(end, raised)
  require hit.parts_per_mm == end.parts_per_mm
    and hit.x == end.x
    and hit.y == end.y
    and hit.level <= end.level
  claim raised.bottom_mm + raised.planter.height_mm > cover.bottom_mm
    and not is_in_hollow(cover, raised)

  circles_widen(
    across(cover, end),
    forward(cover, end),
    hollow(cover, end.level, end.parts_per_mm),
    hollow(cover, hit.level, end.parts_per_mm),
  )

  if is_in_hollow(cover, raised) { clay_stays_in_hollow(cover, raised, end) }
}
