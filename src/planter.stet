// The shape of a planter, and how two of them go together.
//
// A planter is round, with straight sides that widen from its base to its rim. One that rests on
// another is centred on it, unless it's nested.
import json { Json }
import ./clay {
  apart_rims_are_enough, are_apart, could_sink, is_in_hollow, is_in_hollow_at, share_no_clay,
  sinking_all_the_way_is_enough, the_tighter_level_is_enough, two_levels_are_enough,
}
import ./circles { is_no_further_than }
import ./units { Distance, Length, Offset, Weight, WeightLimit }

// The rim and the base are outside diameters. The floor is as thick as the wall. The limit is the
// most that the planter may carry, apart from its own weight.
pub data Planter {
  rim_mm: Length,
  base_mm: Length,
  height_mm: Length,
  wall_mm: Length,
  weight_g: Weight,
  limit_g: WeightLimit,
}
  where base_mm <= rim_mm, "the base can't be wider than the rim",
    2 * wall_mm < base_mm and wall_mm < height_mm, "the wall is too thick to leave a hollow"

pub Planter is Json

// How a planter rests on another: upright on its floor, upside down on its rim, or upright on the
// base of one that's upside down.
pub type Joint = nested | rim_to_rim | base_to_base

// The air that a cover needs over all that it shuts in, whatever the shelf's gap is.
pub const cover_air_mm = 5

// A planter at some height above its shelf. Its centre is measured from the shelf's left edge and
// from its back edge.
pub data Pose { planter: Planter, x_mm: Int, y_mm: Int, bottom_mm: Size, is_upside_down: Bool }

pub fn Pose.on_shelf(planter: Planter, x_mm: Int, y_mm: Int) -> Pose {
  Pose { planter, x_mm, y_mm, bottom_mm: 0, is_upside_down: false }
}

pub fn Pose.top_mm(self) -> Int { @bottom_mm + @planter.height_mm }

// How wide a rim it has as a cover, or 0 if it's upright. Of the pieces that rest on one planter,
// a cover shuts in those for which this is less: what's nested, and any narrower cover.
pub fn Pose.cover_width_mm(self) -> Int {
  if @is_upside_down { @planter.rim_mm } else { 0 }
}

// Where `planter` would be if it rested on this one. The offsets are to the right and to the front.
pub fn Pose.seat(self, planter: Planter, joint: Joint, offsets: (Offset, Offset) = (0, 0)) -> Pose {
  bottom_mm = if joint is :nested { @bottom_mm + @planter.wall_mm } else { @top_mm() }
  (x_mm, y_mm) = (@x_mm + offsets.0, @y_mm + offsets.1)
  Pose { planter, x_mm, y_mm, bottom_mm, is_upside_down: joint is :rim_to_rim }
}

spec fn is_within_both_walls(excess_mm: Int, a: Planter, b: Planter) -> Bool {
  excess_mm <= a.wall_mm and excess_mm <= b.wall_mm
}

// Whether `support` would hold `planter` up, whatever the weights are, and wherever it stands.
pub spec fn would_hold(
  support: Pose,
  planter: Planter,
  joint: Joint,
  offsets: (Offset, Offset),
) -> Bool {
  opaque

  lower = support.planter
  support.is_upside_down == (joint is :base_to_base) and match joint {
    :rim_to_rim => is_within_both_walls(planter.rim_mm - lower.rim_mm, planter, lower)
      and is_within_both_walls(lower.rim_mm - planter.rim_mm, planter, lower)
    :base_to_base => is_within_both_walls(planter.base_mm - lower.base_mm, planter, lower)
    :nested => is_in_hollow(
      Pose { planter: lower, x_mm: 0, y_mm: 0, bottom_mm: 0, is_upside_down: false },
      Pose {
        planter,
        x_mm: offsets.0,
        y_mm: offsets.1,
        bottom_mm: lower.wall_mm,
        is_upside_down: false,
      },
    )
  }
}

pub fn Pose.can_seat(
  self,
  planter: Planter,
  joint: Joint,
  offsets: (Offset, Offset) = (0, 0),
) -> Bool {
  claim result == would_hold(self, planter, joint, offsets)

  // With this much between two diameters, half of the thinner wall still bears.
  slack = min(@planter.wall_mm, planter.wall_mm)
  match joint {
    :nested => {
      alone = Pose.on_shelf(@planter, 0, 0)
      not @is_upside_down and alone.surrounds(alone.seat(planter, joint, offsets))
    }
    :rim_to_rim => not @is_upside_down and (planter.rim_mm - @planter.rim_mm).abs() <= slack
    :base_to_base => @is_upside_down and planter.base_mm <= @planter.base_mm + slack
  }
}

// Whether two planters share some heights, with neither in the other's hollow, so that they can
// only be side by side. This doesn't look at whether they are. If one is over the other's centre,
// it's true just when they'd need the same space. They may touch.
pub fn Pose.must_stand_apart_from(self, other: Pose) -> Bool {
  claim result or share_no_clay(self, other)

  proof two_levels_are_enough(self, other)
  shares_heights = @bottom_mm < other.top_mm() and other.bottom_mm < @top_mm()
  shares_heights and not @surrounds(other) and not other.surrounds(self)
}

// Whether there's at least `gap_mm` between two planters' rims, as seen from above.
pub fn Pose.is_apart_from(self, other: Pose, gap_mm: Distance) -> Bool {
  claim result == are_apart(self, other, gap_mm)
  claim if result { share_no_clay(self, other) }

  proof apart_rims_are_enough(self, other, gap_mm)

  // Both sides are doubled and squared, so that nothing is rounded.
  (across, back) = (@x_mm - other.x_mm, @y_mm - other.y_mm)
  needed = @planter.rim_mm + other.planter.rim_mm + 2 * gap_mm
  4 * (across * across + back * back) >= needed * needed
}

// Whether this cover could sink by `cover_air_mm` without running into a piece that it shuts in.
pub fn Pose.has_air_over(self, inner: Pose) -> Bool {
  claim if result and @is_upside_down { could_sink(self, inner, cover_air_mm) }

  // The piece is raised instead, since a low cover would sink through its shelf.
  raised = Pose { ..inner, bottom_mm: inner.bottom_mm + cover_air_mm }
  proof if @is_upside_down {
    sinking_all_the_way_is_enough(self, inner, raised, cover_air_mm)
  }

  raised.top_mm() <= @bottom_mm or @surrounds(raised)
}

// Whether `inner` is in this one's hollow, at the heights that they share. Sides are straight, so
// there's least room at the lowest of those or at the highest.
fn Pose.surrounds(self, inner: Pose) -> Bool {
  claim result
    == (max(@bottom_mm, inner.bottom_mm) <= min(@top_mm(), inner.top_mm())
      and is_in_hollow(self, inner))

  (low, high) = (max(@bottom_mm, inner.bottom_mm), min(@top_mm(), inner.top_mm()))
  if high < low { return false }
  is_in_floor = @distance_from_base(if @is_upside_down { high } else { low }) < @planter.wall_mm
  if is_in_floor { return false }

  widens_faster =
    @widening_mm() * inner.planter.height_mm >= inner.widening_mm() * @planter.height_mm
  tightest_mm = if widens_faster { low } else { high }
  proof the_tighter_level_is_enough(self, inner, tightest_mm)
  @has_room_at(tightest_mm, inner)
}

fn Pose.has_room_at(self, level_mm: Int, inner: Pose) -> Bool {
  claim if @distance_from_base(level_mm) >= @planter.wall_mm {
    result == is_in_hollow_at(self, inner, level_mm)
  }

  hollow = @scaled_width_at(level_mm) - 2 * @planter.wall_mm * @planter.height_mm
  leeway = hollow * inner.planter.height_mm - inner.scaled_width_at(level_mm) * @planter.height_mm
  if inner.x_mm == @x_mm and inner.y_mm == @y_mm { return leeway >= 0 }

  // It can be off centre by half of what's left of the diameter.
  scale = 2 * @planter.height_mm * inner.planter.height_mm
  is_no_further_than((inner.x_mm - @x_mm) * scale, (inner.y_mm - @y_mm) * scale, leeway)
}

// How much wider its top is than its bottom.
fn Pose.widening_mm(self) -> Int {
  flare = @planter.rim_mm - @planter.base_mm
  if @is_upside_down { -flare } else { flare }
}

fn Pose.distance_from_base(self, level_mm: Int) -> Int {
  if @is_upside_down { @top_mm() - level_mm } else { level_mm - @bottom_mm }
}

// The outside diameter at a level, times the planter's height, so that nothing is rounded.
fn Pose.scaled_width_at(self, level_mm: Int) -> Int {
  flare = @planter.rim_mm - @planter.base_mm
  @planter.base_mm * @planter.height_mm + flare * @distance_from_base(level_mm)
}
