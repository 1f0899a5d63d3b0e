// A slow, plain plan, written from the rules. It uses the server's data types, and none of its
// functions.
import ./placement { Placement, Spot }
import ./planter { Planter, Pose }
import ./shelf { Shelf }

pub data Pot { planter: Planter, placement: Placement? = none, is_loaded: Bool = false }
pub data Model { shelves: Map<Int, Shelf>, pots: Map<Text, Pot> }

fn Model.support(self, id: Str) -> Text? {
  if @pots[id].placement is some(:piece(seat)) { seat.piece } else { none }
}

fn Model.is_cover(self, id: Str) -> Bool {
  @pots[id].placement is some(:piece(seat)) and seat.joint is :rim_to_rim
}

fn Model.stands(self, id: Str, depth: Int = 0) -> Bool {
  pot = @pots.get(id) else return false
  match pot.placement {
    none => false
    some(:shelf(spot)) => @shelves.has(spot.shelf)
    some(:piece(seat)) => {
      if depth > @pots.size or not @stands(seat.piece, depth + 1) { return false }
      if @is_cover(seat.piece) != (seat.joint is :base_to_base) { return false }
      (upper, lower) = (pot.planter, @pots[seat.piece].planter)
      walls = [upper.wall_mm, lower.wall_mm]
      match seat.joint {
        :nested => is_inside(@pose(id), @pose(seat.piece))
        :rim_to_rim => walls.all(wall => lower.rim_mm - wall <= upper.rim_mm <= lower.rim_mm + wall)
        :base_to_base => walls.all(wall => upper.base_mm <= lower.base_mm + wall)
      }
    }
  }
}

pub fn Model.unplace_what_floats(edit self) {
  for id in @pots.keys() {
    if not @stands(id) { @pots[id].placement = none }
  }
}

// Returns false unless a planned pot goes out, and an unplaced one comes in.
pub fn Model.swap(edit self, id: Str, spare: Str) -> Bool {
  going = copy @pots[id]
  if going.placement is none or going.is_loaded { return false }
  if not @pots.has(spare) or @pots[spare].placement is not none { return false }
  for _, edit pot in @pots {
    if edit pot.placement is some(:piece(seat)) and seat.piece == id { seat.piece = spare }
  }

  @pots[spare].placement = going.placement
  @pots[id].placement = none
  true
}

pub fn Model.placed(self) -> List<Text> {
  @pots.keys().filter(id => @pots[id].placement is not none)
}

// What has to be in the kiln before this piece: its support, and whatever couldn't be lowered in
// past it.
pub fn Model.goes_after(self, id: Str) -> List<Text> {
  support = @support(id) else return []
  [support] + @shut_in_by(id)
}

// This goes by the shapes alone, and not by what rests on what, as the server does.
pub fn Model.shut_in_by(self, id: Str) -> List<Text> {
  if not @is_cover(id) { return [] }
  cover = @pose(id)
  @placed().filter(other => {
    other != id
      and @spot(other) == @spot(id)
      and not @is_over(id, other)
      and has_clay_over(cover, @pose(other))
  })
}

pub fn Model.is_over(self, upper: Str, lower: Str) -> Bool {
  @support(upper) is some(below) and (below == lower or @is_over(below, lower))
}

pub fn Model.carried_g(self, id: Str) -> Int {
  @placed().filter(other => @is_over(other, id)).sum(other => @pots[other].planter.weight_g)
}

pub fn Model.pose(self, id: Str) -> Pose {
  (x_mm, y_mm) = @centre(id)
  Pose {
    planter: @pots[id].planter,
    x_mm,
    y_mm,
    bottom_mm: @bottom_mm(id),
    is_upside_down: @is_cover(id),
  }
}

fn Model.bottom_mm(self, id: Str) -> Int {
  some(:piece(seat)) = @pots[id].placement else return 0
  lower = @pots[seat.piece].planter
  @bottom_mm(seat.piece) + if seat.joint is :nested { lower.wall_mm } else { lower.height_mm }
}

fn Model.centre(self, id: Str) -> (Int, Int) {
  match @pots[id].placement else panic("only a placed piece has a centre") {
    :shelf(spot) => (spot.x_mm, spot.y_mm)
    :piece(seat) => {
      (x_mm, y_mm) = @centre(seat.piece)
      (x_mm + (seat.dx_mm else 0), y_mm + (seat.dy_mm else 0))
    }
  }
}

// The piece and all that carries it, from the shelf upwards.
fn Model.path_to(self, id: Str) -> List<Text> {
  var path = if @support(id) is some(below) { @path_to(below) } else { [] }
  path.push(id)
  path
}

// If two pieces are, or are held up by, two that stand in one planter, returns those.
pub fn Model.neighbours_under(self, a: Str, b: Str) -> (Text, Text)? {
  (to_a, to_b) = (@path_to(a), @path_to(b))
  for level in 0..min(to_a.size, to_b.size) {
    if to_a[level] == to_b[level] { continue }
    are_nested = [to_a[level], to_b[level]].all(
      id => @pots[id].placement is some(:piece(seat)) and seat.joint is :nested
    )
    return if are_nested { (to_a[level], to_b[level]) } else { none }
  }

  none
}

// The lowest planter that carries the piece, but whose base isn't under its centre.
pub fn Model.tips(self, id: Str) -> Text? {
  @path_to(id).first_where(lower => {
    between_centres_mm(@pose(id), @pose(lower)) > F64(@pots[lower].planter.base_mm) / 2.0
  })
}

// Where its stack stands.
pub fn Model.spot(self, id: Str) -> Spot {
  match @pots[id].placement else panic("only a placed piece has a spot") {
    :shelf(spot) => spot
    :piece(seat) => @spot(seat.piece)
  }
}

// Whether a cover that sank by 5 mm would hit anything but the pieces that hold it up. This too
// goes by the shapes alone.
fn Model.lacks_air(self, id: Str) -> Bool {
  @is_cover(id) and @placed().any(other => {
    other != id
      and @spot(other) == @spot(id)
      and not @is_over(id, other)
      and is_within_5_mm(@pose(id), @pose(other))
  })
}

pub type Fault = wrong_marks | no_room | too_heavy | lacks_air | tips

// The first kind of rule that the plan breaks, or none if it's safe.
pub fn Model.fault(self) -> Fault? {
  if @has_wrong_marks() { return :wrong_marks }
  if @lacks_room() { return :no_room }
  if @is_too_heavy() { return :too_heavy }
  if @placed().any(id => @lacks_air(id)) { return :lacks_air }
  if @placed().any(id => @tips(id) is not none) { return :tips }
  none
}

fn Model.has_wrong_marks(self) -> Bool {
  @pots.any((id, pot) => {
    pot.is_loaded
      and (pot.placement is none or @goes_after(id).any(other => not @pots[other].is_loaded))
  })
}

fn Model.lacks_room(self) -> Bool {
  placed = @placed()
  for index, id in placed {
    if not @is_within_shelf(id) { return true }
    if placed[..index].any(other => @are_in_the_way(id, other)) { return true }
  }

  false
}

fn Model.is_too_heavy(self) -> Bool {
  placed = @placed()
  if placed.any(id => @carried_g(id) > @pots[id].planter.limit_g) { return true }
  @shelves.any((number, shelf) => {
    placed.filter(id => @spot(id).shelf == number).sum(id => @pots[id].planter.weight_g)
      > shelf.limit_g
  })
}

fn Model.radius_mm(self, id: Str) -> F64 { F64(@pots[id].planter.rim_mm) / 2.0 }

fn Model.is_within_shelf(self, id: Str) -> Bool {
  (x_mm, y_mm) = @centre(id)
  shelf = @shelves[@spot(id).shelf]
  to_edges = [x_mm, y_mm, shelf.width_mm - x_mm, shelf.depth_mm - y_mm]
  to_edges.all(mm => F64(mm) >= @radius_mm(id))
    and shelf.headroom_mm - top_of(@pose(id)) >= shelf.gap_mm
}

fn Model.are_in_the_way(self, a: Str, b: Str) -> Bool {
  (here, there) = (@spot(a), @spot(b))
  if @neighbours_under(a, b) is not none and @between_rims_mm(a, b) < 0.0 { return true }
  if here == there { return shares_clay(@pose(a), @pose(b)) }
  here.shelf == there.shelf and @beyond_gap_mm(a, b) < 0.0
}

// As seen from above.
pub fn Model.between_rims_mm(self, a: Str, b: Str) -> F64 {
  between_centres_mm(@pose(a), @pose(b)) - @radius_mm(a) - @radius_mm(b)
}

// How much more air than the shelf's gap there is between two rims.
pub fn Model.beyond_gap_mm(self, a: Str, b: Str) -> F64 {
  @between_rims_mm(a, b) - F64(@shelves[@spot(a).shelf].gap_mm)
}

// ## Shapes
// A planter is cut into slices a millimetre thick, each of which is a ring of clay or a disc.

fn top_of(pose: Pose) -> Int { pose.bottom_mm + pose.planter.height_mm }

// The diameters between which there's clay, at the lower face (0) or the upper face (1) of a slice.
fn ring(pose: Pose, slice_mm: Int, face: Int) -> (F64, F64) {
  Planter { rim_mm, base_mm, height_mm, wall_mm, .. } = pose.planter
  up = slice_mm - pose.bottom_mm
  is_floor = if pose.is_upside_down { up >= height_mm - wall_mm } else { up < wall_mm }
  from_base = if pose.is_upside_down { height_mm - up - face } else { up + face }
  outside = F64(base_mm) + F64((rim_mm - base_mm) * from_base) / F64(height_mm)
  (if is_floor { 0.0 } else { outside - F64(2 * wall_mm) }, outside)
}

// Rounding mustn't turn a touch into an overlap.
const hair_mm = 0.000_000_1

pub fn between_centres_mm(a: Pose, b: Pose) -> F64 {
  (F64(a.x_mm - b.x_mm).powi(2) + F64(a.y_mm - b.y_mm).powi(2)).sqrt()
}

fn is_inside_at(inner: Pose, outer: Pose, slice_mm: Int) -> Bool {
  shift_mm = 2.0 * between_centres_mm(inner, outer)
  [0, 1].all(
    face => ring(inner, slice_mm, face).1 + shift_mm <= ring(outer, slice_mm, face).0 + hair_mm
  )
}

fn is_inside(inner: Pose, outer: Pose) -> Bool {
  for mm in inner.bottom_mm..min(top_of(inner), top_of(outer)) {
    if not is_inside_at(inner, outer, mm) { return false }
  }

  true
}

fn are_side_by_side_at(a: Pose, b: Pose, slice_mm: Int) -> Bool {
  shift_mm = 2.0 * between_centres_mm(a, b)
  [0, 1].all(face => ring(a, slice_mm, face).1 + ring(b, slice_mm, face).1 <= shift_mm + hair_mm)
}

pub fn shares_clay(a: Pose, b: Pose) -> Bool {
  for mm in max(a.bottom_mm, b.bottom_mm)..min(top_of(a), top_of(b)) {
    if not (is_inside_at(a, b, mm) or is_inside_at(b, a, mm) or are_side_by_side_at(a, b, mm)) {
      return true
    }
  }

  false
}

pub fn is_within_5_mm(upper: Pose, lower: Pose) -> Bool {
  [1, 2, 3, 4, 5].any(mm => shares_clay(upper, Pose { ..lower, bottom_mm: lower.bottom_mm + mm }))
}

// Whether `lower` would hit `upper` if it were lifted straight out, or lowered straight in.
pub fn has_clay_over(upper: Pose, lower: Pose) -> Bool {
  for bottom_mm in reverse lower.bottom_mm..top_of(upper) {
    if shares_clay(upper, Pose { ..lower, bottom_mm }) { return true }
  }

  false
}
