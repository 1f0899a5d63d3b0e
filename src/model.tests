// A slow, plain plan, written from the rules. It uses the server's data types, and none of its
// functions.
//
// It has no geometry. It only knows the three sample planters, each of which is narrow enough to
// go anywhere inside a larger one, and spots that are far apart.
import ./placement { Placement }
import ./planter { Planter }

pub data Pot { planter: Planter, placement: Placement? = none, is_loaded: Bool = false }
pub data Model { shelves: Set<Int>, pots: Map<Text, Pot> }

pub const headroom_mm = 1_000
pub const shelf_limit_g = 30_000

fn Model.support(self, id: Str) -> Text? {
  if @pots[id].placement is some(:piece(seat)) { seat.piece } else { none }
}

fn Model.is_cover(self, id: Str) -> Bool {
  @pots[id].placement is some(:piece(seat)) and seat.joint is :rim_to_rim
}

fn Model.stands(self, id: Str, depth: Int = 0) -> Bool {
  pot = @pots.get(id) else return false
  match pot.placement {
    none => false
    some(:shelf(spot)) => @shelves.has(spot.shelf)
    some(:piece(seat)) => {
      if depth > @pots.size or not @stands(seat.piece, depth + 1) { return false }
      (upper, lower) = (pot.planter.rim_mm, @pots[seat.piece].planter.rim_mm)
      match seat.joint {
        :nested => not @is_cover(seat.piece) and upper < lower
        :rim_to_rim => not @is_cover(seat.piece) and upper == lower
        :base_to_base => @is_cover(seat.piece) and upper <= lower
      }
    }
  }
}

pub fn Model.unplace_what_floats(edit self) {
  for id in @pots.keys() {
    if not @stands(id) { @pots[id].placement = none }
  }
}

pub fn Model.placed(self) -> List<Text> {
  @pots.keys().filter(id => @pots[id].placement is not none)
}

// What has to be in the kiln before this piece: its support, and for a cover, all that it shuts in.
pub fn Model.goes_after(self, id: Str) -> List<Text> {
  support = @support(id) else return []
  [support] + @shut_in_by(id)
}

fn Model.shut_in_by(self, id: Str) -> List<Text> {
  if not @is_cover(id) { return [] }
  support = @support(id) else return []
  @placed().filter(other => @is_over(other, support) and other != id and not @is_over(other, id))
}

fn Model.is_over(self, upper: Str, lower: Str) -> Bool {
  @support(upper) is some(below) and (below == lower or @is_over(below, lower))
}

pub fn Model.carried_g(self, id: Str) -> Int {
  @placed().filter(other => @is_over(other, id)).sum(other => @pots[other].planter.weight_g)
}

pub fn Model.top_mm(self, id: Str) -> Int {
  height_mm = @pots[id].planter.height_mm
  some(:piece(seat)) = @pots[id].placement else return height_mm
  lower = @pots[seat.piece].planter
  sunk_mm = if seat.joint is :nested { lower.height_mm - lower.wall_mm } else { 0 }
  @top_mm(seat.piece) - sunk_mm + height_mm
}

fn Model.is_on_shelf(self, id: Str, number: Int) -> Bool {
  if @support(id) is some(below) { return @is_on_shelf(below, number) }
  @pots[id].placement is some(:shelf(spot)) and spot.shelf == number
}

pub fn Model.is_allowed(self) -> Bool {
  placed = @placed()
  for id, pot in @pots {
    if pot.placement is none {
      if pot.is_loaded { return false }
      continue
    }

    if @carried_g(id) > pot.planter.limit_g or @top_mm(id) > headroom_mm { return false }
    if placed.any(other => other != id and @pots[other].placement == pot.placement) { return false }
    if @shut_in_by(id).any(inner => @top_mm(inner) > @top_mm(id) - pot.planter.wall_mm) {
      return false
    }

    if pot.is_loaded and @goes_after(id).any(other => not @pots[other].is_loaded) { return false }
  }

  @shelves.all(number => {
    placed.filter(id => @is_on_shelf(id, number)).sum(id => @pots[id].planter.weight_g)
      <= shelf_limit_g
  })
}
