// Planters and plans for the tests to share.
import ./piece { Details, Piece }
import ./placement { Placement, Seat, Spot }
import ./plan { Plan }
import ./planter { Joint, Planter }
import ./shelf { Shelf, ShelfNumber }
import ./units { Distance, Length, Offset, Weight, WeightLimit }

pub fn sized(
  rim_mm: Length,
  base_mm: Length,
  height_mm: Length,
  wall_mm: Length,
  weight_g: Weight = 700,
  limit_g: WeightLimit = 60_000,
) -> Planter {
  Planter { rim_mm, base_mm, height_mm, wall_mm, weight_g, limit_g }
}

pub const large = sized(400, 300, 300, 10, weight_g: 8_000, limit_g: 30_000)
pub const medium = sized(280, 200, 200, 8, weight_g: 3_000, limit_g: 10_000)
pub const small = sized(150, 100, 100, 5, weight_g: 500, limit_g: 2_000)

// Several pots and dishes fit side by side in a tub or a vat, and the lid fits both.
pub const a_tub = sized(900, 700, 500, 20, weight_g: 30_000)
pub const a_vat = sized(900, 700, 520, 25, weight_g: 32_000)
pub const a_lid = sized(900, 500, 200, 20)
pub const a_pot = sized(150, 100, 140, 8)
pub const a_dish = sized(400, 380, 60, 10)

// A tray is as wide as a foot's rim, and twice as wide as its base.
pub const a_foot = sized(400, 200, 300, 10)
pub const a_tray = sized(400, 400, 100, 10)

// Both can cover a large planter at once, with the narrow one under the wide one.
pub const narrow_cover = Planter { ..large, rim_mm: 390, base_mm: 200, height_mm: 100 }
pub const wide_cover = Planter { ..large, rim_mm: 410, base_mm: 410 }

pub const wide_shelf = Shelf {
  width_mm: 2_000,
  depth_mm: 1_000,
  headroom_mm: 1_000,
  limit_g: 200_000,
}

// Two tubs fit on this one.
pub const deep_shelf = Shelf {
  width_mm: 2_000,
  depth_mm: 1_200,
  headroom_mm: 1_200,
  limit_g: 500_000,
  gap_mm: 15,
}

pub fn at(shelf: ShelfNumber, x_mm: Distance, y_mm: Distance) -> Placement {
  :shelf(Spot { shelf, x_mm, y_mm })
}

pub fn on(piece: Str, joint: Joint) -> Placement { :piece(Seat { piece, joint }) }

pub fn inside(piece: Str, dx_mm: Offset, dy_mm: Offset) -> Placement {
  :piece(Seat { piece, joint: :nested, dx_mm, dy_mm })
}

// A plan with shelves 1 and 2, and with these pieces, whether or not they'd stand.
pub fn plan_of(pieces: [(Str, Planter, Placement)]) -> Plan {
  var plan = Plan { shelves: Map.of_pairs([(1, wide_shelf), (2, wide_shelf)]) }
  for (id, planter, placement) in pieces {
    plan.pieces[id] = Piece {
      ..Piece(Details { label: id, planter }, "ann"),
      status: :planned(placement),
    }
  }

  plan
}

// An older version could save this. The pot reaches the cover's floor.
pub fn touching_plan() -> Plan {
  pot = Planter { ..small, height_mm: 580, wall_mm: 10, weight_g: 1_000, limit_g: 0 }
  plan_of([
    ("bottom", large, at(1, 500, 500)),
    ("pot", pot, on("bottom", :nested)),
    ("cover", large, on("bottom", :rim_to_rim)),
    ("top", small, on("cover", :base_to_base)),
  ])
}
