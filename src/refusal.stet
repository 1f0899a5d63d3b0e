// Why an edit can't be made. A case's name is the code that a client gets.
import json { Json }
import ./plan { max_pieces }

pub type Refusal =
  | not_found
  | too_many_pieces
  | out_of_date(piece: Text, version: Int, changed_by: Text)
  | overhangs(piece: Text, shelf: Int)
  | too_tall(piece: Text, top_mm: Int, room_mm: Int)
  | collision(first: Text, second: Text)
  | overloaded(piece: Text, carried_g: Int, limit_g: Int)
  | shelf_overloaded(shelf: Int, carried_g: Int, limit_g: Int)

// `pieces` has the ids of those that the message is about.
pub data Explanation { error: Text, message: Text, pieces: List<Text> }
pub Explanation is Json

fn explained(error: Str, message: Str, pieces: List<Text> = []) -> Explanation {
  Explanation { error, message, pieces }
}

pub fn Refusal.explanation(self) -> Explanation {
  match self {
    :not_found => explained("not_found", "not found")
    :too_many_pieces => explained("too_many_pieces", "The plan is full, at {max_pieces} pieces.")
    :out_of_date(piece, version, changed_by) => explained(
      "out_of_date",
      "This piece is now at version {version}, from {changed_by}. Look at it again first.",
      [piece],
    )
    :overhangs(piece, shelf) =>
      explained("overhangs", "This piece would hang over the edge of shelf {shelf}.", [piece])
    :too_tall(piece, top_mm, room_mm) => explained(
      "too_tall",
      "This piece would reach {top_mm} mm, and its shelf has room for {room_mm} mm.",
      [piece],
    )
    :collision(first, second) =>
      explained("collision", "These pieces would be in each other's way.", [first, second])
    :overloaded(piece, carried_g, limit_g) => explained(
      "overloaded",
      "This piece would carry {carried_g} g, and its limit is {limit_g} g.",
      [piece],
    )
    :shelf_overloaded(shelf, carried_g, limit_g) => explained(
      "shelf_overloaded",
      "Shelf {shelf} would carry {carried_g} g, and its limit is {limit_g} g.",
    )
  }
}
