// Why an edit can't be made. A case's name is the code that a client gets.
import json { Json }
import ./plan { max_pieces }
import ./planter { Joint, cover_air_mm }

pub type Refusal =
  | not_found
  | too_many_pieces
  | out_of_date(piece: Text, version: Int, changed_by: Text)
  | no_such_shelf(shelf: Int)
  | no_such_support
  | support_unplaced(support: Text)
  | rests_on_itself(piece: Text, support: Text)
  | does_not_fit(piece: Text, support: Text, joint: Joint)
  | overhangs(piece: Text, shelf: Int)
  | too_tall(piece: Text, top_mm: Int, room_mm: Int)
  | collision(first: Text, second: Text)
  | too_close(piece: Text, cover: Text)
  | would_tip(piece: Text, carrier: Text)
  | overloaded(piece: Text, carried_g: Int, limit_g: Int)
  | shelf_overloaded(shelf: Int, carried_g: Int, limit_g: Int)
  | is_loaded(piece: Text)
  | not_loaded(piece: Text)
  | not_placed(piece: Text)
  | no_such_spare
  | spare_placed(spare: Text)
  | out_of_order(piece: Text, support: Text)
  | shut_in(piece: Text, cover: Text)

// `pieces` has the ids of those that the message is about.
pub data Explanation { error: Text, message: Text, pieces: List<Text> }
pub Explanation is Json

fn explained(error: Str, message: Str, pieces: List<Text> = []) -> Explanation {
  Explanation { error, message, pieces }
}

pub fn Refusal.explanation(self) -> Explanation {
  match self {
    :not_found => explained("not_found", "not found")
    :too_many_pieces => explained("too_many_pieces", "The plan is full, at {max_pieces} pieces.")
    :out_of_date(piece, version, changed_by) => explained(
      "out_of_date",
      "This piece is now at version {version}, from {changed_by}. Look at it again first.",
      [piece],
    )
    :no_such_shelf(shelf) => explained("no_such_shelf", "There's no shelf {shelf}.")
    :no_such_support => explained("no_such_support", "The plan has no such piece to rest on.")
    :support_unplaced(support) => explained(
      "support_unplaced",
      "This piece has to be placed before it can hold another.",
      [support],
    )
    :rests_on_itself(piece, support) => explained(
      "rests_on_itself",
      "A piece can't rest on itself, or on one that it carries.",
      [piece, support],
    )
    :does_not_fit(piece, support, joint) =>
      explained("does_not_fit", needs(joint), [piece, support])
    :overhangs(piece, shelf) =>
      explained("overhangs", "This piece would hang over the edge of shelf {shelf}.", [piece])
    :too_tall(piece, top_mm, room_mm) => explained(
      "too_tall",
      "This piece would reach {top_mm} mm, and its shelf has room for {room_mm} mm.",
      [piece],
    )
    :collision(first, second) =>
      explained("collision", "These pieces would be in each other's way.", [first, second])
    :too_close(piece, cover) => explained(
      "too_close",
      "A cover needs {cover_air_mm} mm of air over all that it shuts in.",
      [piece, cover],
    )
    :would_tip(piece, carrier) => explained(
      "would_tip",
      "A piece's centre has to be over the base of every planter that carries it.",
      [piece, carrier],
    )
    :overloaded(piece, carried_g, limit_g) => explained(
      "overloaded",
      "This piece would carry {carried_g} g, and its limit is {limit_g} g.",
      [piece],
    )
    :shelf_overloaded(shelf, carried_g, limit_g) => explained(
      "shelf_overloaded",
      "Shelf {shelf} would carry {carried_g} g, and its limit is {limit_g} g.",
    )
    :is_loaded(piece) =>
      explained("is_loaded", "This piece is in the kiln, so it's fixed.", [piece])
    :not_loaded(piece) => explained("not_loaded", "This piece isn't marked as loaded.", [piece])
    :not_placed(piece) => explained("not_placed", "This piece has no place in the plan.", [piece])
    :no_such_spare => explained("no_such_spare", "The plan has no such piece to swap in.")
    :spare_placed(spare) =>
      explained("spare_placed", "A spare has to come from the unplaced list.", [spare])
    :out_of_order(piece, support) => explained(
      "out_of_order",
      "A piece goes into the kiln after its support, and comes out before it.",
      [piece, support],
    )
    :shut_in(piece, cover) => explained(
      "shut_in",
      "A piece goes into the kiln before its cover, and comes out after it.",
      [piece, cover],
    )
  }
}

table needs(joint: Joint) -> Str {
  :nested       => "To nest, the support has to be upright, with room inside for the piece."
  :rim_to_rim   => "To stack rim to rim, the support has to be upright, with a rim that matches."
  :base_to_base => "To stack base to base, the support has to be upside down, with a base as wide."
}
