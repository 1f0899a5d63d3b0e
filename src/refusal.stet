// Why an edit can't be made. A case's name is the code that a client gets.
import json { Json }
import ./plan { max_pieces }

pub type Refusal =
  | not_found
  | too_many_pieces
  | out_of_date(piece: Text, version: Int, changed_by: Text)

// `pieces` has the ids of those that the message is about.
pub data Explanation { error: Text, message: Text, pieces: List<Text> }
pub Explanation is Json

fn explained(error: Str, message: Str, pieces: List<Text> = []) -> Explanation {
  Explanation { error, message, pieces }
}

pub fn Refusal.explanation(self) -> Explanation {
  match self {
    :not_found => explained("not_found", "not found")
    :too_many_pieces => explained("too_many_pieces", "The plan is full, at {max_pieces} pieces.")
    :out_of_date(piece, version, changed_by) => explained(
      "out_of_date",
      "This piece is now at version {version}, from {changed_by}. Look at it again first.",
      [piece],
    )
  }
}
