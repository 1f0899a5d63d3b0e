// The record of one planter that's meant for this load.
import json { Json }
import ./placement { Placement }
import ./planter { Planter }

pub type Label = Text where 1 <= it.char_count() <= 100

// A label as it may be given now. One that an older version saved may be any Label.
pub type NewLabel = Label
  where is_fit_to_print(it), "can't be all white space, or have a control character or a line break"

// Whether a label names something, and keeps an instruction on one line.
pub fn is_fit_to_print(label: Str) -> Bool {
  chars = label.char_list()
  chars.any(char => not char.is_space())
    and chars.all(char => Int(char) is not (0..=0x1F | 0x7F..=0x9F | 0x2028 | 0x2029))
}

// What a potter says about a piece.
pub data Details { label: Label, planter: Planter }
pub Details is Json

// A piece that has lost its support is unplaced too, but remembers where it was.
pub type Status = unplaced | lost_support(Placement) | planned(Placement) | loaded(Placement)

// The version goes up with each change, and an edit has to name the one that its potter saw.
pub data Piece { details: Details, status: Status, version: Int, added_by: Text, changed_by: Text }

pub fn Piece.new(details: Details, potter: Str) -> Piece {
  Piece { details, status: :unplaced, version: 1, added_by: potter, changed_by: potter }
}

// Returns none if the piece is in the unplaced list.
pub fn Piece.placement(self) -> Placement? {
  // The code and its claims both call this, so only these would notice a mistake in it.
  claim if result is some(placement) {
    @status == :planned(placement) or @status == :loaded(placement)
  }

  claim if result is none { @status is :unplaced | :lost_support(_) }

  match @status {
    :planned(placement) | :loaded(placement) => placement
    :unplaced | :lost_support(_) => none
  }
}

pub fn Piece.note_change(edit self, potter: Str) {
  @version += 1
  @changed_by = potter
}
