// Who may do what. A handler's first parameter is one of these callers.
//
// Anyone can make an account, but it sees nothing until the kiln master admits them as a potter.
// The master can do all that a potter can.
import server/http
import server/verbs
import ./edits { Edit }

pub const visitor_role = 0
pub const potter_role = 1
pub const master_role = 2

pub type Potter = verbs.HasRole<Text, potter_role>
pub type Master = http.Staff<Text>

// The least role that may make an edit.
pub fn role_for(wanted: Edit) -> Int {
  match wanted {
    :set_shelf(..) | :remove_shelf(_) | :change_piece(_, _, :mark_loaded | :unmark) => master_role
    :add_piece(..) | :remove_piece(..) | :swap_piece(..) => potter_role
    :change_piece(_, _, :describe(_) | :place(_) | :unplace) => potter_role
  }
}
