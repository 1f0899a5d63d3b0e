// Who may do what. A handler's first parameter is one of these callers.
//
// Anyone can make an account, but it sees nothing until the kiln master admits them as a potter.
// The master can do all that a potter can.
import server/http
import server/verbs

pub const visitor_role = 0
pub const potter_role = 1
pub const master_role = 2

pub type Potter = verbs.HasRole<Text, potter_role>
pub type Master = http.Staff<Text>
