// Who may do what. A handler's first parameter is one of these callers.
import server/http

pub const master_role = 2

pub type Master = http.Staff<Text>
