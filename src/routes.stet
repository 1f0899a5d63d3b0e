// The routes that read and edit the plan.
import server/http { Request, Response }
import server/verbs { Verbs }
import ./access { Master }
import ./shelf { Shelf, ShelfNumber }
import ./state { database }

pub fn add_routes(edit router: http.Router<Text>) {
  // allow(mass-assignment): the master gives every field of a shelf.
  router.write("PUT /shelves/:number", set_shelf)
}

fn set_shelf(master: Master, request: Request, number: ShelfNumber, shelf: Shelf) -> Response {
  database.write(request, master, (state, _) => {
    state.shelves.put(number, shelf)
    http.json_of(200, shelf)
  })
}
