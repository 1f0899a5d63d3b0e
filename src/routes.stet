// The routes that read and edit the plan.
import server/http { Request, Response }
import server/verbs { Verbs }
import ./access { Master, Potter }
import ./shelf { Shelf, ShelfNumber }
import ./state { database }
import ./views { PlanView }

pub fn add_routes(edit router: http.Router<Text>) {
  router.read("GET /plan", show_plan)

  // allow(mass-assignment): the master gives every field of a shelf.
  router.write("PUT /shelves/:number", set_shelf)
}

fn show_plan(_: Potter, request: Request) -> PlanView {
  database.read(request, state => views.of_plan(state.shelves.all().to_map()))
}

fn set_shelf(master: Master, request: Request, number: ShelfNumber, shelf: Shelf) -> Response {
  database.write(request, master, (state, _) => {
    state.shelves.put(number, shelf)
    http.json_of(200, shelf)
  })
}
