// These tests try all of the real server's routes at once. Those on one subject are in scenes/.
import json
import server/access_test { Customer }
import server/request_search
import server/scenarios { anonymous }
import server/two_worlds
import ./samples { at, inside, large, medium, on, small, wide_shelf }
import ./scenes/helpers {
  add, admit, join, log_in, mark, place, send_swap, set_shelf, stand, with_server,
}

with scenarios

// ## Several callers, faults and outsiders

test "someone who hasn't been admitted can't tell what's in the plan" {
  two_worlds.run(with_server, worlds => {
    master = log_in("mira")
    (ann, visitor) = (admit(master, "ann"), join("vic"))
    _ = worlds.secretly(owner: ann, outsiders: [visitor, anonymous()], () => {
      expect set_shelf(master, 1, wide_shelf).status() == 200
      place(ann, add(ann, large), 1, at(1, 500, 500))
    })
  })
}

// Sends each route a request that works, for the next two tests to vary. Everyone shares the plan,
// so a "customer" is just a workshop, with a shelf of its own.
fn set_up_workshop(name: Str) -> Customer {
  (master, potter, visitor) = (log_in("mira"), admit(log_in("mira"), name), join("{name}-visitor"))
  number = 1 + master.get("/plan").int_at("shelves.size")
  for each_number in [number, 1_000] { _ = set_shelf(master, each_number, wide_shelf) }
  _ = master.delete("/shelves/1000")

  bottom = stand(potter, large, at(number, 500, 500))
  inner = stand(potter, medium, on(bottom, :nested))
  cover = stand(potter, large, on(bottom, :rim_to_rim))
  top = stand(potter, small, on(cover, :base_to_base))
  (cracked, spare) = (stand(potter, small, inside(inner, 10, -10)), add(potter, small))
  _ = send_swap(potter, cracked, 2, spare, 1)
  _ = place(potter, spare, 2, at(number, 1_500, 500))
  _ = potter.patch(
    "/pieces/{inner}?version=2",
    json.object().put("label", name).put("planter", medium).finish(),
  )
  _ = potter.delete("/pieces/{cover}/placement?version=2")
  _ = potter.delete("/pieces/{top}?version=3")

  // for the search to place
  for planter in [large, medium, small] { _ = add(potter, planter) }
  _ = mark(master, bottom)
  _ = mark(master, inner, 3)
  _ = master.delete("/pieces/{inner}/loaded?version=4")
  Customer {
    people: [master, potter],
    refused: [
      (visitor, "/* except /join /login /logout /healthz"),
      (
        potter,
        "/* except /join /login /logout /healthz /plan /pieces /pieces/:id /pieces/:id/placement"
          + " /pieces/:id/swap",
      ),
    ],
  }
}

test "each route refuses those who lack its role" {
  set_time_limit(5m)
  access_test.run(with_server, set_up_workshop, [:shared("/*")])
}

test "no sequence of requests breaks a rule, panics or gets a 500" (seed: request_search.Seed) {
  set_time_limit(5m)
  request_search.run(with_server, seed, set_up_workshop)
}
