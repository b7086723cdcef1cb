// The routes by which coordinators describe schools.

import error
import server/http { Request, Response, SignedIn }
import server/verbs { Verbs }
import ./access { Coordinator }
import ./names { Slug }
import ./school { School }
import ./state { database }

pub fn add_routes(edit router: http.Router<Text>) {
  router.read("GET /schools/:id", show)

  // allow(mass-assignment): a coordinator sets every field of a school.
  router.write("PUT /schools/:id", save)
}

fn show(_: SignedIn<Text>, request: Request, id: Slug) -> School {
  database.read(request, state => error.found(state.schools.get(id)))
}

fn save(coordinator: Coordinator, request: Request, id: Slug, school: School) -> Response {
  database.write(request, coordinator.caller, (state, _) => {
    is_new = not state.schools.has(id)
    state.schools.put(id, school)
    http.json_of(if is_new { 201 } else { 200 }, school)
  })
}
