// The routes by which coordinators describe schools.

import error
import json { Json }
import server/http { Request, Response, SignedIn }
import server/verbs { Verbs }
import ./access { Coordinator }
import ./listing { Listing }
import ./names { Slug }
import ./school { School }
import ./state { database }

pub fn add_routes(edit router: http.Router<Text>) {
  router.read("GET /schools", list)
  router.read("GET /schools/:id", show)

  // allow(mass-assignment): a coordinator sets every field of a school.
  router.write("PUT /schools/:id", save)
}

data Summary is Json { id: Text, name: Text }

fn list(_: SignedIn<Text>, request: Request, wanted: listing.Wanted) -> Listing<Summary> {
  database.read(request, state => {
    rows = state.schools.all()
    Listing(rows.page(wanted.from, wanted.limit, (id, found) => Summary { id, name: found.name }))
  })
}

fn show(_: SignedIn<Text>, request: Request, id: Slug) -> School {
  database.read(request, state => error.found(state.schools.get(id)))
}

fn save(coordinator: Coordinator, request: Request, id: Slug, school: School) -> Response {
  database.write(request, coordinator.caller, (state, _) => {
    is_new = not state.schools.has(id)
    state.schools.put(id, school)
    http.json_of(if is_new { 201 } else { 200 }, school)
  })
}
