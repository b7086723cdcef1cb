// The routes by which technicians fetch what goes on a disk. Keep their logic in disk.stet, where
// the claims are.

import server/http { Request, Response, SignedIn }
import server/page
import server/verbs { Verbs }
import ./access { Role }
import ./disk { Contents }
import ./state { database }

pub fn add_routes(edit router: http.Router<Text>) {
  router.read("GET /editions/:id/contents", list_contents)
  router.read("GET /editions/:id/pages/:path", send_page)
}

fn list_contents(caller: SignedIn<Text>, request: Request, id: Str) -> Contents {
  database.read(request, state => disk.contents(state, Role.of_rank(caller.role), id))
}

fn send_page(caller: SignedIn<Text>, request: Request, id: Str, path: Str) -> Response {
  html = database.read(request, state => disk.page(state, Role.of_rank(caller.role), id, path))
  page.sandboxed(request, 200, html)
}
