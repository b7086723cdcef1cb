// The routes by which technicians fetch what goes on a disk.

import error
import json { Json }
import server/http { Request, Response, SignedIn }
import server/page
import server/verbs { Verbs }
import ./access { Role }
import ./collection { Entry }
import ./edition { Assembly }
import ./pages
import ./state { database, State }

pub fn add_routes(edit router: http.Router<Text>) {
  router.read("GET /editions/:id/contents", list_contents)
  router.read("GET /editions/:id/pages/:path", send_page)
}

fn assembly_for(state: State, caller: SignedIn<Text>, id: Str) -> Frozen<Assembly> {
  access.permit_copying(state.editions.get(id), Role.of_rank(caller.role))
  state.assembly(id)
}

// Each `path` is relative to the edition's folder on the disk.
data PageView { path: Text, bytes: Int }
data FileView { path: Text, bytes: Int, source: Text }
data EntryView { id: Text, title: Text, subjects: List<Text>, page: PageView, file: FileView? }
data Contents is Json { total_bytes: Int, items: List<EntryView> }

fn list_contents(caller: SignedIn<Text>, request: Request, id: Str) -> Contents {
  database.read(request, state => {
    assembly = assembly_for(state, caller, id)
    items = assembly.collection.entries.map(entry => view_of(state, entry))
    Contents { total_bytes: assembly.collection.bytes, items: items.sorted_by(it => it.id[..]) }
  })
}

fn view_of(state: State, entry: Entry) -> EntryView {
  saved = state.revision(entry.revision)
  EntryView {
    id: entry.id,
    title: saved.draft.title,
    subjects: saved.draft.subjects,
    page: PageView { path: pages.path_of(entry.id), bytes: entry.page_bytes },
    file: saved.draft.file.map(file => {
      FileView { path: file.path(entry.id), bytes: entry.file_bytes, source: file.source }
    }),
  }
}

fn send_page(caller: SignedIn<Text>, request: Request, id: Str, path: Str) -> Response {
  html = database.read(request, state => {
    assembly = assembly_for(state, caller, id)
    entry = error.found(assembly.collection.entry(error.found(pages.id_in(path))))
    state.revision(entry.revision).page.rewritten(assembly.collection.ids)
  })

  page.sandboxed(request, 200, html)
}
