// The routes by which curators draft the library's items.

import error
import json { Json }
import server/http { Request, Response }
import server/saved_state { Tx }
import server/verbs { Verbs }
import ./access { Curator }
import ./item { Draft, Sharing }
import ./listing { Listing }
import ./names { Slug }
import ./pages
import ./state { database, State, WouldRecall }

pub fn add_routes(edit router: http.Router<Text>) {
  router.read("GET /items", list)
  router.read("GET /items/:id", show)
  router.write("DELETE /items/:id", remove)

  // This fits the largest draft, even if all of its text is written as JSON escapes.
  router.with(http.Options { max_body: 1 << 20 }, group => {
    // allow(mass-assignment): a curator sets every field of a draft.
    group.write("PUT /items/:id", save)
    group.write("PUT /items/:id/sharing", share)
  })
}

data Summary is Json { id: Text, title: Text, subjects: List<Text>, priority: Int, bytes: Int }

fn list(_: Curator, request: Request, wanted: listing.Wanted) -> Listing<Summary> {
  database.read(request, state => {
    Listing(state.items.all().page(wanted.from, wanted.limit, (id, revision) => {
      found = state.item_at(revision).saved
      Draft { title, subjects, priority, .. } = found.draft
      Summary { id, title, subjects, priority, bytes: found.bytes() }
    }))
  })
}

data ItemView is Json { id: Text, revision: Int, bytes: Int, draft: Draft }

fn view_of(state: State, id: Str) -> ItemView {
  revision = error.found(state.items.get(id))
  found = state.item_at(revision)
  draft = Draft { ..found.saved.draft, sharing: found.sharing() }
  ItemView { id, revision, bytes: found.saved.bytes(), draft }
}

fn show(_: Curator, request: Request, id: Slug) -> ItemView {
  database.read(request, state => view_of(state, id))
}

data SaveQuery is http.Query {
  // The revision that the curator began from, or none for a new item. Without it, someone who saved
  // an old copy could restore a permission that had been withdrawn.
  replaces: Int? = none,

  // "true" if they mean to recall released editions. A Bool would take other spellings too.
  recall: Text = "",
}

fn SaveQuery.may_recall(self) -> Bool { @recall == "true" }

fn unconfirmed(at_stake: WouldRecall) -> error.Error {
  error.conflict(
    "this would recall {at_stake.released} released edition(s) for good, so confirm it with recall=true",
    code: "would_recall",
  )
}

fn SaveQuery.check_revision(self, current: Int?) {
  if @replaces != current {
    fail error.conflict("`replaces` must be the item's current revision", code: "stale_revision")
  }
}

fn save(curator: Curator, request: Request, id: Slug, query: SaveQuery, draft: Draft) -> Response {
  database.write(request, curator.caller, (state, tx) => {
    current = state.items.get(id)
    query.check_revision(current)
    if current is none and state.items.size() >= item.max_items {
      fail error.conflict("the library holds at most {item.max_items} items", code: "library_full")
    }

    // If a withdrawal were refused for lack of memory, its editions would go on being copied.
    if state.item(id) is some(found) and found.sharing() != draft.sharing { tx.allow_when_full() }

    state.save_item(id, draft, query.may_recall()) catch failure {
      fail match failure {
        pages.BadLink(bad) => error.with_field(
          error.bad_request(
            "line {bad.line_number} has a malformed link (to show [[ as text, write [[[[)",
            code: "bad_link",
          ),
          "body",
        )
        WouldRecall(at_stake) => unconfirmed(at_stake)
      }
    }

    http.json_of(if current is none { 201 } else { 200 }, view_of(state, id))
  })
}

data NewSharing is Json { sharing: Sharing }

fn share(
  curator: Curator,
  request: Request,
  id: Slug,
  query: SaveQuery,
  new: NewSharing,
) -> Response {
  database.write(request, curator.caller, (state, tx) => {
    save_sharing(edit state, edit tx, id, query, new.sharing)
  }) catch error.Error(refusal) {
    is_long = new.sharing is :schools(ids) and ids.size > schools_per_step
    if refusal.status != 507 or is_long { fail refusal }
    share_in_steps(curator, id, query, new.sharing)
  }
}

fn save_sharing(
  edit state: State,
  edit tx: Tx,
  id: Slug,
  query: SaveQuery,
  sharing: Sharing,
) -> Response {
  query.check_revision(error.found(state.items.get(id)))
  tx.allow_when_full()
  state.share_item(id, sharing, query.may_recall()) catch at_stake { fail unconfirmed(at_stake) }
  http.json_of(200, view_of(state, id))
}

// When memory is full, the store lets one change add about 2,000 bytes. Either of these fits in
// that, even with the longest ids.
const recalls_per_step = 10
const schools_per_step = 20

// For a full server, where the recalls don't fit in one change. The sharing is saved last, so that
// it's never saved while an edition that it forbids can be fetched.
fn share_in_steps(curator: Curator, id: Slug, query: SaveQuery, sharing: Sharing) -> Response {
  loop {
    recalled = database.change(curator.caller, (state, tx) => {
      query.check_revision(error.found(state.items.get(id)))
      tx.allow_when_full()
      state.recall_ahead(id, sharing, query.may_recall(), recalls_per_step) catch at_stake {
        fail unconfirmed(at_stake)
      }
    })

    if recalled < recalls_per_step { break }
  }

  database.change(
    curator.caller,
    (state, tx) => save_sharing(edit state, edit tx, id, query, sharing),
  )
}

fn remove(curator: Curator, request: Request, id: Slug) -> Response {
  database.write(request, curator.caller, (state, _) => {
    if not state.items.has(id) { fail error.not_found() }

    // Removing it would have to recall them, which is too much to do by accident.
    if not state.editions_with(id).is_empty() {
      fail error.conflict("an edition has this item, so withdraw its sharing first", code: "in_use")
    }

    state.remove_item(id)
    http.empty(204)
  })
}
