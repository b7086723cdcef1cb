// The routes by which coordinators assemble, review and release editions.

import error
import json { Json }
import server/http { Created, Reply, Request, Response, SignedIn }
import server/verbs { Verbs }
import ./access { Coordinator, Role }
import ./collection { Shortfall }
import ./edition { Packed, RecallReason, Status }
import ./index
import ./item { ByteCount }
import ./listing { Listing }
import ./memory
import ./names { Slug }
import ./school { School }
import ./state { database, State }

pub fn add_routes(edit router: http.Router<Text>) {
  router.read("GET /editions", list)
  router.read("GET /editions/:id", show)
  router.read("GET /editions/:id/unavailable", list_unavailable)
  router.write("POST /editions/:id/release", release)
  router.write("DELETE /editions/:id", discard)

  // A full library whose items nearly all require each other takes seconds, and over 200 MB. Each
  // optional link takes up to 16 bytes more, and a library may have 200 million.
  router.with(http.Options { time_limit: 120s, cpu: 60s, memory: 4 << 30 }, group => {
    group.write("POST /editions", assemble)
  })
}

data Summary is Json {
  id: Text,
  school: Text,
  status: Status,
  assembled_at: Moment,
  released_at: Moment?,
  recalled_for: Text?,
  recall_reason: RecallReason?,
  budget_bytes: Int,
  total_bytes: Int,
  item_count: Int,
  unmet_minimums: List<Shortfall>,
  is_search_complete: Bool,
  has_start_page: Bool,
}

fn summary_of(state: State, id: Str) -> Summary {
  found = error.found(state.editions.get(id))
  assembly = state.assembly(id)
  Summary {
    id,
    school: found.school,
    status: found.status(),
    assembled_at: found.assembled_at,
    released_at: found.released_at,
    recalled_for: found.recalled_for,
    recall_reason: if found.status() is :recalled { found.recall_reason } else { none },
    budget_bytes: assembly.collection.budget,
    total_bytes: assembly.collection.bytes,
    item_count: assembly.collection.entries.size,
    unmet_minimums: assembly.collection.shortfalls,
    is_search_complete: assembly.is_search_complete,
    has_start_page: not assembly.collection.index_pages.is_empty(),
  }
}

data Filter is http.Query { school: Slug? = none }

// The newest comes first.
fn list(
  caller: SignedIn<Text>,
  request: Request,
  filter: Filter,
  wanted: listing.Wanted,
) -> Listing<Summary> {
  database.read(request, state => {
    Listing(state.editions.all().reversed().page(wanted.from, wanted.limit, (id, found) => {
      if not access.may_see(Role.of_rank(caller.role), found) { return none }
      if filter.school is some(school) and school != found.school { return none }
      summary_of(state, id)
    }))
  })
}

fn show(caller: SignedIn<Text>, request: Request, id: Str) -> Summary {
  database.read(request, state => {
    _ = access.visible_edition(state.editions.get(id), Role.of_rank(caller.role))
    summary_of(state, id)
  })
}

data Unavailable is Json { items: List<Text> }

fn list_unavailable(_: Coordinator, request: Request, id: Str) -> Unavailable {
  database.read(request, state => {
    _ = error.found(state.editions.get(id))
    Unavailable { items: state.assembly(id).unavailable }
  })
}

data Order is Json { school: Slug, budget_bytes: ByteCount, start_page: Bool = false }

fn Order.find_school(self, state: State) -> School {
  state.schools.get(@school) else fail error.with_field(
    error.bad_request("isn't a known school", code: "unknown_school"),
    "school",
  )
}

fn Order.check_budget(self, school: School) {
  if @start_page and @budget_bytes < index.start_page_size(school.name) {
    fail error.with_field(
      error.bad_request("can't hold even an empty start page", code: "budget_too_small"),
      "budget_bytes",
    )
  }
}

fn assemble(coordinator: Coordinator, request: Request, order: Order) -> Response {
  memory.refusing_if_short(() => {
    if memory.admits_editions() {
      chosen = choose(request, order)

      // What's in use now includes the edition.
      if memory.admits_editions() and memory.can_spare(chosen.listing_bytes) {
        return keep(coordinator, request, order, chosen.packed)
      }
    }

    // Whatever was chosen has been freed by now, which leaves the memory to answer.
    refuse_for_memory(coordinator, request, order)
  })
}

// `listing_bytes` is the memory to leave for sending its contents list.
data Chosen { packed: Packed, listing_bytes: Int }

fn choose(request: Request, order: Order) -> Chosen {
  // This can take too long for a change, which every other writer would have to wait for.
  database.read(request, state => {
    school = order.find_school(state)
    order.check_budget(school)
    start_page: Str? = if order.start_page { school.name } else { none }
    assembly = state.assemble(order.school, school.minimums, order.budget_bytes, start_page)
    Chosen { packed: Packed(assembly), listing_bytes: memory.listing_bytes(state.library()) }
  })
}

fn keep(coordinator: Coordinator, request: Request, order: Order, packed: Packed) -> Response {
  database.write(request, coordinator.caller, (state, tx) => {
    if not state.is_current(packed.assembly.collection, order.school) {
      fail error.conflict("a chosen item has just changed, so try again", code: "library_changed")
    }

    id = tx.new_id()
    state.add_edition(id, order.school, tx.now, packed)
    Created(summary_of(state, id)).respond()
  })
}

// A bad order gets its own answer even on a full server. This saves nothing, but goes through a
// write so that a repeat of an `idempotency-key` gets its first reply.
fn refuse_for_memory(coordinator: Coordinator, request: Request, order: Order) -> Response {
  database.write(request, coordinator.caller, (state, _) => {
    order.check_budget(order.find_school(state))
    fail memory.refusal()
  })
}

fn release(coordinator: Coordinator, request: Request, id: Str) -> Response {
  database.write(request, coordinator.caller, (state, tx) => {
    found = error.found(state.editions.get(id))
    match found.status() {
      :draft if state.has_school_changed(id, found.school) => fail error.conflict(
        "the school's minimums have changed, so assemble another",
        code: "school_changed",
      )
      :draft => state.release_edition(id, tx.now)
      :released => {}
      :recalled =>
        fail error.conflict("it has been recalled, so assemble another", code: "recalled")
    }

    http.json_of(200, summary_of(state, id))
  })
}

fn discard(coordinator: Coordinator, request: Request, id: Str) -> Response {
  database.write(request, coordinator.caller, (state, _) => {
    if error.found(state.editions.get(id)).released_at is not none {
      fail error.conflict("a released edition is kept", code: "already_released")
    }

    state.remove_edition(id)
    http.empty(204)
  })
}
