// The requests that many scenes make.

import json
import server/scenarios { Reply, TestClient, anonymous, as_user }
import ./bodies { Draft, NewSharing, Sharing, school_json }

// Staff

pub fn log_in(name: Str) -> TestClient {
  as_user(name)
    .with_login(anonymous().post("/login", "name={name}&password={name}+password", :form))
}

pub fn new_account(name: Str, role: Str) -> Text {
  json.object().put("name", name).put("password", "{name} password").put("role", role).finish()
}

pub fn hire(admin: TestClient, name: Str, role: Str) -> TestClient {
  expect admin.post("/staff", new_account(name, role)).status() == 201
  log_in(name)
}

// Schools and items

pub fn set_minimums(
  coordinator: TestClient,
  minimums: [(Str, Int)],
  name: Str = "Gulu",
  id: Str = "gulu",
) {
  expect coordinator.put("/schools/{id}", school_json(minimums, name)).status() < 300
}

// Saves a draft as a new item, with no `replaces`.
pub fn add_item(curator: TestClient, id: Str, draft: Draft) -> Reply {
  curator.put("/items/{id}", json.encode(draft))
}

// The query for an edit of the item's current revision.
pub fn edit_query(curator: TestClient, id: Str, recall: Bool = false) -> Text {
  "replaces={curator.get("/items/{id}").int_at("revision")}{if recall { "&recall=true" } else { "" }}"
}

pub fn replace_item(curator: TestClient, id: Str, draft: Draft, recall: Bool = false) -> Reply {
  curator.put("/items/{id}?{edit_query(curator, id, recall)}", json.encode(draft))
}

pub fn share(curator: TestClient, id: Str, sharing: Sharing, recall: Bool = false) -> Reply {
  curator.put("/items/{id}/sharing?{edit_query(curator, id, recall)}", json.encode(NewSharing {
    sharing,
  }))
}

// Editions

// The order has a `start_page` only if that's true.
pub fn assemble(
  coordinator: TestClient,
  budget: Int,
  school: Str = "gulu",
  start_page: Bool = false,
) -> Reply {
  var order = json.object().put("school", school).put("budget_bytes", budget)
  if start_page { order = order.put("start_page", true) }
  coordinator.post("/editions", order.finish())
}

// Returns the path of a new draft.
pub fn drafted(coordinator: TestClient, budget: Int = 10_000, school: Str = "gulu") -> Text {
  "/editions/{assemble(coordinator, budget, school).text_at("id")}"
}

// Returns the path of a new released edition.
pub fn released(coordinator: TestClient, budget: Int, school: Str = "gulu") -> Text {
  path = drafted(coordinator, budget, school)
  expect coordinator.post("{path}/release", "").text_at("status") == "released"
  path
}

pub fn page_in(client: TestClient, edition: Reply, id: Str) -> Text {
  reply = client.get("/editions/{edition.text_at("id")}/pages/item-{id}.html")
  expect reply.status() == 200
  reply.body
}

// Each index page that the edition lists, as it's sent.
pub fn index_pages(client: TestClient, edition: Str) -> List<(Text, Text)> {
  contents = client.get("{edition}/contents")
  List.filled_by(contents.int_at("index_pages.size"), at => {
    path = contents.text_at("index_pages.{at}.path")
    reply = client.get("{edition}/pages/{path}")
    expect reply.status() == 200 and reply.body.size == contents.int_at("index_pages.{at}.bytes")
    (path, reply.body)
  })
}

// Refusals

pub fn is_refused(reply: Reply, code: Str) -> Bool {
  reply.status() == 409 and reply.text_at("error") == code
}

pub fn would_recall(reply: Reply, count: Int) -> Bool {
  is_refused(reply, "would_recall") and reply.text_at("message").contains(" {count} released")
}
