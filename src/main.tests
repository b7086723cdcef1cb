// These tests run the real server on a simulated network, disk and clock.

import json { Json }
import runtime
import tasks
import server/access_test { Customer }
import server/request_search
import server/scenarios {
  Reply, TestClient, anonymous, as_user, checkpoint, kill, send_sigterm, start, wait,
}
import server/two_worlds

fn with_server(scene: fn()) {
  scenarios.run(main, settings: ["ADMIN_NAME=root", "ADMIN_PASSWORD=root password"], scene)
}

fn log_in(name: Str) -> TestClient {
  as_user(name)
    .with_login(anonymous().post("/login", "name={name}&password={name}+password", :form))
}

fn new_account(name: Str, role: Str) -> Text {
  json.object().put("name", name).put("password", "{name} password").put("role", role).finish()
}

fn hire(admin: TestClient, name: Str, role: Str) -> TestClient {
  expect admin.post("/staff", new_account(name, role)).status() == 201
  log_in(name)
}

// Staff

test "only an admin adds and removes staff, and removal ends their session" with scenarios {
  with_server(() => {
    admin = log_in("root")
    coordinator = hire(admin, "okello", "coordinator")
    expect coordinator.post("/staff", new_account("amina", "curator")).status() == 403
    expect admin.post("/staff", new_account("amina", "admin")).status() == 400
    expect admin.post("/staff", new_account("okello", "curator")).status() == 409

    id = admin.post("/staff", new_account("amina", "curator")).text_at("id")
    curator = log_in("amina")
    expect admin.get("/staff").int_at("staff.size") == 3
    expect curator.put("/schools/gulu", gulu).status() == 403
    expect coordinator.delete("/staff/{id}").status() == 403
    expect admin.delete("/staff/{id}").status() == 204
    expect curator.get("/schools/gulu").status() == 401
  })
}

test "staff replace the password that they were given" with scenarios {
  with_server(() => {
    technician = hire(log_in("root"), "tendo", "technician")
    change = `{"old_password":"tendo password","password":"known only to me"}`
    expect technician.post("/password", change).status() == 200
    expect anonymous().post("/login", "name=tendo&password=tendo+password", :form).status() == 401
    expect anonymous().post("/login", "name=tendo&password=known+only+to+me", :form).status() == 200
  })
}

fn login_status(name: Str) -> Int {
  anonymous().post("/login", "name={name}&password={name}+password", :form).status()
}

fn start_with_admin(name: Str, removing: Str) {
  start(["ADMIN_NAME={name}", "ADMIN_PASSWORD={name} password", "REMOVE_ADMIN={removing}"])
}

test "REMOVE_ADMIN removes an admin for good, once a new one has been added" with scenarios {
  with_server(() => {
    root = log_in("root")
    _ = hire(root, "tendo", "technician")
    for _ in 0..2 {
      start_with_admin("grace", removing: "root")
      expect root.get("/schools").status() == 401 and login_status("root") == 401
      staff = log_in("grace").get("/staff")
      expect staff.int_at("staff.size") == 2 and not staff.contains("root")
    }

    // The old settings don't bring them back.
    start_with_admin("root", removing: "")
    expect login_status("root") == 401
  })
}

test "REMOVE_ADMIN finds a name as a login does" with scenarios {
  with_server(() => {
    start_with_admin("ann@example.com", removing: "ROOT")
    expect login_status("root") == 401 and login_status("ann@example.com") == 200
    start_with_admin("grace", removing: "ann@example.com")
    expect login_status("ann@example.com") == 401
  })
}

test "the server fails to start, and removes nobody, if no admin would remain" with scenarios {
  with_server(() => {
    root = log_in("root")
    _ = hire(root, "okello", "coordinator")
    send_sigterm()

    // Neither of these adds an admin, since the name is taken.
    since = checkpoint()
    start_with_admin(each("root", "okello"), removing: "root")
    expect since.exit_codes() == [2] and since.was_logged("only admin")

    start_with_admin("root", removing: "")
    expect root.get("/staff").status() == 200 and login_status("root") == 200
  })
}

test "REMOVE_ADMIN only warns of a name that isn't an admin's" with scenarios {
  with_server(() => {
    technician = hire(log_in("root"), "tendo", "technician")
    since = checkpoint()
    start_with_admin("root", removing: each("tendo", "stranger"))
    expect since.was_logged("warning: REMOVE_ADMIN")
    expect technician.get("/schools").status() == 200 and login_status("tendo") == 200
    expect log_in("root").get("/staff").int_at("staff.size") == 2
  })
}

test "no route removes an admin" with scenarios {
  with_server(() => {
    start_with_admin("grace", removing: "")
    grace = log_in("grace")
    staff = grace.get("/staff")
    for at in 0..2 {
      expect grace.delete("/staff/{staff.text_at("staff.{at}.id")}").status() == 403
    }
  })
}

// Schools

const gulu = `{"name":"Gulu Primary","minimums":[{"subject":"maths","items":1}]}`

test "a school is saved, replaced, and outlasts a crash" with scenarios {
  with_server(() => {
    admin = log_in("root")
    expect admin.get("/schools/gulu").status() == 404
    expect admin.put("/schools/gulu", `{"name":"Gulu"}`).status() == 201
    expect admin.put("/schools/gulu", gulu).status() == 200

    kill()
    start([])
    expect admin.get("/schools/gulu").body == gulu
    expect admin.get("/schools").text_at("results.0.name") == "Gulu Primary"
    expect anonymous().get("/schools/gulu").status() == 401
  })
}

test "a school's minimums are positive, and name each subject once" with scenarios {
  with_server(() => {
    admin = log_in("root")
    expect admin.put("/schools/gulu", school_json([("maths", 0)])).status() == 400
    expect admin.put("/schools/gulu", school_json([("Maths", 1)])).status() == 400
    expect admin.put("/schools/gulu", school_json([("maths", 1), ("maths", 2)])).status() == 400
  })
}

// Items

type Sharing = any_school | schools(List<Text>) | nobody
Sharing is Json

data NewSharing is Json { sharing: Sharing }

data File { source: Text, extension: Text, bytes: Int }

// A field that's none is left out of the request.
data Draft is Json {
  title: Text = "T",
  sharing: Sharing = :any_school,
  body: Text? = none,
  subjects: List<Text>? = none,
  requires: List<Text>? = none,
  file: File? = none,
}

// The record of a pdf that has this many bytes.
fn resource(bytes: Int, title: Str = "Resource", source: Str = "shelf 1") -> Draft {
  Draft { title, file: File { source, extension: "pdf", bytes } }
}

// Saves a draft as a new item, with no `replaces`.
fn add_item(curator: TestClient, id: Str, draft: Draft) -> Reply {
  curator.put("/items/{id}", json.encode(draft))
}

const fractions = Draft {
  title: "Fractions",
  body: "Watch [[film|the film]], then read [[poem|a poem]].",
  subjects: ["maths"],
  requires: ["chart"],
}

test "a curator drafts, lists, replaces and removes items" with scenarios {
  with_server(() => {
    curator = hire(log_in("root"), "amina", "curator")
    expect add_item(curator, "fractions", fractions).status() == 201
    chart = add_item(curator, "chart", resource(5_000))
    expect 5_000 < chart.int_at("bytes") < 5_200  // Its page counts too.

    first = curator.get("/items?limit=1")
    expect first.text_at("results.0.id") == "chart"
    expect curator.get("/items?from={first.text_at("next")}").text_at("results.0.id") == "fractions"

    expect add_item(curator, "chart", resource(7)).status() == 409
    expect curator.put("/items/chart?replaces={chart.int_at("revision")}", json.encode(resource(7)))
        .status()
      == 200
    expect curator.get("/items/chart").int_at("draft.file.bytes") == 7
    expect curator.delete("/items/chart").status() == 204
    expect curator.get("/items/chart").status() == 404
  })
}

test "a draft needs its sharing, sound links and a size that isn't negative" with scenarios {
  with_server(() => {
    admin = log_in("root")
    expect admin.put("/items/a", `{"title":"A"}`).status() == 400
    unclosed = "Watch [[film|the film,[[ then read [[poem|a poem."
    expect add_item(admin, "a", Draft { ..fractions, body: unclosed }).text_at("error")
      == "bad_link"
    expect add_item(admin, "a", resource(-1)).status() == 400
    expect add_item(admin, "a", Draft {
      file: File { source: "shelf 1", extension: "../x", bytes: 1 },
    }).status() == 400

    expect admin.put("/items/a", `{"title":"A","sharing":{"schools":["gulu"]}}`).status() == 201
  })
}

test "when two curators replace the same revision, only one succeeds" with scenarios {
  with_server(() => {
    admin = log_in("root")
    path = "/items/chart?replaces={add_item(admin, "chart", resource(1)).int_at("revision")}"
    statuses = simulate(
      only: [],
      () => tasks.map_index(2, i => admin.put(path, json.encode(resource(i))).status()),
    )
    expect statuses.sorted() == [200, 409]
  })
}

// Editions

// Gulu's lesson on fractions requires a chart, and links to a large film and a short poem.
fn stock(coordinator: TestClient) {
  poem = Draft { title: "A poem", body: "Rain on the roof." }
  expect coordinator.put("/schools/gulu", gulu).status() == 201
  expect add_item(coordinator, "fractions", fractions).status() == 201
  expect add_item(coordinator, "chart", resource(5_000)).status() == 201
  expect add_item(coordinator, "film", resource(900_000)).status() == 201
  expect add_item(coordinator, "poem", poem).status() == 201
}

// The order has a `start_page` only if that's true.
fn assemble(
  coordinator: TestClient,
  budget: Int,
  school: Str = "gulu",
  start_page: Bool = false,
) -> Reply {
  var order = json.object().put("school", school).put("budget_bytes", budget)
  if start_page { order = order.put("start_page", true) }
  coordinator.post("/editions", order.finish())
}

test "each disk gets its own edition, and an unmet minimum is reported" with scenarios {
  with_server(() => {
    admin = log_in("root")
    stock(admin)
    expect assemble(admin, 1_000_000).int_at("item_count") == 4

    medium = assemble(admin, 10_000)
    expect medium.int_at("item_count") == 3 and medium.json_at("unmet_minimums") == "[]"

    small = assemble(admin, 1_000)
    expect small.int_at("item_count") == 1
    expect small.json_at("unmet_minimums") == `[{"subject":"maths","minimum":1,"included":0}]`
    expect assemble(admin, 0).int_at("total_bytes") == 0
    expect assemble(admin, -1).status() == 400
    expect assemble(admin, 1_000, "lira").text_at("error") == "unknown_school"
  })
}

test "a school's minimums are served in the order that it lists them" with scenarios {
  with_server(() => {
    admin = log_in("root")
    for subject in ["health", "maths"] {
      lesson = Draft { ..resource(5_000), subjects: [subject] }
      expect add_item(admin, subject, lesson).status() == 201
    }

    for (first, second) in [("health", "maths"), ("maths", "health")] {
      set_minimums(admin, [(first, 1), (second, 1)])
      unmet = assemble(admin, 6_000).json_at("unmet_minimums")
      expect unmet == "[\{\"subject\":\"{second}\",\"minimum\":1,\"included\":0}]"
    }
  })
}

// Two courses of 100 lessons, where each lesson has ten subjects and requires the one before it.
// Gulu wants 160 lessons on those subjects, and has 40 more minimums that share the search's limit.
fn stock_courses(coordinator: TestClient) {
  subjects = List.filled_by(50, at => "subject-{at}")
  set_minimums(coordinator, subjects.map(subject => (subject[..], 160)))

  for course in ["a", "b"] {
    for at in 0..100 {
      requires: List<Text> = if at == 0 { [] } else { ["{course}{at - 1}"] }
      lesson = Draft { title: "Lesson", subjects: copy subjects[..10], requires }
      expect add_item(coordinator, "{course}{at}", lesson).status() == 201
    }
  }
}

test "an edition says whether its search was complete or gave up" with scenarios {
  set_time_limit(120s)
  with_server(() => {
    admin = log_in("root")
    stock_courses(admin)
    whole = assemble(admin, 1_000_000)
    expect whole.int_at("item_count") == 200 and whole.json_at("is_search_complete") == "true"

    tight = assemble(admin, whole.int_at("total_bytes") * 3 / 4)
    expect tight.json_at("is_search_complete") == "false"
    expect admin.get("/editions/{tight.text_at("id")}").json_at("is_search_complete") == "false"
    expect admin.get("/editions").json_at("results.0.is_search_complete") == "false"
  })
}

test "a coordinator lists editions, sees what was unavailable, and discards one" with scenarios {
  with_server(() => {
    admin = log_in("root")
    stock(admin)
    expect admin.delete("/items/chart").status() == 204
    (first, second) = (assemble(admin, 10_000).text_at("id"), assemble(admin, 0).text_at("id"))
    expect admin.get("/editions/{first}/unavailable").json_at("items") == `["fractions"]`
    expect admin.get("/editions?school=gulu").text_at("results.0.id") == second
    expect admin.get("/editions?school=lira").int_at("results.size") == 0

    expect admin.delete("/editions/{second}").status() == 204
    expect admin.get("/editions/{second}").status() == 404
  })
}

test "a full server makes no edition, and still answers a repeat or a bad order" with scenarios {
  with_server(() => {
    admin = log_in("root")
    stock(admin)
    repeating = admin.with_header("idempotency-key", "first")
    id = assemble(repeating, 10_000).text_at("id")

    runtime.simulate_memory_shortage(true)
    refusal = assemble(admin, 10_000)
    expect refusal.status() == 507 and refusal.text_at("error") == "memory"
    expect assemble(repeating, 10_000).text_at("id") == id
    expect assemble(admin, 10_000, "lira").text_at("error") == "unknown_school"
    expect assemble(admin, 0, start_page: true).text_at("error") == "budget_too_small"
    expect admin.get("/editions").int_at("results.size") == 1

    runtime.simulate_memory_shortage(false)
    expect assemble(admin, 10_000).status() == 201
  })
}

// Releasing and loading

// Returns the path of a new draft.
fn drafted(coordinator: TestClient, budget: Int = 10_000, school: Str = "gulu") -> Text {
  "/editions/{assemble(coordinator, budget, school).text_at("id")}"
}

// Returns the path of a new released edition.
fn released(coordinator: TestClient, budget: Int, school: Str = "gulu") -> Text {
  path = drafted(coordinator, budget, school)
  expect coordinator.post("{path}/release", "").text_at("status") == "released"
  path
}

test "a technician gets an edition only once a coordinator has released it" with scenarios {
  with_server(() => {
    admin = log_in("root")
    (coordinator, technician) =
      (hire(admin, "okello", "coordinator"), hire(admin, "tendo", "technician"))
    stock(coordinator)
    path = drafted(coordinator)
    reads = ["", "/contents", "/pages/item-poem.html"].map(part => "{path}{part}")
    expect reads.all(read => coordinator.get(read).status() == 200)
    expect reads.all(read => technician.get(read).status() == 404)
    expect technician.get("/editions").int_at("results.size") == 0
    expect technician.post("{path}/release", "").status() == 403

    assembled_at = coordinator.get(path).text_at("assembled_at")
    wait(1h)
    release = coordinator.post("{path}/release", "")
    expect release.text_at("assembled_at") == assembled_at
      and release.is_time_near("released_at", 0s)
    expect reads.all(read => technician.get(read).status() == 200)
    expect technician.get("/editions").int_at("results.size") == 1
    expect coordinator.post("{path}/release", "").body == release.body
    expect coordinator.delete(path).status() == 409
  })
}

test "a technician can't tell that there's a draft" with scenarios {
  two_worlds.run(with_server, worlds => {
    admin = log_in("root")
    technician = hire(admin, "tendo", "technician")
    stock(admin)
    _ = released(admin, 10_000)
    draft = worlds.secretly(
      owner: admin,
      outsiders: [technician, anonymous()],
      () => assemble(admin, 1_000_000),
    )

    expect technician.delete("/items/film").status() == 403
    expect technician.put("/items/film/sharing", `{"sharing":"nobody"}`).status() == 403
    worlds.also_get([
      "/editions?limit=1",
      "/editions?school=gulu&limit=1",
      "/editions/{draft.text_at("id")}/pages/item-film.html",
    ])
  })
}

test "what a technician fetches adds up to the total, and has no dead links" with scenarios {
  with_server(() => {
    admin = log_in("root")
    stock(admin)
    path = released(admin, 10_000)
    contents = admin.get("{path}/contents")
    expect contents.json_at("items.0.file")
      == `{"path":"files/item-chart.pdf","bytes":5000,"source":"shelf 1"}`

    var total = 5_000
    for at in 0..contents.int_at("items.size") {
      size = admin.get("{path}/pages/{contents.text_at("items.{at}.page.path")}").bytes().size
      expect size == contents.int_at("items.{at}.page.bytes")
      total += size
    }

    expect total == contents.int_at("total_bytes") and total <= 10_000

    lesson = admin.get("{path}/pages/item-fractions.html").body
    expect lesson.contains(`Watch the film, then read <a href="item-poem.html">a poem</a>.`)
    expect lesson.contains(`<a href="item-chart.html">Resource</a>`)
    expect admin.get("{path}/pages/item-film.html").status() == 404
    expect admin.get("{path}/pages/poem").status() == 404
  })
}

// The query for an edit of the item's current revision.
fn edit_query(curator: TestClient, id: Str, recall: Bool = false) -> Text {
  "replaces={curator.get("/items/{id}").int_at("revision")}{if recall { "&recall=true" } else { "" }}"
}

fn replace_item(curator: TestClient, id: Str, draft: Draft, recall: Bool = false) -> Reply {
  curator.put("/items/{id}?{edit_query(curator, id, recall)}", json.encode(draft))
}

test "later edits and a crash leave a released edition as it was" with scenarios {
  with_server(() => {
    admin = log_in("root")
    stock(admin)
    path = released(admin, 10_000)
    reads = ["", "/contents", "/pages/item-fractions.html"].map(part => "{path}{part}")
    before = reads.map(read => admin.get(read).body)

    expect replace_item(admin, "chart", chart_of(999_999, "another shelf")).status() == 200
    reworded = Draft { ..fractions, body: "See [[film|the film]], then read [[poem|a poem]]." }
    expect replace_item(admin, "fractions", reworded).status() == 200
    expect admin.put("/schools/gulu", `{"name":"Gulu"}`).status() == 200
    kill()
    start([])
    expect reads.map(read => admin.get(read).body) == before
  })
}

fn assemble_and_release(coordinator: TestClient) -> Bool {
  assembled = assemble(coordinator.with_header("idempotency-key", "first"), 10_000)
  assembled.end is :status(201)
    and coordinator.post("/editions/{assembled.text_at("id")}/release", "").end is :status(200)
}

test "whatever fails, an acknowledged release is kept, and a retry makes no second edition"
    with scenarios {
  with_server(() => {
    admin = log_in("root")
    stock(admin)
    if simulate(() => assemble_and_release(admin)) {
      expect admin.get("/editions").text_at("results.0.status") == "released"
    }

    expect assemble_and_release(admin)
    expect admin.get("/editions").int_at("results.size") == 1
  })
}

// Withdrawing a permission

fn share(curator: TestClient, id: Str, sharing: Sharing, recall: Bool = false) -> Reply {
  curator.put("/items/{id}/sharing?{edit_query(curator, id, recall)}", json.encode(NewSharing {
    sharing,
  }))
}

test "withdrawing a permission recalls just the editions that relied on it, for good"
    with scenarios {
  with_server(() => {
    admin = log_in("root")
    technician = hire(admin, "tendo", "technician")
    stock(admin)
    expect admin.put("/schools/lira", `{"name":"Lira"}`).status() == 201
    (with_chart, without_chart) = (released(admin, 10_000), released(admin, 1_000))
    for_lira = released(admin, 10_000, "lira")
    draft = drafted(admin)

    expect admin.delete("/items/chart").text_at("error") == "in_use"
    expect replace_item(
      admin,
      "chart",
      Draft { ..resource(5_000), sharing: :schools(["lira"]) },
      recall: true,
    ).status() == 200
    expect technician.get(with_chart).text_at("recalled_for") == "chart"
    expect technician.get("{without_chart}/contents").status() == 200
    expect technician.get("{for_lira}/contents").status() == 200
    expect assemble(admin, 10_000).int_at("item_count") == 1

    expect replace_item(admin, "chart", Draft { ..resource(5_000), sharing: :any_school }).status()
      == 200
    expect technician.get("{with_chart}/contents").status() == 410
    expect admin.get("{with_chart}/pages/item-poem.html").status() == 410
    expect admin.post("{draft}/release", "").text_at("error") == "recalled"
    expect technician.get(draft).status() == 404
  })
}

// At 5,000 bytes, it takes 5,123 bytes with its page.
fn chart_of(bytes: Int = 5_000, source: Str = "master/chart.pdf") -> Draft {
  resource(bytes, "A", source)
}

// Runs a scene as the admin, once these items have been saved in order. Gulu has these minimums,
// and Lira has none.
fn with_library(items: [(Str, Draft)], minimums: [(Str, Int)] = [], scene: fn(TestClient)) {
  with_server(() => {
    admin = log_in("root")
    expect admin.put("/schools/gulu", school_json(minimums)).status() == 201
    expect admin.put("/schools/lira", `{"name":"Lira"}`).status() == 201
    for (id, draft) in items { expect add_item(admin, id, draft).status() == 201 }

    scene(admin)
  })
}

fn is_refused(reply: Reply, code: Str) -> Bool {
  reply.status() == 409 and reply.text_at("error") == code
}

test "a change of sharing is a new revision, and new editions go by it" with scenarios {
  with_library([("chart", chart_of())], admin => {
    curator = hire(admin, "amina", "curator")
    stale = edit_query(curator, "chart")
    withdrawn = share(curator, "chart", :nobody)
    expect withdrawn.status() == 200 and withdrawn.body == curator.get("/items/chart").body

    anyone = `{"sharing":"any_school"}`
    expect is_refused(
      curator.put("/items/chart?{stale}", json.encode(chart_of())),
      "stale_revision",
    )
    expect is_refused(curator.put("/items/chart/sharing?{stale}", anyone), "stale_revision")
    expect is_refused(curator.put("/items/chart/sharing", anyone), "stale_revision")

    empty = assemble(admin, 10_000)
    expect empty.int_at("item_count") == 0
    expect admin.get("/editions/{empty.text_at("id")}/unavailable").json_at("items") == `["chart"]`

    expect share(curator, "chart", :any_school).status() == 200
    expect assemble(admin, 10_000).int_at("total_bytes") == 5_123
    expect curator.get("/items").int_at("results.0.bytes") == 5_123
  })
}

test "a change of sharing needs a known item, a curator, and just the sharing" with scenarios {
  with_library([("chart", chart_of())], admin => {
    path = "/items/chart/sharing?{edit_query(admin, "chart")}"
    nobody = `{"sharing":"nobody"}`
    expect admin.put("/items/film/sharing", nobody).status() == 404
    expect admin.put(path.replace("chart", "film"), nobody).status() == 404
    expect hire(admin, "tendo", "technician").put(path, nobody).status() == 403
    expect admin.put(path, `{"sharing":"nobody","title":"A"}`).status() == 400
    expect admin.put(path, `{}`).status() == 400
  })
}

test "a withdrawal that races an assembly and a release leaves nothing to copy it from"
    with scenarios {
  with_server(() => {
    admin = log_in("root")
    stock(admin)
    draft = drafted(admin)
    query = edit_query(admin, "chart", recall: true)
    (route, withdrawal) = if each(true, false) {
      ("/items/chart", json.encode(Draft { ..resource(5_000), sharing: :nobody }))
    } else {
      ("/items/chart/sharing", `{"sharing":"nobody"}`)
    }

    replies = simulate(only: [], () => tasks.map_index(3, turn => match turn {
      0 => assemble(admin, 10_000)
      1 => admin.put("{route}?{query}", withdrawal)
      else => admin.post("{draft}/release", "")
    }))

    expect replies[0].status() == 201 or replies[0].text_at("error") == "library_changed"
    expect replies[1].status() == 200
    expect replies[2].status() == 200 or replies[2].text_at("error") == "recalled"
    editions = admin.get("/editions")
    for at in 0..editions.int_at("results.size") {
      id = editions.text_at("results.{at}.id")
      expect not admin.get("/editions/{id}/contents").contains("chart")
    }
  })
}

// Correcting a size

test "a larger file recalls the editions that counted a smaller one, for good" with scenarios {
  with_library([("chart", chart_of())], admin => {
    editions = [released(admin, 10_000), drafted(admin)]
    expect not admin.get(editions[0]).contains("recall")

    before = snapshot(admin)
    expect would_recall(replace_item(admin, "chart", chart_of(5_001)), 1)
    expect snapshot(admin) == before

    expect replace_item(admin, "chart", chart_of(5_001), recall: true).status() == 200
    expect replace_item(admin, "chart", chart_of(5_000)).status() == 200
    for path in editions {
      expect admin.get(path).text_at("recalled_for") == "chart"
      expect admin.get(path).text_at("recall_reason") == "size"
      for part in ["contents", "pages/item-chart.html"] {
        refusal = admin.get("{path}/{part}")
        expect refusal.status() == 410 and refusal.contains("larger")
        expect not refusal.contains("permission")
      }
    }

    expect is_refused(admin.post("{editions[1]}/release", ""), "recalled")
    expect assemble(admin, 10_000).int_at("total_bytes") == 5_123
  })
}

test "only a larger file at the source that an edition lists recalls it" with scenarios {
  with_library([("chart", chart_of())], admin => {
    path = released(admin, 10_000)
    no_file = Draft { title: "A" }
    for draft in [
      chart_of(4_000),
      chart_of(5_000),
      chart_of(999_999, "master/chart-2.pdf"),
      no_file,
    ] {
      expect replace_item(admin, "chart", draft).status() == 200
      expect admin.get("{path}/contents").json_at("items.0.file")
        == `{"path":"files/item-chart.pdf","bytes":5000,"source":"master/chart.pdf"}`
    }

    both = Draft { ..chart_of(999_999), sharing: :nobody }
    expect would_recall(replace_item(admin, "chart", chart_of(999_999)), 1)
    expect replace_item(admin, "chart", both, recall: true).status() == 200
    expect admin.get(path).text_at("recall_reason") == "permission"
    expect admin.get("{path}/contents").text_at("message").contains("permission")
  })
}

// Confirming a recall

fn would_recall(reply: Reply, count: Int) -> Bool {
  is_refused(reply, "would_recall") and reply.text_at("message").contains(" {count} released")
}

fn snapshot(coordinator: TestClient) -> List<Text> {
  ["/items/chart", "/editions"].map(path => copy coordinator.get(path).body)
}

test "a mistyped school recalls no released edition, and a draft needs no confirmation"
    with scenarios {
  with_library([("chart", chart_of())], admin => {
    stale = edit_query(admin, "chart")
    expect replace_item(admin, "chart", chart_of()).status() == 200
    for_gulu = [released(admin, 10_000), released(admin, 10_000)]
    for_lira = drafted(admin, school: "lira")
    before = snapshot(admin)

    typo: Sharing = :schools(["gullu", "lira"])
    whole = Draft { ..chart_of(), sharing: typo }
    query = edit_query(admin, "chart")
    for (route, body) in [
      ("chart", json.encode(whole)),
      ("chart/sharing", json.encode(NewSharing { sharing: typo })),
    ] {
      for unconfirmed in [
        "", "&recall=false", "&recall=", "&recall", "&recall=1", "&recall=maybe",
      ] {
        expect would_recall(admin.put("/items/{route}?{query}{unconfirmed}", body), 2)
      }

      expect is_refused(admin.put("/items/{route}?{stale}", body), "stale_revision")
    }

    with_bad_link = Draft { ..whole, body: "[[" }
    expect replace_item(admin, "chart", with_bad_link).text_at("error") == "bad_link"
    expect snapshot(admin) == before

    expect share(admin, "chart", :schools(["gulu"])).status() == 200
    expect admin.get(for_lira).text_at("status") == "recalled"
    expect for_gulu.all(path => admin.get(path).text_at("status") == "released")
  })
}

test "when a release races an unconfirmed withdrawal, only one of them succeeds" with scenarios {
  with_library([("chart", chart_of())], admin => {
    draft = drafted(admin)
    path = "/items/chart/sharing?{edit_query(admin, "chart")}"
    (release, withdrawal) = simulate(
      only: [],
      () => tasks.all(
        () => admin.post("{draft}/release", ""),
        () => admin.put(path, `{"sharing":"nobody"}`),
      ),
    )

    if release.status() == 200 {
      expect would_recall(withdrawal, 1) and admin.get("{draft}/contents").status() == 200
    } else {
      expect is_refused(release, "recalled") and withdrawal.status() == 200
    }
  })
}

// A school that changes

fn school_json(minimums: [(Str, Int)], name: Str = "Gulu") -> Text {
  listed = minimums.map(((subject, items)) => Minimum { subject, items })
  json.object().put("name", name).put("minimums", listed).finish()
}

data Minimum is Json { subject: Text, items: Int }

fn set_minimums(
  coordinator: TestClient,
  minimums: [(Str, Int)],
  name: Str = "Gulu",
  id: Str = "gulu",
) {
  expect coordinator.put("/schools/{id}", school_json(minimums, name)).status() < 300
}

test "a draft is released only against the minimums that it was assembled with" with scenarios {
  with_library([("chart", chart_of())], admin => {
    set_minimums(admin, [("maths", 1), ("health", 2)])
    path = drafted(admin)
    changes: List<List<(Str, Int)>> = [
      [("maths", 1), ("health", 3)],
      [("health", 2), ("maths", 1)],
      [("maths", 1), ("health", 2), ("art", 1)],
      [],
    ]

    for minimums in changes {
      set_minimums(admin, minimums)
      expect is_refused(admin.post("{path}/release", ""), "school_changed")
      expect admin.get(path).text_at("status") == "draft"
    }

    set_minimums(admin, [("maths", 1), ("health", 2)], name: "Gulu Primary")
    expect admin.post("{path}/release", "").json_at("unmet_minimums")
      == `[{"subject":"maths","minimum":1,"included":0},{"subject":"health","minimum":2,"included":0}]`

    set_minimums(admin, [("art", 1)])
    expect admin.post("{path}/release", "").status() == 200
    expect admin.get("{path}/contents").status() == 200
  })
}

test "a school's first minimum stops a draft, even after a restart" with scenarios {
  with_library([("chart", chart_of())], admin => {
    path = drafted(admin)
    set_minimums(admin, [("health", 1)])
    kill()
    start([])
    expect is_refused(admin.post("{path}/release", ""), "school_changed")

    expect share(admin, "chart", :nobody).status() == 200
    expect is_refused(admin.post("{path}/release", ""), "recalled")
  })
}

// Start pages

const art_and_maths: List<(Str, Int)> = [("art", 1), ("maths", 1)]

// Maths, science, health and a map, but no art.
fn four_items() -> List<(Str, Draft)> {
  [
    ("fractions", Draft { title: "Fractions", subjects: ["maths"], requires: ["chart"] }),
    ("chart", resource(5_000, "Chart")),
    ("soap", Draft { title: "Soap & water", subjects: ["science", "health"] }),
    ("map", Draft { title: "Map" }),
  ]
}

// Each link is a path and a label.
fn index_html(heading: Str, links: [(Str, Str)]) -> Text {
  "<!doctype html>\n<meta charset='utf-8'>\n<title>{heading}</title>\n<h1>{heading}</h1>\n"
    + links.map(((path, label)) => link_html(path, label)).join("")
}

fn link_html(path: Str, label: Str) -> Text { "<p><a href=\"{path}\">{label}</a></p>\n" }

fn five_pages() -> List<(Text, Text)> {
  [
    (
      "index.html",
      index_html("Gulu", [
        ("subject-maths.html", "maths"),
        ("subject-health.html", "health"),
        ("subject-science.html", "science"),
        ("other.html", "Other material"),
      ]),
    ),
    ("subject-maths.html", index_html("maths", [("item-fractions.html", "Fractions")])),
    ("subject-health.html", index_html("health", [("item-soap.html", "Soap &amp; water")])),
    ("subject-science.html", index_html("science", [("item-soap.html", "Soap &amp; water")])),
    ("other.html", index_html("Other material", [("item-map.html", "Map")])),
  ]
}

// Each index page that the edition lists, as it's sent.
fn index_pages(client: TestClient, edition: Str) -> List<(Text, Text)> {
  contents = client.get("{edition}/contents")
  List.filled_by(contents.int_at("index_pages.size"), at => {
    path = contents.text_at("index_pages.{at}.path")
    reply = client.get("{edition}/pages/{path}")
    expect reply.status() == 200 and reply.body.size == contents.int_at("index_pages.{at}.bytes")
    (path, reply.body)
  })
}

test "an edition with a start page has a list for each of its subjects, and counts them"
    with scenarios {
  with_library(four_items(), minimums: art_and_maths, admin => {
    summary = assemble(admin, 100_000, start_page: true)
    expect summary.int_at("item_count") == 4 and summary.int_at("total_bytes") == 6_230
    expect summary.json_at("unmet_minimums") == `[{"subject":"art","minimum":1,"included":0}]`
    expect summary.json_at("has_start_page") == "true"
      and summary.json_at("is_search_complete") == "true"
    expect admin.get("/editions").json_at("results.0.has_start_page") == "true"

    path = "/editions/{summary.text_at("id")}"
    expect index_pages(admin, path) == five_pages()
    expect five_pages().map(((_, html)) => html.size) == [264, 126, 130, 132, 132]
    expect admin.get("{path}/contents").int_at("total_bytes") == 6_230
    expect admin.get("{path}/pages/subject-art.html").status() == 404
  })
}

test "an edition has no index pages unless they're asked for" with scenarios {
  with_library(four_items(), minimums: art_and_maths, admin => {
    order = `{"school":"gulu","budget_bytes":100000,"start_page":false}`
    for summary in [assemble(admin, 100_000), admin.post("/editions", order)] {
      expect summary.int_at("total_bytes") == 5_446 and summary.json_at("has_start_page") == "false"
      path = "/editions/{summary.text_at("id")}"
      expect admin.get("{path}/contents").json_at("index_pages") == "[]"
      expect admin.get("{path}/pages/index.html").status() == 404
    }
  })
}

test "a budget that can't hold an empty start page is refused" with scenarios {
  with_server(() => {
    admin = log_in("root")
    set_minimums(admin, [("maths", 1)])
    expect add_item(admin, "sums", Draft { title: "Sums", subjects: ["maths"] }).status() == 201
    refusal = assemble(admin, 72, start_page: true)
    expect refusal.status() == 400 and refusal.text_at("error") == "budget_too_small"
    expect assemble(admin, 72, "lira", start_page: true).text_at("error") == "unknown_school"
    expect admin.get("/editions").int_at("results.size") == 0

    for budget in [73, 307] {
      empty = assemble(admin, budget, start_page: true)
      expect empty.int_at("item_count") == 0 and empty.int_at("total_bytes") == 73
      expect empty.int_at("unmet_minimums.size") == 1 and empty.json_at("has_start_page") == "true"
      expect index_pages(admin, "/editions/{empty.text_at("id")}")
        == [("index.html", index_html("Gulu", []))]
    }

    full = assemble(admin, 308, start_page: true)
    expect full.int_at("item_count") == 1 and full.int_at("total_bytes") == 308
    expect admin.get("/editions/{full.text_at("id")}/contents").json_at("index_pages")
      == `[{"path":"index.html","bytes":119},{"path":"subject-maths.html","bytes":116}]`

    // The name is counted as it's escaped.
    set_minimums(admin, [], name: "A & B")
    expect assemble(admin, 82, start_page: true).status() == 400
    expect assemble(admin, 83, start_page: true).int_at("total_bytes") == 83
  })
}

test "index pages name nothing that's left out, never change, and are refused as other pages are"
    with scenarios {
  with_library(four_items(), minimums: art_and_maths, admin => {
    technician = hire(admin, "tendo", "technician")
    exam = Draft { title: "Exam", subjects: ["exams"], sharing: :nobody }
    expect add_item(admin, "exam", exam).status() == 201
    path = "/editions/{assemble(admin, 100_000, start_page: true).text_at("id")}"
    expect index_pages(admin, path) == five_pages()
    expect technician.get("{path}/pages/index.html").status() == 404

    set_minimums(admin, [("art", 1), ("maths", 1)], name: "Gulu Primary")
    expect admin.post("{path}/release", "").status() == 200
    expect replace_item(admin, "soap", Draft { title: "Washing", subjects: ["art"] }).status()
      == 200
    set_minimums(admin, [], name: "Gulu Primary")
    kill()
    start([])
    expect index_pages(technician, path) == five_pages()
    for subject in ["exams", "art"] {
      expect technician.get("{path}/pages/subject-{subject}.html").status() == 404
    }

    expect share(admin, "map", :nobody, recall: true).status() == 200
    for (page, _) in five_pages() { expect technician.get("{path}/pages/{page}").status() == 410 }
  })
}

test "an assembly that races a new title lists the title that the item's own page has"
    with scenarios {
  with_library(four_items(), minimums: art_and_maths, admin => {
    route = "/items/map?{edit_query(admin, "map")}"
    renamed = json.encode(Draft { title: "Atlas" })
    (summary, _) = simulate(
      only: [],
      () => tasks.all(
        () => assemble(admin, 100_000, start_page: true),
        () => admin.put(route, renamed),
      ),
    )

    if summary.status() != 201 {
      expect is_refused(summary, "library_changed")
      return
    }

    path = "/editions/{summary.text_at("id")}"
    title = if admin.get("{path}/pages/item-map.html").contains("Atlas") { "Atlas" } else { "Map" }
    expect index_pages(admin, path)[4].1 == index_html("Other material", [("item-map.html", title)])
  })
}

// Attachments' titles

fn page_in(client: TestClient, edition: Reply, id: Str) -> Text {
  reply = client.get("/editions/{edition.text_at("id")}/pages/item-{id}.html")
  expect reply.status() == 200
  reply.body
}

// The page of an item that has only attachments. Each is an id and an escaped title.
fn lesson_html(title: Str, attachments: [(Str, Str)]) -> Text {
  index_html(title, [])
    + "<h2>Attachments</h2>\n"
    + attachments.map(((id, label)) => link_html("item-{id}.html", label)).join("")
}

test "a lesson shows a matrix, and a refusal says how to write one" with scenarios {
  body = "A = [[[[1, 2], [3, 4]]"
  with_library([("matrix", Draft { body })], admin => {
    saved = admin.get("/items/matrix")
    expect saved.text_at("draft.body") == body and saved.int_at("bytes") == 95
    page = page_in(admin, assemble(admin, 95), "matrix")
    expect page.size == 95 and page.ends_with("\n<p>A = [[1, 2], [3, 4]]</p>\n")

    refusal = add_item(admin, "other", Draft { body: "[[1, 2], [3, 4]]" })
    expect refusal.status() == 400 and refusal.text_at("error") == "bad_link"
    expect refusal.text_at("message").contains("[[[[")
  })
}

test "attachments are named by their titles, with a start page and without one" with scenarios {
  lesson = Draft {
    title: "Fractions",
    subjects: ["maths"],
    requires: ["p4-fig2", "moe-bk-17"],
    body: "Study the chart.",
  }

  items: List<(Str, Draft)> = [
    ("p4-fig2", resource(5_000, "Fraction chart")),
    ("moe-bk-17", resource(20_000, "Primary Maths 4")),
    ("fractions", lesson),
  ]

  with_library(items, admin => {
    for edition in [assemble(admin, 100_000), assemble(admin, 100_000, start_page: true)] {
      expect edition.int_at("item_count") == 3
      expect page_in(admin, edition, "fractions") == """
        <!doctype html>
        <meta charset='utf-8'>
        <title>Fractions</title>
        <h1>Fractions</h1>
        <p>Study the chart.</p>
        <h2>Attachments</h2>
        <p><a href="item-p4-fig2.html">Fraction chart</a></p>
        <p><a href="item-moe-bk-17.html">Primary Maths 4</a></p>

        """
    }

    // The titles take 13 bytes more than the ids. An edition counts that, and the item routes
    // don't.
    exact = assemble(admin, 25_545)
    expect exact.int_at("item_count") == 3 and exact.int_at("total_bytes") == 25_545
    expect assemble(admin, 25_544).int_at("item_count") == 2
    expect admin.get("/editions/{exact.text_at("id")}/contents").int_at("items.0.page.bytes") == 239
    expect admin.get("/items/fractions").int_at("bytes") == 226
    expect admin.get("/items").int_at("results.0.bytes") == 226
  })
}

test "an attachment's whole title is shown, escaped as on its own page" with scenarios {
  (title, label) = each(
    (`Soap & "water" <it's ŋ>`, "Soap &amp; &quot;water&quot; &lt;it&#39;s ŋ&gt;"),
    (" [[soap]]\n# Suds ", " [[soap]]\n# Suds "),
  )

  with_library(
    [("wash", Draft { title: "Washing", requires: ["soap"] }), ("soap", Draft { title })],
    admin => {
      edition = assemble(admin, 100_000)
      expect page_in(admin, edition, "wash") == lesson_html("Washing", [("soap", label)])
      expect page_in(admin, edition, "soap") == index_html(label, [])
    },
  )
}

test "a lesson shows a title that came after it, without being saved again" with scenarios {
  with_library([], admin => {
    saved = add_item(admin, "rivers", Draft { title: "Rivers", requires: ["map"] })
    expect add_item(admin, "map", Draft { title: "Map" }).status() == 201
    expect replace_item(admin, "map", Draft { title: "Map of Uganda" }).status() == 200
    expect page_in(admin, assemble(admin, 100_000), "rivers")
      == lesson_html("Rivers", [("map", "Map of Uganda")])
    expect admin.get("/items/rivers").body == saved.body
  })
}

test "links in a body keep their labels, even under a heading of Attachments" with scenarios {
  body = "See [[map]] or [[map|this]].\n# Attachments\n[[map]]"
  rivers = Draft { title: "Rivers", requires: ["map"], body }
  with_library([("rivers", rivers), ("map", Draft { title: "Map of Uganda" })], admin => {
    expect page_in(admin, assemble(admin, 100_000), "rivers") == index_html("Rivers", []) + """
      <p>See <a href="item-map.html">map</a> or <a href="item-map.html">this</a>.</p>
      <h2>Attachments</h2>
      <p><a href="item-map.html">map</a></p>
      <h2>Attachments</h2>
      <p><a href="item-map.html">Map of Uganda</a></p>

      """
  })
}

test "a page lists just what its item requires, in order, even if titles repeat" with scenarios {
  items: List<(Str, Draft)> = [
    ("quiz", Draft { title: "Quiz", requires: ["b", "a"] }),
    ("b", Draft { title: "Sheet" }),
    ("a", Draft { title: "Sheet", requires: ["key"] }),
    ("key", Draft { title: "Answers", requires: ["a", "key"] }),
  ]

  with_library(items, admin => {
    edition = assemble(admin, 100_000)
    expect page_in(admin, edition, "quiz") == lesson_html("Quiz", [("b", "Sheet"), ("a", "Sheet")])
    expect page_in(admin, edition, "a") == lesson_html("Sheet", [("key", "Answers")])
    expect page_in(admin, edition, "key")
      == lesson_html("Answers", [("a", "Sheet"), ("key", "Answers")])
    expect page_in(admin, edition, "b") == index_html("Sheet", [])
  })
}

test "an edition keeps the title that it was assembled with, and the next has the new one"
    with scenarios {
  with_library(four_items(), minimums: art_and_maths, admin => {
    first = assemble(admin, 100_000)
    expect replace_item(admin, "chart", Draft { title: "Fraction chart" }).status() == 200
    expect share(admin, "chart", :schools(["gulu"])).status() == 200
    second = assemble(admin, 100_000)
    kill()
    start([])
    for (edition, title) in [(first, "Chart"), (second, "Fraction chart")] {
      expect page_in(admin, edition, "fractions") == lesson_html("Fractions", [("chart", title)])
      expect page_in(admin, edition, "chart").contains("<h1>{title}</h1>")
    }
  })
}

test "an assembly that races an attachment's new title shows the one that heads its page"
    with scenarios {
  with_library(four_items(), minimums: art_and_maths, admin => {
    route = "/items/chart?{edit_query(admin, "chart")}"
    renamed = json.encode(Draft { title: "Wall chart" })
    (edition, _) = simulate(
      only: [],
      () => tasks.all(() => assemble(admin, 100_000), () => admin.put(route, renamed)),
    )

    if edition.status() != 201 {
      expect is_refused(edition, "library_changed")
      return
    }

    title = if page_in(admin, edition, "chart").contains("Wall") { "Wall chart" } else { "Chart" }
    expect page_in(admin, edition, "fractions") == lesson_html("Fractions", [("chart", title)])
  })
}

// The whole server, against a plain model

type Name = a | b | c
type Place = gulu | lira
type Shared = everywhere | only(Place) | nowhere
type Shelf = top | bottom
type Few = Int where 0 <= it <= 3

// A file takes a thousand bytes for each unit of `size`, and a disk two thousand.
data Edit {
  name: Name,
  shared: Shared,
  shelf: Shelf?,
  size: Few,
  is_maths: Bool,
  requires: Name?,
  link: Name,
}

type Action =
  | save(Edit, recall: Bool)
  | share(Name, Shared, recall: Bool)
  | remove(Name)
  | want_maths(Place, Few)
  | assemble(Place, disk: Few, has_start_page: Bool)
  | release(Few)
  | discard(Few)
  | crash

type Actions = List<Action> where it.size <= 12

data ModelItem { saved: Edit, title: Text }

// A file that's on no shelf has a source that no other revision has.
fn ModelItem.source(self) -> Text { @saved.shelf?.name else @title }

data ModelEdition {
  path: Text,
  school: Place,
  maths_wanted: Int,
  items: Map<Name, ModelItem>,

  // What each of its paths sent when it was assembled.
  sent: List<(Text, Text)>,
  is_released: Bool = false,
  recall: (Name, Text)? = none,
}

fn ModelEdition.is_recalled(self) -> Bool { @recall is not none }

// Why this save recalls the edition, if it does.
fn ModelEdition.recall_by(self, new: ModelItem) -> Text? {
  listed = try @items.get(new.saved.name)
  if @is_recalled() { return none }
  if not new.saved.shared.allows(@school) { return "permission" }
  if listed.source() == new.source() and listed.saved.size < new.saved.size { return "size" }
  none
}

data Model {
  items: Map<Name, ModelItem> = Map(),
  saves: Int = 0,
  revisions: Set<Int> = Set(),
  maths: Map<Place, Int> = Map(),
  editions: List<ModelEdition> = [],
}

fn Shared.allows(self, school: Place) -> Bool { self == :everywhere or self == :only(school) }

// No chain of requirements has more than three items.
fn Model.is_available(self, name: Name, school: Place, depth: Int = 3) -> Bool {
  Edit { shared, requires, .. } = (@items.get(name) else return false).saved
  required = requires else return shared.allows(school)
  shared.allows(school) and (depth == 1 or @is_available(required, school, depth - 1))
}

fn Shared.sharing(self) -> Sharing {
  match self {
    :everywhere => :any_school
    :only(school) => :schools([school.name])
    :nowhere => :nobody
  }
}

fn draft_of(new: ModelItem) -> Draft {
  ModelItem { saved, title } = new
  Draft {
    ..resource(1_000 * saved.size, title, new.source()),
    sharing: saved.shared.sharing(),
    body: "[[{saved.link.name}|More]]",
    subjects: if saved.is_maths { ["maths"] } else { List<Text>() },
    requires: if saved.requires is some(name) { ["{name.name}"] } else { List<Text>() },
  }
}

fn unmet(wanted: Int, items: Map<Name, ModelItem>) -> Text {
  included = items.count((_, it) => it.saved.is_maths)
  shortfall = json.object().put("subject", "maths").put("minimum", wanted).put("included", included)
  if included < wanted { "[{shortfall.finish()}]" } else { "[]" }
}

// The index pages of an edition of these items, each of whose titles ends in its own number.
fn index_of(items: Map<Name, ModelItem>) -> List<(Text, Text)> {
  var reached = items.keys().filter(name => items[name].saved.is_maths)
  for _ in 0..2 {
    reached += reached.filter_map(name => items[name].saved.requires)
  }

  in_order = items.keys().sorted_by(name => (items[name].title.size, items[name].title[..]))
  lists: List<(Str, Str, List<Name>)> = [
    ("subject-maths.html", "maths", in_order.filter(name => items[name].saved.is_maths)),
    ("other.html", "Other material", in_order.filter(name => not reached.has(name))),
  ]

  var start_page = index_html("Gulu Primary", []), others = List<(Text, Text)>()
  for (path, heading, names) in lists {
    if names.is_empty() { continue }
    start_page.add(link_html(path, heading))
    lines = names.map(name => link_html("item-{name.name}.html", items[name].title))
    others.push((path, index_html(heading, []) + lines.join("")))
  }

  others.insert(0, ("index.html", start_page))
  others
}

// Checks a new edition against the model's library, using only what's fetched.
fn Model.inspect(
  self,
  admin: TestClient,
  summary: Reply,
  school: Place,
  budget: Int,
  has_start_page: Bool,
) -> ModelEdition {
  path = "/editions/{summary.text_at("id")}"
  contents = admin.get("{path}/contents")
  names = List.filled_by(contents.int_at("items.size"), at => {
    Name.from_name(contents.text_at("items.{at}.id")) else panic("an unknown item is listed")
  })

  var sent = List<(Text, Text)>(), total = 0
  sent.push(("{path}/contents", contents.body))
  for at, name in names {
    ModelItem { saved, title } = @items[name]
    expect saved.shared.allows(school) and names.has(saved.requires else name)
    expect contents.text_at("items.{at}.title") == title
    expect contents.text_at("items.{at}.file.source") == @items[name].source()
    expect contents.json_at("items.{at}.subjects")
      == if saved.is_maths { `["maths"]` } else { "[]" }

    page_path = "{path}/pages/{contents.text_at("items.{at}.page.path")}"
    html = admin.get(page_path).body
    link = "<a href=\"item-{saved.link.name}.html\">More</a>"
    expect html.contains(
      "<h1>{title}</h1>\n<p>{if names.has(saved.link) { link } else { "More" }}</p>"
    )
    expect html.contains("href=\"{contents.text_at("items.{at}.file.path")}\"")
    expect html.cut_text("<h2>Attachments</h2>\n").1
      == saved.requires.map(it => link_html("item-{it.name}.html", @items[it].title))
    total += html.size + 1_000 * saved.size
    sent.push((page_path, html))
  }

  items = Map.of(names, name => (name, @items[name]))
  expect summary.json_at("has_start_page") == "{has_start_page}"
  expect index_pages(admin, path) == if has_start_page { index_of(items) } else { [] }
  for (page, html) in index_pages(admin, path) {
    total += html.size
    sent.push(("{path}/pages/{page}", html))
  }

  expect summary.int_at("total_bytes") == total and total <= budget
  expect summary.int_at("budget_bytes") == budget and summary.int_at("item_count") == names.size
  expect summary.json_at("unmet_minimums") == unmet(@maths[school], items)

  unavailable = Name.all.filter(name => @items.has(name) and not @is_available(name, school))
  expect admin.get("{path}/unavailable").json_at("items")
    == json.encode(unavailable.map(name => "{name.name}"))
  ModelEdition { path, school, maths_wanted: @maths[school], items, sent }
}

// A save by either route.
fn Model.save(edit self, admin: TestClient, new: ModelItem, is_confirmed: Bool, reply: Reply) {
  name = new.saved.name
  at_risk = @editions.count(it => it.is_released and it.recall_by(new) is not none)
  if at_risk > 0 and not is_confirmed {
    expect would_recall(reply, at_risk)
  } else {
    expect reply.status() == if @items.has(name) { 200 } else { 201 }
    expect @revisions.add(reply.int_at("revision"))
    @items[name] = new
    for edit it in @editions {
      if it.recall_by(new) is some(reason) { it.recall = (name, reason) }
    }
  }

  shown = admin.get("/items/{name.name}")
  expect shown.text_at("draft.title") == @items[name].title
  expect shown.json_at("draft.sharing") == json.encode(@items[name].saved.shared.sharing())
}

// Takes the action on the server and in the model.
fn Model.perform(edit self, admin: TestClient, action: Action) {
  match action {
    :save(saved, recall) => {
      @saves += 1
      (id, new) = (saved.name.name, ModelItem { saved, title: "Version {@saves}" })
      reply = if @items.has(saved.name) {
        replace_item(admin, id, draft_of(new), recall)
      } else {
        add_item(admin, id, draft_of(new))
      }

      @save(admin, new, recall, reply)
    }
    :share(name, shared, recall) => if @items.get(name) is some(was) {
      reply = share(admin, name.name, shared.sharing(), recall)
      @save(admin, ModelItem { ..was, saved: Edit { ..was.saved, shared } }, recall, reply)
    }
    :remove(name) => {
      is_in_use = @editions.any(it => it.items.has(name) and not it.is_recalled())
      expect admin.delete("/items/{name.name}").status()
        == if is_in_use { 409 } else if @items.has(name) { 204 } else { 404 }
      if not is_in_use { _ = @items.swap_remove(name) }
    }
    :want_maths(school, count) => {
      set_minimums(admin, [("maths", count + 1)], name: "Gulu Primary", id: school.name)
      @maths[school] = count + 1
    }
    :assemble(school, 0, true) => expect assemble(admin, 0, school.name, start_page: true)
        .text_at("error")
      == "budget_too_small"
    :assemble(school, disk, has_start_page) => {
      summary = assemble(admin, 2_000 * disk, school.name, has_start_page)
      assembled = @inspect(admin, summary, school, 2_000 * disk, has_start_page)
      @editions.insert(0, assembled)
    }
    :release(at) => if edit @editions.get(at) is some(it) {
      reply = admin.post("{it.path}/release", "")
      if it.is_recalled() {
        expect is_refused(reply, "recalled")
      } else if it.is_released {
        expect reply.status() == 200
      } else if it.maths_wanted != @maths[it.school] {
        expect is_refused(reply, "school_changed")
      } else {
        expect reply.status() == 200
        expect reply.json_at("unmet_minimums") == unmet(@maths[it.school], it.items)
        it.is_released = true
      }
    }
    :discard(at) => if @editions.get(at) is some(it) {
      expect admin.delete(it.path).status() == if it.is_released { 409 } else { 204 }
      if not it.is_released { @editions.remove(at) }
    }
    :crash => {
      kill()
      start([])
    }
  }
}

fn Model.compare(self, client: TestClient, sees_drafts: Bool) {
  visible = @editions.filter(it => it.is_released or sees_drafts)
  listed = client.get("/editions")
  expect listed.int_at("results.size") == visible.size
  for at, it in visible {
    expect "/editions/{listed.text_at("results.{at}.id")}" == it.path
    expect listed.text_at("results.{at}.school") == it.school.name
    expect listed.text_at("results.{at}.status")
      == if it.is_recalled() { "recalled" } else if it.is_released { "released" } else { "draft" }
    if it.recall is some((name, reason)) {
      expect listed.text_at("results.{at}.recalled_for") == name.name
      expect listed.text_at("results.{at}.recall_reason") == reason
    }
  }

  for it in @editions {
    expect client.get(it.path).status() == if visible.has(it) { 200 } else { 404 }
    status = if not visible.has(it) { 404 } else if it.is_recalled() { 410 } else { 200 }
    for (path, body) in it.sent {
      reply = client.get(path)
      expect reply.status() == status and (status != 200 or reply.body == body)
    }
  }
}

// Two editions of a small library, of which one is released.
fn opening_actions() -> List<Action> {
  first = Edit {
    name: :a,
    shared: :everywhere,
    shelf: :top,
    size: 1,
    is_maths: true,
    requires: :b,
    link: :c,
  }

  [
    :want_maths(:gulu, 0),
    :want_maths(:lira, 1),
    :save(first, recall: false),
    :save(Edit { ..first, name: :b, requires: none }, recall: false),
    :save(
      Edit { ..first, name: :c, shared: :only(:lira), requires: none, link: :a },
      recall: false,
    ),
    :assemble(:gulu, 3, has_start_page: true),
    :release(0),
    :assemble(:lira, 3, has_start_page: false),
  ]
}

test "the server agrees with a plain model of its editions" (actions: Actions) with scenarios {
  set_time_limit(120s)
  with_server(() => {
    admin = log_in("root")
    (technician, curator) = (hire(admin, "tendo", "technician"), hire(admin, "amina", "curator"))
    var model = Model {}
    for action in opening_actions() { model.perform(admin, action) }
    for action in actions {
      model.perform(admin, action)
      model.compare(admin, sees_drafts: true)
      model.compare(technician, sees_drafts: false)
      model.compare(curator, sees_drafts: false)
    }
  })
}

// Every route, including any that's added later

fn set_up_staff(name: Str) -> Customer {
  admin = log_in("root")
  coordinator = hire(admin, "{name}-coordinator", "coordinator")
  curator = hire(admin, "{name}-curator", "curator")
  technician = hire(admin, "{name}-technician", "technician")
  spare = admin.post("/staff", new_account("{name}-spare", "technician")).text_at("id")
  passwords =
    json.object().put("old_password", "{name}-spare password").put("password", "a new password")
  expect log_in("{name}-spare").post("/password", passwords.finish()).status() == 200
  expect admin.delete("/staff/{spare}").status() == 204

  expect coordinator.put("/schools/{name}", gulu).status() == 201
  expect add_item(curator, "{name}-chart", resource(5_000)).status() == 201
  expect add_item(curator, "{name}-film", resource(900_000)).status() == 201
  for sharing in [Sharing.nobody, :schools(["gulu"]), :any_school] {
    expect share(curator, "{name}-film", sharing, recall: true).status() == 200
  }

  path = released(coordinator, 20_000, name)
  expect technician.get("{path}/pages/item-{name}-chart.html").status() == 200
  expect assemble(coordinator, 20_000, name, start_page: true).status() == 201

  Customer {
    people: [admin, coordinator, curator, technician],
    refused: [
      (coordinator, "/staff/*"),
      (curator, "/staff/*"),
      (curator, "POST PUT DELETE /* except /items/* /login /logout /password"),
      (curator, "/editions/:id/unavailable"),
      (technician, "/staff/*"),
      (technician, "/items/*"),
      (technician, "POST PUT DELETE /* except /login /logout /password"),
      (technician, "/editions/:id/unavailable"),
    ],
  }
}

test "each route refuses strangers, and the roles that it isn't for" with scenarios {
  set_time_limit(5m)
  access_test.run(with_server, set_up_staff, [:shared("/*")])
}

test "no sequence of requests breaks a rule" (seed: request_search.Seed) with scenarios {
  request_search.run(with_server, seed, set_up_staff)
}
