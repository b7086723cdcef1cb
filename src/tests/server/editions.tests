// Assembling, releasing and fetching editions.

import runtime
import server/scenarios { TestClient, anonymous, kill, start, wait }
import server/two_worlds
import /src/main { with_server }
import ./bodies { Draft, chart_of, fractions, resource }
import ./calls { add_item, assemble, drafted, hire, log_in, released, replace_item, set_minimums }
import ./set_ups { stock, with_library }

// Assembling

test "each disk gets its own edition, and an unmet minimum is reported" with scenarios {
  with_server(() => {
    admin = log_in("root")
    stock(admin)
    expect assemble(admin, 1_000_000).int_at("item_count") == 4

    medium = assemble(admin, 10_000)
    expect medium.int_at("item_count") == 3 and medium.json_at("unmet_minimums") == "[]"

    small = assemble(admin, 1_000)
    expect small.int_at("item_count") == 1
    expect small.json_at("unmet_minimums") == `[{"subject":"maths","minimum":1,"included":0}]`
    expect assemble(admin, 0).int_at("total_bytes") == 0
    expect assemble(admin, -1).status() == 400
    expect assemble(admin, 1_000, "lira").text_at("error") == "unknown_school"
  })
}

test "a school's minimums are served in the order that it lists them" with scenarios {
  with_server(() => {
    admin = log_in("root")
    for subject in ["health", "maths"] {
      lesson = Draft { ..resource(5_000), subjects: [subject] }
      expect add_item(admin, subject, lesson).status() == 201
    }

    for (first, second) in [("health", "maths"), ("maths", "health")] {
      set_minimums(admin, [(first, 1), (second, 1)])
      unmet = assemble(admin, 6_000).json_at("unmet_minimums")
      expect unmet == "[\{\"subject\":\"{second}\",\"minimum\":1,\"included\":0}]"
    }
  })
}

// Two courses of 100 lessons, where each lesson has ten subjects and requires the one before it.
// Gulu wants 160 lessons on those subjects, and has 40 more minimums that share the search's limit.
fn stock_courses(coordinator: TestClient) {
  subjects = List.filled_by(50, at => "subject-{at}")
  set_minimums(coordinator, subjects.map(subject => (subject[..], 160)))

  for course in ["a", "b"] {
    for at in 0..100 {
      requires: List<Text> = if at == 0 { [] } else { ["{course}{at - 1}"] }
      lesson = Draft { title: "Lesson", subjects: copy subjects[..10], requires }
      expect add_item(coordinator, "{course}{at}", lesson).status() == 201
    }
  }
}

test "an edition says whether its search was complete or gave up" with scenarios {
  set_time_limit(120s)
  with_server(() => {
    admin = log_in("root")
    stock_courses(admin)
    whole = assemble(admin, 1_000_000)
    expect whole.int_at("item_count") == 200 and whole.json_at("is_search_complete") == "true"

    tight = assemble(admin, whole.int_at("total_bytes") * 3 / 4)
    expect tight.json_at("is_search_complete") == "false"
    expect admin.get("/editions/{tight.text_at("id")}").json_at("is_search_complete") == "false"
    expect admin.get("/editions").json_at("results.0.is_search_complete") == "false"
  })
}

test "a coordinator lists editions, sees what was unavailable, and discards one" with scenarios {
  with_server(() => {
    admin = log_in("root")
    stock(admin)
    expect admin.delete("/items/chart").status() == 204
    (first, second) = (assemble(admin, 10_000).text_at("id"), assemble(admin, 0).text_at("id"))
    expect admin.get("/editions/{first}/unavailable").json_at("items") == `["fractions"]`
    expect admin.get("/editions?school=gulu").text_at("results.0.id") == second
    expect admin.get("/editions?school=lira").int_at("results.size") == 0

    expect admin.delete("/editions/{second}").status() == 204
    expect admin.get("/editions/{second}").status() == 404
  })
}

test "a full server makes no edition, and still answers a repeat or a bad order" with scenarios {
  with_server(() => {
    admin = log_in("root")
    stock(admin)
    repeating = admin.with_header("idempotency-key", "first")
    id = assemble(repeating, 10_000).text_at("id")

    runtime.simulate_memory_shortage(true)
    refusal = assemble(admin, 10_000)
    expect refusal.status() == 507 and refusal.text_at("error") == "memory"
    expect assemble(repeating, 10_000).text_at("id") == id
    expect assemble(admin, 10_000, "lira").text_at("error") == "unknown_school"
    expect assemble(admin, 0, start_page: true).text_at("error") == "budget_too_small"
    expect admin.get("/editions").int_at("results.size") == 1

    runtime.simulate_memory_shortage(false)
    expect assemble(admin, 10_000).status() == 201
  })
}

// Releasing and fetching

test "a technician gets an edition only once a coordinator has released it" with scenarios {
  with_server(() => {
    admin = log_in("root")
    (coordinator, technician) =
      (hire(admin, "okello", "coordinator"), hire(admin, "tendo", "technician"))
    stock(coordinator)
    path = drafted(coordinator)
    reads = ["", "/contents", "/pages/item-poem.html"].map(part => "{path}{part}")
    expect reads.all(read => coordinator.get(read).status() == 200)
    expect reads.all(read => technician.get(read).status() == 404)
    expect technician.get("/editions").int_at("results.size") == 0
    expect technician.post("{path}/release", "").status() == 403

    assembled_at = coordinator.get(path).text_at("assembled_at")
    wait(1h)
    release = coordinator.post("{path}/release", "")
    expect release.text_at("assembled_at") == assembled_at
      and release.is_time_near("released_at", 0s)
    expect reads.all(read => technician.get(read).status() == 200)
    expect technician.get("/editions").int_at("results.size") == 1
    expect coordinator.post("{path}/release", "").body == release.body
    expect coordinator.delete(path).status() == 409
  })
}

test "a technician pages through the released editions, newest first" with scenarios {
  with_library([], admin => {
    technician = hire(admin, "tendo", "technician")
    ids = List.filled_by(5, _ => assemble(admin, 1_000).text_at("id"))
    for at in [0, 2, 4] {
      expect admin.post("/editions/{ids[at]}/release", "").status() == 200
    }

    first = technician.get("/editions?limit=2")
    expect first.int_at("results.size") == 2
    expect first.text_at("results.0.id") == ids[4] and first.text_at("results.1.id") == ids[2]

    last = technician.get("/editions?limit=2&from={first.text_at("next")}")
    expect last.int_at("results.size") == 1 and last.text_at("results.0.id") == ids[0]
    expect last.json_at("next") == "null"

    for (limit, status) in [(0, 400), (1_000, 200), (1_001, 400)] {
      expect technician.get("/editions?limit={limit}").status() == status
    }
  })
}

test "a technician can't tell that there's a draft" with scenarios {
  two_worlds.run(with_server, worlds => {
    admin = log_in("root")
    technician = hire(admin, "tendo", "technician")
    stock(admin)
    _ = released(admin, 10_000)
    draft = worlds.secretly(
      owner: admin,
      outsiders: [technician, anonymous()],
      () => assemble(admin, 1_000_000),
    )

    expect technician.delete("/items/film").status() == 403
    expect technician.put("/items/film/sharing", `{"sharing":"nobody"}`).status() == 403
    worlds.also_get([
      "/editions?limit=1",
      "/editions?school=gulu&limit=1",
      "/editions/{draft.text_at("id")}/pages/item-film.html",
    ])
  })
}

test "what a technician fetches adds up to the total, and has no dead links" with scenarios {
  with_server(() => {
    admin = log_in("root")
    stock(admin)
    path = released(admin, 10_000)
    contents = admin.get("{path}/contents")
    expect contents.json_at("items.0.file")
      == `{"path":"files/item-chart.pdf","bytes":5000,"source":"shelf 1"}`

    var total = 5_000
    for at in 0..contents.int_at("items.size") {
      size = admin.get("{path}/pages/{contents.text_at("items.{at}.page.path")}").bytes().size
      expect size == contents.int_at("items.{at}.page.bytes")
      total += size
    }

    expect total == contents.int_at("total_bytes") and total <= 10_000

    lesson = admin.get("{path}/pages/item-fractions.html").body
    expect lesson.contains(`Watch the film, then read <a href="item-poem.html">a poem</a>.`)
    expect lesson.contains(`<a href="item-chart.html">Resource</a>`)
    expect admin.get("{path}/pages/item-film.html").status() == 404
    expect admin.get("{path}/pages/poem").status() == 404
  })
}

test "a browser's fetch gets the contents list, but not a page" with scenarios {
  with_library([("a", Draft {})], admin => {
    path = released(admin, 1_000)
    browser = admin
      .with_header("sec-fetch-dest", "empty")
      .with_header("sec-fetch-mode", "cors")
      .with_header("sec-fetch-site", "same-origin")
    expect browser.get("{path}/pages/item-a.html").status() == 406
    expect browser.get("{path}/contents").status() == 200

    page = admin.get("{path}/pages/item-a.html")
    expect page.status() == 200 and page.bytes().size == 67
  })
}

test "later edits and a crash leave a released edition as it was" with scenarios {
  with_server(() => {
    admin = log_in("root")
    stock(admin)
    path = released(admin, 10_000)
    reads = ["", "/contents", "/pages/item-fractions.html"].map(part => "{path}{part}")
    before = reads.map(read => admin.get(read).body)

    expect replace_item(admin, "chart", chart_of(999_999, "another shelf")).status() == 200
    reworded = Draft { ..fractions, body: "See [[film|the film]], then read [[poem|a poem]]." }
    expect replace_item(admin, "fractions", reworded).status() == 200
    expect admin.put("/schools/gulu", `{"name":"Gulu"}`).status() == 200
    kill()
    start([])
    expect reads.map(read => admin.get(read).body) == before
  })
}

fn assemble_and_release(coordinator: TestClient) -> Bool {
  assembled = assemble(coordinator.with_header("idempotency-key", "first"), 10_000)
  assembled.end is :status(201)
    and coordinator.post("/editions/{assembled.text_at("id")}/release", "").end is :status(200)
}

test "whatever fails, an acknowledged release is kept, and a retry makes no second edition"
    with scenarios {
  with_server(() => {
    admin = log_in("root")
    stock(admin)
    if simulate(() => assemble_and_release(admin)) {
      expect admin.get("/editions").text_at("results.0.status") == "released"
    }

    expect assemble_and_release(admin)
    expect admin.get("/editions").int_at("results.size") == 1
  })
}
