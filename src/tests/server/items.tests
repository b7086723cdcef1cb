// Drafting items.

import json
import tasks
import server/scenarios
import /src/main { with_server }
import ./bodies { Draft, File, fractions, pdf_of, resource, school_json }
import ./calls { add_item, assemble, hire, log_in, page_in }
import ./set_ups { with_library }

test "a curator drafts, lists, replaces and removes items" with scenarios {
  with_server(() => {
    curator = hire(log_in("root"), "amina", "curator")
    expect add_item(curator, "fractions", fractions).status() == 201
    chart = add_item(curator, "chart", resource(5_000))
    expect 5_000 < chart.int_at("bytes") < 5_200  // Its page counts too.

    first = curator.get("/items?limit=1")
    expect first.text_at("results.0.id") == "chart"
    expect curator.get("/items?from={first.text_at("next")}").text_at("results.0.id") == "fractions"

    expect add_item(curator, "chart", resource(7)).status() == 409
    expect curator.put("/items/chart?replaces={chart.int_at("revision")}", json.encode(resource(7)))
        .status()
      == 200
    expect curator.get("/items/chart").int_at("draft.file.bytes") == 7
    expect curator.delete("/items/chart").status() == 204
    expect curator.get("/items/chart").status() == 404
  })
}

test "a draft needs its sharing, sound links and a size that isn't negative" with scenarios {
  with_server(() => {
    admin = log_in("root")
    expect admin.put("/items/a", `{"title":"A"}`).status() == 400
    unclosed = "Watch [[film|the film,[[ then read [[poem|a poem."
    expect add_item(admin, "a", Draft { ..fractions, body: unclosed }).text_at("error")
      == "bad_link"
    expect add_item(admin, "a", resource(-1)).status() == 400
    expect add_item(admin, "a", Draft {
      file: File { source: "shelf 1", extension: "../x", bytes: 1 },
    }).status() == 400

    expect admin.put("/items/a", `{"title":"A","sharing":{"schools":["gulu"]}}`).status() == 201
  })
}

fn numbered(count: Int) -> List<Text> { List.filled_by(count, n => "n{n}") }

// A draft for each limit, which is `extra` bytes or entries past it.
fn at_the_limits(extra: Int) -> List<Draft> {
  [
    Draft { title: "ŋ".repeat(150) + "x".repeat(extra) },
    Draft { body: "x".repeat(100_000 + extra) },
    Draft { subjects: numbered(10 + extra) },
    Draft { requires: numbered(100 + extra) },
    Draft { sharing: :schools(numbered(1_000 + extra)) },
    pdf_of(10_000_000_000_000 + extra),
  ]
}

test "an item, a school and a budget may reach each limit, but not pass it" with scenarios {
  with_library([], admin => {
    for (extra, status) in [(0, 201), (1, 400)] {
      for at, draft in at_the_limits(extra) {
        expect add_item(admin, "item-{at}-{extra}", draft).status() == status
      }

      subjects = numbered(50 + extra)
      school = school_json(subjects.map(subject => (subject[..], 1)))
      expect admin.put("/schools/school-{extra}", school).status() == status
      expect assemble(admin, 10_000_000_000_000 + extra).status() == status
    }

    expect admin.get("/items").int_at("results.size") == 6
  })
}

test "a lesson shows a matrix, and a refusal says how to write one" with scenarios {
  body = "A = [[[[1, 2], [3, 4]]"
  with_library([("matrix", Draft { body })], admin => {
    saved = admin.get("/items/matrix")
    expect saved.text_at("draft.body") == body and saved.int_at("bytes") == 95
    page = page_in(admin, assemble(admin, 95), "matrix")
    expect page.size == 95 and page.ends_with("\n<p>A = [[1, 2], [3, 4]]</p>\n")

    refusal = add_item(admin, "other", Draft { body: "[[1, 2], [3, 4]]" })
    expect refusal.status() == 400 and refusal.text_at("error") == "bad_link"
    expect refusal.text_at("message").contains("[[[[")
  })
}

test "when two curators replace the same revision, only one succeeds" with scenarios {
  with_server(() => {
    admin = log_in("root")
    path = "/items/chart?replaces={add_item(admin, "chart", resource(1)).int_at("revision")}"
    statuses = simulate(
      only: [],
      () => tasks.map_index(2, i => admin.put(path, json.encode(resource(i))).status()),
    )
    expect statuses.sorted() == [200, 409]
  })
}
