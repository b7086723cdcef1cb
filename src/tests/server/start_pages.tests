// Start pages, and the lists that they lead to.

import json
import tasks
import server/scenarios { kill, start }
import /src/main { with_server }
import ./bodies { Draft }
import ./calls {
  add_item, assemble, edit_query, hire, index_pages, is_refused, log_in, replace_item, set_minimums,
  share,
}
import ./expected_html { index_html }
import ./set_ups { art_and_maths, four_items, with_library }

fn five_pages() -> List<(Text, Text)> {
  [
    (
      "index.html",
      index_html("Gulu", [
        ("subject-maths.html", "maths"),
        ("subject-health.html", "health"),
        ("subject-science.html", "science"),
        ("other.html", "Other material"),
      ]),
    ),
    ("subject-maths.html", index_html("maths", [("item-fractions.html", "Fractions")])),
    ("subject-health.html", index_html("health", [("item-soap.html", "Soap &amp; water")])),
    ("subject-science.html", index_html("science", [("item-soap.html", "Soap &amp; water")])),
    ("other.html", index_html("Other material", [("item-map.html", "Map")])),
  ]
}

test "an edition with a start page has a list for each of its subjects, and counts them"
    with scenarios {
  with_library(four_items(), minimums: art_and_maths, admin => {
    summary = assemble(admin, 100_000, start_page: true)
    expect summary.int_at("item_count") == 4 and summary.int_at("total_bytes") == 6_230
    expect summary.json_at("unmet_minimums") == `[{"subject":"art","minimum":1,"included":0}]`
    expect summary.json_at("has_start_page") == "true"
      and summary.json_at("is_search_complete") == "true"
    expect admin.get("/editions").json_at("results.0.has_start_page") == "true"

    path = "/editions/{summary.text_at("id")}"
    expect index_pages(admin, path) == five_pages()
    expect five_pages().map(((_, html)) => html.size) == [264, 126, 130, 132, 132]
    expect admin.get("{path}/contents").int_at("total_bytes") == 6_230
    expect admin.get("{path}/pages/subject-art.html").status() == 404
  })
}

test "an edition has no index pages unless they're asked for" with scenarios {
  with_library(four_items(), minimums: art_and_maths, admin => {
    order = `{"school":"gulu","budget_bytes":100000,"start_page":false}`
    for summary in [assemble(admin, 100_000), admin.post("/editions", order)] {
      expect summary.int_at("total_bytes") == 5_446 and summary.json_at("has_start_page") == "false"
      path = "/editions/{summary.text_at("id")}"
      expect admin.get("{path}/contents").json_at("index_pages") == "[]"
      expect admin.get("{path}/pages/index.html").status() == 404
    }
  })
}

test "a budget that can't hold an empty start page is refused" with scenarios {
  with_server(() => {
    admin = log_in("root")
    set_minimums(admin, [("maths", 1)])
    expect add_item(admin, "sums", Draft { title: "Sums", subjects: ["maths"] }).status() == 201
    refusal = assemble(admin, 72, start_page: true)
    expect refusal.status() == 400 and refusal.text_at("error") == "budget_too_small"
    expect assemble(admin, 72, "lira", start_page: true).text_at("error") == "unknown_school"
    expect admin.get("/editions").int_at("results.size") == 0

    for budget in [73, 307] {
      empty = assemble(admin, budget, start_page: true)
      expect empty.int_at("item_count") == 0 and empty.int_at("total_bytes") == 73
      expect empty.int_at("unmet_minimums.size") == 1 and empty.json_at("has_start_page") == "true"
      expect index_pages(admin, "/editions/{empty.text_at("id")}")
        == [("index.html", index_html("Gulu", []))]
    }

    full = assemble(admin, 308, start_page: true)
    expect full.int_at("item_count") == 1 and full.int_at("total_bytes") == 308
    expect admin.get("/editions/{full.text_at("id")}/contents").json_at("index_pages")
      == `[{"path":"index.html","bytes":119},{"path":"subject-maths.html","bytes":116}]`

    // The name is counted as it's escaped.
    set_minimums(admin, [], name: "A & B")
    expect assemble(admin, 82, start_page: true).status() == 400
    expect assemble(admin, 83, start_page: true).int_at("total_bytes") == 83
  })
}

test "index pages name nothing that's left out, never change, and are refused as other pages are"
    with scenarios {
  with_library(four_items(), minimums: art_and_maths, admin => {
    technician = hire(admin, "tendo", "technician")
    exam = Draft { title: "Exam", subjects: ["exams"], sharing: :nobody }
    expect add_item(admin, "exam", exam).status() == 201
    path = "/editions/{assemble(admin, 100_000, start_page: true).text_at("id")}"
    expect index_pages(admin, path) == five_pages()
    expect technician.get("{path}/pages/index.html").status() == 404

    set_minimums(admin, [("art", 1), ("maths", 1)], name: "Gulu Primary")
    expect admin.post("{path}/release", "").status() == 200
    expect replace_item(admin, "soap", Draft { title: "Washing", subjects: ["art"] }).status()
      == 200
    set_minimums(admin, [], name: "Gulu Primary")
    kill()
    start([])
    expect index_pages(technician, path) == five_pages()
    for subject in ["exams", "art"] {
      expect technician.get("{path}/pages/subject-{subject}.html").status() == 404
    }

    expect share(admin, "map", :nobody, recall: true).status() == 200
    for (page, _) in five_pages() { expect technician.get("{path}/pages/{page}").status() == 410 }
  })
}

test "an assembly that races a new title lists the title that the item's own page has"
    with scenarios {
  with_library(four_items(), minimums: art_and_maths, admin => {
    route = "/items/map?{edit_query(admin, "map")}"
    renamed = json.encode(Draft { title: "Atlas" })
    (summary, _) = simulate(
      only: [],
      () => tasks.all(
        () => assemble(admin, 100_000, start_page: true),
        () => admin.put(route, renamed),
      ),
    )

    if summary.status() != 201 {
      expect is_refused(summary, "library_changed")
      return
    }

    path = "/editions/{summary.text_at("id")}"
    title = if admin.get("{path}/pages/item-map.html").contains("Atlas") { "Atlas" } else { "Map" }
    expect index_pages(admin, path)[4].1 == index_html("Other material", [("item-map.html", title)])
  })
}
