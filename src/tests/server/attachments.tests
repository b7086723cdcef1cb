// The titles by which a lesson's page names its attachments.

import json
import tasks
import server/scenarios { kill, start }
import ./bodies { Draft, resource }
import ./calls { add_item, assemble, edit_query, is_refused, page_in, replace_item, share }
import ./expected_html { index_html, lesson_html }
import ./set_ups { art_and_maths, four_items, with_library }

test "attachments are named by their titles, with a start page and without one" with scenarios {
  lesson = Draft {
    title: "Fractions",
    subjects: ["maths"],
    requires: ["p4-fig2", "moe-bk-17"],
    body: "Study the chart.",
  }

  items: List<(Str, Draft)> = [
    ("p4-fig2", resource(5_000, "Fraction chart")),
    ("moe-bk-17", resource(20_000, "Primary Maths 4")),
    ("fractions", lesson),
  ]

  with_library(items, admin => {
    for edition in [assemble(admin, 100_000), assemble(admin, 100_000, start_page: true)] {
      expect edition.int_at("item_count") == 3
      expect page_in(admin, edition, "fractions") == """
        <!doctype html>
        <meta charset='utf-8'>
        <title>Fractions</title>
        <h1>Fractions</h1>
        <p>Study the chart.</p>
        <h2>Attachments</h2>
        <p><a href="item-p4-fig2.html">Fraction chart</a></p>
        <p><a href="item-moe-bk-17.html">Primary Maths 4</a></p>

        """
    }

    // The titles take 13 bytes more than the ids. An edition counts that, and the item routes
    // don't.
    exact = assemble(admin, 25_545)
    expect exact.int_at("item_count") == 3 and exact.int_at("total_bytes") == 25_545
    expect assemble(admin, 25_544).int_at("item_count") == 2
    expect admin.get("/editions/{exact.text_at("id")}/contents").int_at("items.0.page.bytes") == 239
    expect admin.get("/items/fractions").int_at("bytes") == 226
    expect admin.get("/items").int_at("results.0.bytes") == 226
  })
}

test "an attachment's whole title is shown, escaped as on its own page" with scenarios {
  (title, label) = each(
    (`Soap & "water" <it's ŋ>`, "Soap &amp; &quot;water&quot; &lt;it&#39;s ŋ&gt;"),
    (" [[soap]]\n# Suds ", " [[soap]]\n# Suds "),
  )

  with_library(
    [("wash", Draft { title: "Washing", requires: ["soap"] }), ("soap", Draft { title })],
    admin => {
      edition = assemble(admin, 100_000)
      expect page_in(admin, edition, "wash") == lesson_html("Washing", [("soap", label)])
      expect page_in(admin, edition, "soap") == index_html(label, [])
    },
  )
}

test "a lesson shows a title that came after it, without being saved again" with scenarios {
  with_library([], admin => {
    saved = add_item(admin, "rivers", Draft { title: "Rivers", requires: ["map"] })
    expect add_item(admin, "map", Draft { title: "Map" }).status() == 201
    expect replace_item(admin, "map", Draft { title: "Map of Uganda" }).status() == 200
    expect page_in(admin, assemble(admin, 100_000), "rivers")
      == lesson_html("Rivers", [("map", "Map of Uganda")])
    expect admin.get("/items/rivers").body == saved.body
  })
}

test "links in a body keep their labels, even under a heading of Attachments" with scenarios {
  body = "See [[map]] or [[map|this]].\n# Attachments\n[[map]]"
  rivers = Draft { title: "Rivers", requires: ["map"], body }
  with_library([("rivers", rivers), ("map", Draft { title: "Map of Uganda" })], admin => {
    expect page_in(admin, assemble(admin, 100_000), "rivers") == index_html("Rivers", []) + """
      <p>See <a href="item-map.html">map</a> or <a href="item-map.html">this</a>.</p>
      <h2>Attachments</h2>
      <p><a href="item-map.html">map</a></p>
      <h2>Attachments</h2>
      <p><a href="item-map.html">Map of Uganda</a></p>

      """
  })
}

test "a page lists just what its item requires, in order, even if titles repeat" with scenarios {
  items: List<(Str, Draft)> = [
    ("quiz", Draft { title: "Quiz", requires: ["b", "a"] }),
    ("b", Draft { title: "Sheet" }),
    ("a", Draft { title: "Sheet", requires: ["key"] }),
    ("key", Draft { title: "Answers", requires: ["a", "key"] }),
  ]

  with_library(items, admin => {
    edition = assemble(admin, 100_000)
    expect page_in(admin, edition, "quiz") == lesson_html("Quiz", [("b", "Sheet"), ("a", "Sheet")])
    expect page_in(admin, edition, "a") == lesson_html("Sheet", [("key", "Answers")])
    expect page_in(admin, edition, "key")
      == lesson_html("Answers", [("a", "Sheet"), ("key", "Answers")])
    expect page_in(admin, edition, "b") == index_html("Sheet", [])
  })
}

test "an edition keeps the title that it was assembled with, and the next has the new one"
    with scenarios {
  with_library(four_items(), minimums: art_and_maths, admin => {
    first = assemble(admin, 100_000)
    expect replace_item(admin, "chart", Draft { title: "Fraction chart" }).status() == 200
    expect share(admin, "chart", :schools(["gulu"])).status() == 200
    second = assemble(admin, 100_000)
    kill()
    start([])
    for (edition, title) in [(first, "Chart"), (second, "Fraction chart")] {
      expect page_in(admin, edition, "fractions") == lesson_html("Fractions", [("chart", title)])
      expect page_in(admin, edition, "chart").contains("<h1>{title}</h1>")
    }
  })
}

test "an assembly that races an attachment's new title shows the one that heads its page"
    with scenarios {
  with_library(four_items(), minimums: art_and_maths, admin => {
    route = "/items/chart?{edit_query(admin, "chart")}"
    renamed = json.encode(Draft { title: "Wall chart" })
    (edition, _) = simulate(
      only: [],
      () => tasks.all(() => assemble(admin, 100_000), () => admin.put(route, renamed)),
    )

    if edition.status() != 201 {
      expect is_refused(edition, "library_changed")
      return
    }

    title = if page_in(admin, edition, "chart").contains("Wall") { "Wall chart" } else { "Chart" }
    expect page_in(admin, edition, "fractions") == lesson_html("Fractions", [("chart", title)])
  })
}
