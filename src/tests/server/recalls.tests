// The saves that recall editions.

import json
import tasks
import server/scenarios { TestClient }
import /src/main { with_server }
import ./bodies { Draft, NewSharing, Sharing, chart_of, pdf_of, resource }
import ./calls {
  add_item, assemble, drafted, edit_query, hire, is_refused, log_in, released, replace_item, share,
  would_recall,
}
import ./set_ups { stock, with_library }

// Withdrawing a permission

test "withdrawing a permission recalls just the editions that relied on it, for good"
    with scenarios {
  with_server(() => {
    admin = log_in("root")
    technician = hire(admin, "tendo", "technician")
    stock(admin)
    expect admin.put("/schools/lira", `{"name":"Lira"}`).status() == 201
    (with_chart, without_chart) = (released(admin, 10_000), released(admin, 1_000))
    for_lira = released(admin, 10_000, "lira")
    draft = drafted(admin)

    expect admin.delete("/items/chart").text_at("error") == "in_use"
    expect replace_item(
      admin,
      "chart",
      Draft { ..resource(5_000), sharing: :schools(["lira"]) },
      recall: true,
    ).status() == 200
    expect technician.get(with_chart).text_at("recalled_for") == "chart"
    expect technician.get("{without_chart}/contents").status() == 200
    expect technician.get("{for_lira}/contents").status() == 200
    expect assemble(admin, 10_000).int_at("item_count") == 1

    expect replace_item(admin, "chart", Draft { ..resource(5_000), sharing: :any_school }).status()
      == 200
    expect technician.get("{with_chart}/contents").status() == 410
    expect admin.get("{with_chart}/pages/item-poem.html").status() == 410
    expect admin.post("{draft}/release", "").text_at("error") == "recalled"
    expect technician.get(draft).status() == 404
  })
}

test "a change of sharing is a new revision, and new editions go by it" with scenarios {
  with_library([("chart", chart_of())], admin => {
    curator = hire(admin, "amina", "curator")
    stale = edit_query(curator, "chart")
    withdrawn = share(curator, "chart", :nobody)
    expect withdrawn.status() == 200 and withdrawn.body == curator.get("/items/chart").body

    anyone = `{"sharing":"any_school"}`
    expect is_refused(
      curator.put("/items/chart?{stale}", json.encode(chart_of())),
      "stale_revision",
    )
    expect is_refused(curator.put("/items/chart/sharing?{stale}", anyone), "stale_revision")
    expect is_refused(curator.put("/items/chart/sharing", anyone), "stale_revision")

    empty = assemble(admin, 10_000)
    expect empty.int_at("item_count") == 0
    expect admin.get("/editions/{empty.text_at("id")}/unavailable").json_at("items") == `["chart"]`

    expect share(curator, "chart", :any_school).status() == 200
    expect assemble(admin, 10_000).int_at("total_bytes") == 5_123
    expect curator.get("/items").int_at("results.0.bytes") == 5_123
  })
}

test "a change of sharing needs a known item, a curator, and just the sharing" with scenarios {
  with_library([("chart", chart_of())], admin => {
    path = "/items/chart/sharing?{edit_query(admin, "chart")}"
    nobody = `{"sharing":"nobody"}`
    expect admin.put("/items/film/sharing", nobody).status() == 404
    expect admin.put(path.replace("chart", "film"), nobody).status() == 404
    expect hire(admin, "tendo", "technician").put(path, nobody).status() == 403
    expect admin.put(path, `{"sharing":"nobody","title":"A"}`).status() == 400
    expect admin.put(path, `{}`).status() == 400
  })
}

test "a withdrawal that races an assembly and a release leaves nothing to copy it from"
    with scenarios {
  with_server(() => {
    admin = log_in("root")
    stock(admin)
    draft = drafted(admin)
    query = edit_query(admin, "chart", recall: true)
    (route, withdrawal) = if each(true, false) {
      ("/items/chart", json.encode(Draft { ..resource(5_000), sharing: :nobody }))
    } else {
      ("/items/chart/sharing", `{"sharing":"nobody"}`)
    }

    replies = simulate(only: [], () => tasks.map_index(3, turn => match turn {
      0 => assemble(admin, 10_000)
      1 => admin.put("{route}?{query}", withdrawal)
      else => admin.post("{draft}/release", "")
    }))

    expect replies[0].status() == 201 or replies[0].text_at("error") == "library_changed"
    expect replies[1].status() == 200
    expect replies[2].status() == 200 or replies[2].text_at("error") == "recalled"
    editions = admin.get("/editions")
    for at in 0..editions.int_at("results.size") {
      id = editions.text_at("results.{at}.id")
      expect not admin.get("/editions/{id}/contents").contains("chart")
    }
  })
}

// Correcting a size

fn snapshot(coordinator: TestClient) -> List<Text> {
  ["/items/chart", "/editions"].map(path => copy coordinator.get(path).body)
}

test "a larger file recalls the editions that counted a smaller one, for good" with scenarios {
  with_library([("chart", chart_of())], admin => {
    editions = [released(admin, 10_000), drafted(admin)]
    expect not admin.get(editions[0]).contains("recall")

    before = snapshot(admin)
    expect would_recall(replace_item(admin, "chart", chart_of(5_001)), 1)
    expect snapshot(admin) == before

    expect replace_item(admin, "chart", chart_of(5_001), recall: true).status() == 200
    expect replace_item(admin, "chart", chart_of(5_000)).status() == 200
    for path in editions {
      expect admin.get(path).text_at("recalled_for") == "chart"
      expect admin.get(path).text_at("recall_reason") == "size"
      for part in ["contents", "pages/item-chart.html"] {
        refusal = admin.get("{path}/{part}")
        expect refusal.status() == 410 and refusal.contains("larger")
        expect not refusal.contains("permission")
      }
    }

    expect is_refused(admin.post("{editions[1]}/release", ""), "recalled")
    expect assemble(admin, 10_000).int_at("total_bytes") == 5_123
  })
}

test "only a larger file at the source that an edition lists recalls it" with scenarios {
  with_library([("chart", chart_of())], admin => {
    path = released(admin, 10_000)
    no_file = Draft { title: "A" }
    for draft in [
      chart_of(4_000),
      chart_of(5_000),
      chart_of(999_999, "master/chart-2.pdf"),
      no_file,
    ] {
      expect replace_item(admin, "chart", draft).status() == 200
      expect admin.get("{path}/contents").json_at("items.0.file")
        == `{"path":"files/item-chart.pdf","bytes":5000,"source":"master/chart.pdf"}`
    }

    both = Draft { ..chart_of(999_999), sharing: :nobody }
    expect would_recall(replace_item(admin, "chart", chart_of(999_999)), 1)
    expect replace_item(admin, "chart", both, recall: true).status() == 200
    expect admin.get(path).text_at("recall_reason") == "permission"
    expect admin.get("{path}/contents").text_at("message").contains("permission")
  })
}

// Confirming a recall

test "a mistyped school recalls no released edition, and a draft needs no confirmation"
    with scenarios {
  with_library([("chart", chart_of())], admin => {
    stale = edit_query(admin, "chart")
    expect replace_item(admin, "chart", chart_of()).status() == 200
    for_gulu = [released(admin, 10_000), released(admin, 10_000)]
    for_lira = drafted(admin, school: "lira")
    before = snapshot(admin)

    typo: Sharing = :schools(["gullu", "lira"])
    whole = Draft { ..chart_of(), sharing: typo }
    query = edit_query(admin, "chart")
    for (route, body) in [
      ("chart", json.encode(whole)),
      ("chart/sharing", json.encode(NewSharing { sharing: typo })),
    ] {
      for unconfirmed in [
        "", "&recall=false", "&recall=", "&recall", "&recall=1", "&recall=maybe",
      ] {
        expect would_recall(admin.put("/items/{route}?{query}{unconfirmed}", body), 2)
      }

      expect is_refused(admin.put("/items/{route}?{stale}", body), "stale_revision")
    }

    with_bad_link = Draft { ..whole, body: "[[" }
    expect replace_item(admin, "chart", with_bad_link).text_at("error") == "bad_link"
    expect snapshot(admin) == before

    expect share(admin, "chart", :schools(["gulu"])).status() == 200
    expect admin.get(for_lira).text_at("status") == "recalled"
    expect for_gulu.all(path => admin.get(path).text_at("status") == "released")
  })
}

test "when a release races an unconfirmed withdrawal, only one of them succeeds" with scenarios {
  with_library([("chart", chart_of())], admin => {
    draft = drafted(admin)
    path = "/items/chart/sharing?{edit_query(admin, "chart")}"
    (release, withdrawal) = simulate(
      only: [],
      () => tasks.all(
        () => admin.post("{draft}/release", ""),
        () => admin.put(path, `{"sharing":"nobody"}`),
      ),
    )

    if release.status() == 200 {
      expect would_recall(withdrawal, 1) and admin.get("{draft}/contents").status() == 200
    } else {
      expect is_refused(release, "recalled") and withdrawal.status() == 200
    }
  })
}

test "an item that a released edition left out needs no confirmation" with scenarios {
  for_lira: Sharing = :schools(["lira"])
  with_library(
    [("a", Draft { ..pdf_of(5_000), sharing: for_lira }), ("b", pdf_of(5_000))],
    admin => {
      path = released(admin, 20_000)
      contents = admin.get("{path}/contents")
      expect contents.int_at("items.size") == 1 and contents.text_at("items.0.id") == "b"
      expect contents.int_at("total_bytes") == 5_119

      expect replace_item(admin, "a", Draft { ..pdf_of(9_000), sharing: for_lira }).status() == 200
      expect share(admin, "a", :nobody).status() == 200
      expect admin.get("{path}/contents").body == contents.body
    },
  )
}

// After a recall

test "a withdrawn item can be removed and drafted again, and its editions stay recalled"
    with scenarios {
  with_library([("a", pdf_of(5_000))], admin => {
    (first, second) = (released(admin, 20_000), drafted(admin, 20_000))
    expect share(admin, "a", :nobody, recall: true).status() == 200
    expect admin.delete("/items/a").status() == 204

    again = add_item(admin, "a", pdf_of(5_000))
    expect again.status() == 201 and again.int_at("revision") == 3
    expect admin.get(first).text_at("recalled_for") == "a"
    expect admin.get("{first}/contents").status() == 410

    expect admin.delete(second).status() == 204
    expect is_refused(admin.delete(first), "already_released")
    expect assemble(admin, 20_000).int_at("total_bytes") == 5_119
  })
}
