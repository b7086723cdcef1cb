// Saving a school, and what a change to its minimums does to its drafts.

import server/scenarios { anonymous, kill, start }
import /src/main { with_server }
import ./bodies { chart_of, gulu, school_json }
import ./calls { drafted, is_refused, log_in, set_minimums, share }
import ./set_ups { with_library }

test "a school is saved, replaced, and outlasts a crash" with scenarios {
  with_server(() => {
    admin = log_in("root")
    expect admin.get("/schools/gulu").status() == 404
    expect admin.put("/schools/gulu", `{"name":"Gulu"}`).status() == 201
    expect admin.put("/schools/gulu", gulu).status() == 200

    kill()
    start([])
    expect admin.get("/schools/gulu").body == gulu
    expect admin.get("/schools").text_at("results.0.name") == "Gulu Primary"
    expect anonymous().get("/schools/gulu").status() == 401
  })
}

test "a school's minimums are positive, and name each subject once" with scenarios {
  with_server(() => {
    admin = log_in("root")
    expect admin.put("/schools/gulu", school_json([("maths", 0)])).status() == 400
    expect admin.put("/schools/gulu", school_json([("Maths", 1)])).status() == 400
    expect admin.put("/schools/gulu", school_json([("maths", 1), ("maths", 2)])).status() == 400
  })
}

test "a draft is released only against the minimums that it was assembled with" with scenarios {
  with_library([("chart", chart_of())], admin => {
    set_minimums(admin, [("maths", 1), ("health", 2)])
    path = drafted(admin)
    changes: List<List<(Str, Int)>> = [
      [("maths", 1), ("health", 3)],
      [("health", 2), ("maths", 1)],
      [("maths", 1), ("health", 2), ("art", 1)],
      [],
    ]

    for minimums in changes {
      set_minimums(admin, minimums)
      expect is_refused(admin.post("{path}/release", ""), "school_changed")
      expect admin.get(path).text_at("status") == "draft"
    }

    set_minimums(admin, [("maths", 1), ("health", 2)], name: "Gulu Primary")
    expect admin.post("{path}/release", "").json_at("unmet_minimums")
      == `[{"subject":"maths","minimum":1,"included":0},{"subject":"health","minimum":2,"included":0}]`

    set_minimums(admin, [("art", 1)])
    expect admin.post("{path}/release", "").status() == 200
    expect admin.get("{path}/contents").status() == 200
  })
}

test "a school's first minimum stops a draft, even after a restart" with scenarios {
  with_library([("chart", chart_of())], admin => {
    path = drafted(admin)
    set_minimums(admin, [("health", 1)])
    kill()
    start([])
    expect is_refused(admin.post("{path}/release", ""), "school_changed")

    expect share(admin, "chart", :nobody).status() == 200
    expect is_refused(admin.post("{path}/release", ""), "recalled")
  })
}
