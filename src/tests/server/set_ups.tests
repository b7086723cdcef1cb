// The libraries that the scenes begin with.

import server/scenarios { TestClient }
import /src/main { with_server }
import ./bodies { Draft, fractions, gulu, resource, school_json }
import ./calls { add_item, log_in }

// Runs a scene as the admin, once these items have been saved in order. Gulu has these minimums,
// and Lira has none.
pub fn with_library(items: [(Str, Draft)], minimums: [(Str, Int)] = [], scene: fn(TestClient)) {
  with_server(() => {
    admin = log_in("root")
    expect admin.put("/schools/gulu", school_json(minimums)).status() == 201
    expect admin.put("/schools/lira", `{"name":"Lira"}`).status() == 201
    for (id, draft) in items { expect add_item(admin, id, draft).status() == 201 }

    scene(admin)
  })
}

pub const art_and_maths: List<(Str, Int)> = [("art", 1), ("maths", 1)]

// Maths, science, health and a map, but no art.
pub fn four_items() -> List<(Str, Draft)> {
  [
    ("fractions", Draft { title: "Fractions", subjects: ["maths"], requires: ["chart"] }),
    ("chart", resource(5_000, "Chart")),
    ("soap", Draft { title: "Soap & water", subjects: ["science", "health"] }),
    ("map", Draft { title: "Map" }),
  ]
}

// Gulu's lesson on fractions requires a chart, and links to a large film and a short poem.
pub fn stock(coordinator: TestClient) {
  poem = Draft { title: "A poem", body: "Rain on the roof." }
  expect coordinator.put("/schools/gulu", gulu).status() == 201
  expect add_item(coordinator, "fractions", fractions).status() == 201
  expect add_item(coordinator, "chart", resource(5_000)).status() == 201
  expect add_item(coordinator, "film", resource(900_000)).status() == 201
  expect add_item(coordinator, "poem", poem).status() == 201
}
