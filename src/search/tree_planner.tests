import ../candidates
import ../item { Item }
import ../samples { library_of, room_for, sample }
import ../school { Minimum }
import ../selection { Selection }

// The first plan that meets the target for health and raises maths, as its maths lessons and the
// item that it underpaid.
fn planned(items: [Item], megabytes: Int, health: Int, maths: Int) -> (Text, Text?) {
  wanted = [Minimum { subject: "health", items: 1 }, Minimum { subject: "maths", items: 1 }]
  all = candidates.for_school(library_of(items), "gulu", wanted)
  positions = List.filled_by(all.size, at => at)
  offers = List.filled_by(2, minimum => positions.filter(at => all[at].minimums.has(minimum)))
  nothing = Selection(all, 2, room_for(megabytes))

  var steps = Allowance { left: 10_000 }
  var planner = TreePlanner(Trees(all, nothing, offers, edit steps))
  goal = Goal { targets: [health, maths], raised: 1, least: 0 }
  plan = planner.raise(goal, Branch(nothing), edit steps)?.plan else panic("health fits")
  ids = plan.lessons[1].map(at => all[at].id() else "page")
  (ids.sorted().join(" "), plan.underpaid.map(at => all[at].id() else "page"))
}

fn shelf() -> List<Item> {
  ["a", "b", "c"].map(id => sample(id, 1, subjects: ["maths"], requires: ["book"]))
    + [sample("book", 8), sample("sheet", 4, subjects: ["maths"])]
}

test "a plan pays once for a subject's textbook, if it's worth its room" {
  expect planned(shelf(), 9, health: 0, maths: 9) == ("sheet", none)
  expect planned(shelf(), 11, health: 0, maths: 9) == ("a b c", none)
  expect planned(shelf(), 11, health: 0, maths: 1) == ("sheet", none)
}

test "a plan names a textbook that it has left another subject to help pay for" {
  items = shelf() + [
    sample("doses", 1, subjects: ["health"], requires: ["book"]),
    sample("soap", 1, subjects: ["health"]),
  ]

  expect planned(items, 10, health: 1, maths: 9) == ("a b c", "book")
}

test "priority breaks a tie between lessons, even of different textbooks" {
  lowest = each("a", "b", "c", "d")
  lessons = ["a", "b", "c", "d"].map(id => {
    sample(id, 1, priority: if id == lowest { 0 } else { 9 }, subjects: ["maths"], requires: [
      if id < "c" { "x" } else { "y" },
    ])
  })

  (ids, _) = planned(lessons + [sample("x", 5), sample("y", 5)], 13, health: 0, maths: 9)
  expect ids == ["a", "b", "c", "d"].filter(id => id != lowest).join(" ")
}
