import ./samples { library_of, room_for, sample }

fn library() -> Library {
  library_of([
    sample("a", 1, subjects: ["maths"], requires: ["atlas"], body: "[[b]]"),
    sample("b", 1, subjects: ["maths", "art"], requires: ["atlas"]),
    sample("atlas", 10),
    sample("theirs", 1, sharing: :schools(["lira"])),
  ])
}

fn collect(ids: List<Text>, budget: Int, minimums: [Minimum] = []) -> Collection {
  Collection(library(), Set.of(ids), "gulu", minimums, budget)
}

test "a choice that breaks a rule is refused" {
  expect collect(["a"], room_for(99)) fails :incomplete
  expect collect(["unknown"], room_for(99)) fails :incomplete
  expect collect(["theirs"], room_for(99)) fails :not_permitted

  bytes = collect(["a", "b", "atlas"], room_for(12)).bytes
  expect collect(["a", "b", "atlas"], bytes).bytes == bytes
  expect collect(["a", "b", "atlas"], bytes - 1) fails :over_budget
}

test "index pages count toward the budget, to the byte" {
  ids: List<Text> = ["a", "b", "atlas"]
  plain = collect(ids, room_for(12))
  indexed = plain.with_index(library(), "Gulu", [])
  expect indexed.index_pages.values().map(page => page.bytes) == [161, 106, 145]
  expect indexed.bytes == plain.bytes + 412 and indexed.entries == plain.entries

  expect collect(ids, indexed.bytes).with_index(library(), "Gulu", []).bytes == indexed.bytes
  expect collect(ids, indexed.bytes - 1).with_index(library(), "Gulu", []) fails :over_budget
}

test "a page is counted at its rewritten size" {
  with_link = collect(["a", "b", "atlas"], room_for(99)).entries[0].page_bytes
  without = collect(["a", "atlas"], room_for(99)).entries[0].page_bytes
  expect with_link - without == `<a href="item-b.html"></a>`.size
}

test "just the unmet minimums are reported" {
  minimums = [
    Minimum { subject: "maths", items: 2 },
    Minimum { subject: "art", items: 1 },
    Minimum { subject: "music", items: 1 },
  ]

  expect collect(["b", "atlas"], room_for(99), minimums).shortfalls == [
    Shortfall { subject: "maths", minimum: 2, included: 1 },
    Shortfall { subject: "music", minimum: 1, included: 0 },
  ]
}
