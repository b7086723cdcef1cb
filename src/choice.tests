// Worked examples of the choice. Those in tests/choice/ compare it with plain models.

import ./edition
import ./item { Draft, Item }
import ./samples { article, at_least, library_of, resource, room_for, sample }
import ./tests/choice/disk_model { counted, disk_bytes, indexed_bytes }

// The items that are chosen for the school "gulu", by a search that has to be complete.
pub fn chosen(
  items: [Item],
  budget: Int,
  wanted: [Minimum] = [],
  start_page: Str? = none,
) -> List<Item> {
  choice = choose(library_of(items), "gulu", wanted, budget, start_page: start_page)
  expect choice.is_search_complete
  ours = items.filter(it => choice.ids.has(it.id))
  expect ours.size == choice.ids.size
  ours
}

// In alphabetical order.
fn ids_of(items: [Item]) -> Text { items.map(it => "{it.id}").sorted().join(" ") }

pub fn taken_for_minimums(
  items: [Item],
  budget: Int,
  wanted: [Minimum],
  step_limit: Int = work.max_steps,
) -> Set<Text> {
  all = candidates.for_school(library_of(items), "gulu", wanted)
  minimums.meet(all, wanted, budget, step_limit).selection.ids()
}

// Priority, attachments and permissions

expect ids_of(chosen([], 0)) == ""

test "material is added by priority, then by id, skipping what doesn't fit" {
  items = [sample("d", 1), sample("c", 1), sample("b", 5, priority: 8), sample("a", 6, priority: 9)]
  expect ids_of(chosen(items, room_for(7))) == "a c"
  expect ids_of(chosen(items, room_for(11))) == "a b"
}

test "each priority comes before the one below it" {
  lower = each(0..100)
  expect ids_of(
    chosen([sample("a", 1, priority: lower), sample("b", 1, priority: lower + 1)], room_for(1))
  ) == "b"
}

test "a budget is used to its last byte" {
  it = sample("a", 1)
  expect ids_of(chosen([it], it.bytes())) == "a"
  expect ids_of(chosen([it], it.bytes() - 1)) == ""
}

test "a shared attachment is counted once" {
  items = [
    sample("a", 1, priority: 9, requires: ["atlas"]),
    sample("b", 1, priority: 9, requires: ["atlas"]),
    sample("atlas", 10),
  ]

  expect ids_of(chosen(items, room_for(12))) == "a atlas b"
}

test "a lesson comes whole or not at all, even if its parts require each other" {
  items = [
    sample("a", 1, requires: ["a", "b"]),
    sample("b", 1, requires: ["c"]),
    sample("c", 1, requires: ["b"]),
  ]

  expect ids_of(chosen(items, room_for(3))) == "a b c"
  expect ids_of(chosen(items, room_for(2))) == "b c"
  expect ids_of(chosen(items, room_for(1))) == ""
}

test "an item stays out if it, or anything it requires, is missing or not permitted" {
  items = [
    sample("ours", 1, sharing: :schools(["lira", "gulu"])),
    sample("theirs", 1, sharing: :schools(["lira"])),
    sample("private", 1, sharing: :nobody),
    sample("near", 1, requires: ["ours", "private"]),
    sample("far", 1, requires: ["near"]),
    sample("broken", 1, requires: ["missing"]),
  ]

  expect ids_of(chosen(items, room_for(99))) == "ours"
}

// Minimums

test "a minimum comes before priority" {
  items = [sample("film", 4, priority: 100), sample("sums", 2, subjects: ["maths"])]
  expect ids_of(chosen(items, room_for(5))) == "film"
  expect ids_of(chosen(items, room_for(5), [at_least(1, "maths")])) == "sums"
}

test "priority, and then id, breaks a tie between the lessons that could meet a minimum" {
  // These share an atlas, which makes them look cheap to one of the two greedy passes.
  decoys = ["x", "y", "z"].map(id => sample(id, 0, subjects: ["maths"], requires: ["atlas"]))
    + [sample("atlas", 3)]
  others = each(decoys, [])
  for (priority_of_b, winner) in [(49, "a"), (50, "a"), (51, "b")] {
    a = sample("a", 2, priority: 50, subjects: ["maths"])
    b = sample("b", 2, priority: priority_of_b, subjects: ["maths"])
    expect ids_of(chosen([a, b] + others, room_for(3), [at_least(1, "maths")])) == winner
  }
}

test "minimums are met with the lessons that take less room, which leaves it for priority" {
  items = ["x", "y", "z"].map(id => sample(id, 0, subjects: ["maths"], requires: ["atlas"])) + [
    sample("atlas", 5),
    sample("clay", 0, priority: 1, subjects: ["art"]),
    sample("crayons", 1, priority: 1, subjects: ["art"]),
    sample("sums", 2, subjects: ["maths"]),
    sample("tables", 2, subjects: ["maths"]),
    sample("soap", 0, subjects: ["health"]),
    sample("film", 6, priority: 100),
  ]

  wanted = [at_least(2, "maths"), at_least(1, "art"), at_least(1, "health")]
  expect ids_of(chosen(items, room_for(10), wanted)) == "clay film soap sums tables"
}

test "larger lessons are chosen if only they fit, by sharing an attachment" {
  items = [
    sample("alone", 5, subjects: ["maths"]),
    sample("a", 1, subjects: ["maths"], requires: ["book"]),
    sample("b", 1, subjects: ["maths"], requires: ["book"]),
    sample("book", 6),
  ]

  expect ids_of(chosen(items, room_for(8), [at_least(2, "maths")])) == "a b book"
}

test "priority breaks a tie between lessons whose attachments take the same room" {
  items = ["x", "y", "z"].map(id => sample(id, 0, subjects: ["maths"], requires: ["atlas"]))
    + [sample("atlas", 2, body: "Maps ".repeat(100)), sample("chart-a", 1), sample("chart-b", 1)]
  for (priority_of_b, winner) in [(49, "a"), (50, "a"), (51, "b")] {
    a = sample("a", 1, priority: 50, subjects: ["maths"], requires: ["chart-a"])
    b = sample("b", 1, priority: priority_of_b, subjects: ["maths"], requires: ["chart-b"])
    ids = ids_of(chosen([a, b] + items, room_for(2), [at_least(1, "maths")]))
    expect ids == "{winner} chart-{winner}"
  }
}

test "an attachment's priority has no say in a tie between lessons" {
  (winner, loser) = each(("b", "a"), ("a", "b"))
  items = [
    article(winner, "T", ["maths"], requires: ["book-{winner}"], priority: 2),
    article(loser, "T", ["maths"], requires: ["book-{loser}"], priority: 1),
    sample("book-{winner}", 1),
    sample("book-{loser}", 1, priority: 100),
  ]

  made = edition.assemble(library_of(items), "gulu", [at_least(1, "maths")], 1_500_000).collection
  expect made.ids.keys().sorted().join(" ") == "{winner} book-{winner}"
  expect made.bytes == 1_000_252
}

test "priority breaks a tie between two textbooks that each have enough lessons" {
  items = [
    sample("alone", 5, subjects: ["maths"]),
    sample("a", 1, priority: 60, subjects: ["maths"], requires: ["x"]),
    sample("b", 1, priority: 60, subjects: ["maths"], requires: ["x"]),
    sample("c", 1, priority: 70, subjects: ["maths"], requires: ["y"]),
    sample("d", 1, priority: 70, subjects: ["maths"], requires: ["y"]),
    sample("x", 6),
    sample("y", 6),
  ]

  expect ids_of(chosen(items, room_for(8), [at_least(2, "maths")])) == "c d y"
}

test "priority breaks a tie between the lessons of a shared textbook" {
  items = [
    sample("alone", 5, subjects: ["maths"]),
    sample("a", 1, priority: 70, subjects: ["maths"], requires: ["book"]),
    sample("b", 1, priority: 60, subjects: ["maths"], requires: ["book"]),
    sample("c", 1, priority: 80, subjects: ["maths"], requires: ["book"]),
    sample("book", 6),
  ]

  expect ids_of(chosen(items, room_for(8), [at_least(2, "maths")])) == "a book c"
}

test "priority breaks a tie between lessons that serve several subjects" {
  items = [
    sample("atlas", 6),
    sample("book", 3),
    sample("sums", 5, subjects: ["maths"]),
    sample("soap", 0, subjects: ["health"]),
    sample("shapes", 2, subjects: ["art", "maths"], requires: ["atlas"]),
    sample("tiles", 0, subjects: ["art", "maths"], requires: ["atlas"]),
    sample("doses", 3, subjects: ["health", "maths"]),
    sample("maps", 2, subjects: ["art"], requires: ["atlas", "book"]),
    sample("high", 2, priority: 79, subjects: ["art", "health"]),
    sample("last", 2, subjects: ["art", "health"]),
  ]

  wanted = [at_least(2, "art"), at_least(2, "health"), at_least(6, "maths")]
  expect ids_of(chosen(items, room_for(18), wanted)) == "atlas doses high shapes soap sums tiles"
}

test "a lesson doesn't win a tie because one that's left out requires it" {
  items = [
    sample("a", 2, priority: 9, subjects: ["maths"]),
    sample("b", 2, subjects: ["maths"]),
    sample("c", 1, subjects: ["maths"], requires: ["b"]),
    sample("alone", 5, subjects: ["art"]),
    sample("x", 1, subjects: ["art"], requires: ["book"]),
    sample("y", 1, subjects: ["art"], requires: ["book"]),
    sample("book", 6),
  ]

  expect ids_of(chosen(items, room_for(10), [at_least(1, "maths"), at_least(2, "art")]))
    == "a book x y"
}

test "an earlier minimum is met in another way, to make room for a later one" {
  items = [
    sample("sums", 2, subjects: ["maths"]),
    sample("doses", 5, subjects: ["maths", "health"]),
  ]

  wanted = [at_least(1, "maths"), at_least(1, "art"), at_least(1, "health")]
  expect ids_of(chosen(items, room_for(5), wanted)) == "doses"
}

test "a lesson that no minimum needs doesn't come before priority" {
  items = [
    sample("sums", 2, subjects: ["maths"]),
    sample("doses", 5, subjects: ["maths", "health"]),
    sample("film", 2, priority: 100),
  ]

  expect ids_of(chosen(items, room_for(7), [at_least(1, "maths"), at_least(1, "health")]))
    == "doses film"
}

test "when two minimums don't both fit, the one that's listed first is met" {
  items = [sample("sums", 3, subjects: ["maths"]), sample("soap", 2, subjects: ["health"])]
  expect ids_of(chosen(items, room_for(4), [at_least(1, "maths"), at_least(1, "health")])) == "sums"
  expect ids_of(chosen(items, room_for(4), [at_least(1, "health"), at_least(1, "maths")])) == "soap"
}

test "a minimum that can't be met gets what's left after those that can, ahead of priority" {
  items = [
    sample("film", 2, priority: 100),
    sample("a", 2, subjects: ["maths"]),
    sample("b", 2, subjects: ["maths"]),
    sample("soap", 2, subjects: ["health"]),
  ]

  expect ids_of(chosen(items, room_for(4), [at_least(3, "maths"), at_least(1, "health")]))
    == "a soap"
}

test "a search that reaches its limit says so, and a roomy disk needs no search" {
  // These have small shares, but any one of them needs the whole book.
  items = ["a", "b", "c"].map(id => sample(id, 0, subjects: ["maths"], requires: ["book"]))
    + [sample("book", 6), sample("doses", 5, subjects: ["maths", "health"])]
    + [sample("soap", 1, subjects: ["health"]), sample("wash", 1, subjects: ["health"])]
  (library, wanted) = (library_of(items), [at_least(1, "maths"), at_least(2, "health")])

  expect not choose(library, "gulu", wanted, room_for(6), step_limit: 0).is_search_complete
  expect choose(library, "gulu", wanted, room_for(6)).is_search_complete
  expect choose(library, "gulu", wanted, room_for(99), step_limit: 0).is_search_complete
}

test "a search that gave up on one minimum isn't complete, even if a later one fills the disk" {
  items = ["a", "b"].map(id => article(id, "T", ["maths"], requires: ["book"]))
    + [sample("book", 8), sample("sheet", 3, subjects: ["maths"])]
    + [sample("soap", 8, subjects: ["health"])]
  wanted = [at_least(2, "maths"), at_least(1, "health")]

  hurried = choose(library_of(items), "gulu", wanted, room_for(8), step_limit: 0)
  expect hurried.ids.keys() == ["soap"] and not hurried.is_search_complete
  expect ids_of(chosen(items, room_for(8), wanted)) == "a b book"
}

// Minimums that can't be met

fn maths_shelf() -> List<Item> {
  List.filled_by(9, at => article("l{at + 1}", "T", ["maths"], requires: ["book"]))
    + [sample("book", 9), sample("alone", 5, subjects: ["maths"])]
}

const nine_lessons = "l1 l2 l3 l4 l5 l6 l7 l8 l9"

test "a minimum that's too high still gets all the lessons that share a book" {
  wanted = [at_least(each(9, 10, 10_000), "maths")]
  expect ids_of(chosen(maths_shelf(), 10_000_000, wanted)) == "book {nine_lessons}"
}

test "a smaller disk gets the lone lesson, and a larger one gets them all" {
  wanted = [at_least(10, "maths")]
  expect ids_of(chosen(maths_shelf(), 8_000_000, wanted)) == "alone"
  expect ids_of(chosen(maths_shelf(), 15_000_000, wanted)) == "alone book {nine_lessons}"
}

test "an unmet minimum's book comes before priority" {
  items = maths_shelf() + [sample("film", 4, priority: 100)]
  expect ids_of(chosen(items, 10_000_000, [at_least(10, "maths")])) == "book {nine_lessons}"
}

test "a minimum that can be met isn't given up to bring an unmet one closer" {
  items = maths_shelf() + [sample("soap", 2, subjects: ["health"])]
  expect ids_of(chosen(items, 10_000_000, [at_least(10, "maths"), at_least(1, "health")]))
    == "alone soap"
}

test "a minimum is met in another way, to bring an unmet one closer" {
  items = maths_shelf() + [
    sample("soap", 2, subjects: ["health"]),
    article("doses", "T", ["health"], requires: ["book"]),
  ]
  wanted = [at_least(1, "health"), at_least(10, "maths")]
  expect ids_of(chosen(items, 10_000_000, wanted)) == "book doses {nine_lessons}"
}

test "of two unmet minimums, the one that's listed first gets the room" {
  items = maths_shelf()
    + [sample("atlas", 9)]
    + ["g1", "g2", "g3"].map(id => article(id, "T", ["geography"], requires: ["atlas"]))
  (geography, maths) = (at_least(5, "geography"), at_least(10, "maths"))
  expect ids_of(chosen(items, 10_000_000, [geography, maths])) == "atlas g1 g2 g3"
  expect ids_of(chosen(items, 10_000_000, [maths, geography])) == "book {nine_lessons}"
}

// Libraries of several textbooks

fn seven_books() -> List<Item> {
  var items = List.filled_by(30, at => resource("sheet-{at}", 3_000_000, subjects: ["maths"]))
  for n in 1..=7 {
    items.push(sample("book-{n}", 10 + n))
    for at in 0..3 * n {
      items.push(resource("lesson-{n}-{at}", 100_000, subjects: ["maths"], requires: ["book-{n}"]))
    }
  }

  items
}

test "a minimum is met by the right three of seven books" {
  maths = at_least(48, "maths")
  expect counted(chosen(seven_books(), 51_000_000, [maths]), maths) == 48
}

test "a minimum that's too high gets the right three of seven books" {
  maths = at_least(100, "maths")
  expect counted(chosen(seven_books(), 51_000_000, [maths]), maths) == 48
  expect counted(chosen(seven_books(), 55_000_000, [maths]), maths) == 54
}

// The least room for the minimums

// Ten lessons of a small primer, a hundred of a large course, ten videos that stand alone, and a
// film.
fn primer_and_course() -> List<Item> {
  [
    sample("film", 50, priority: 100, subjects: ["health"]),
    sample("primer", 11),
    sample("course", 90),
  ]
    + List.filled_by(10, n => article("primer-l{n}", "T", ["maths"], ["primer"], priority: 50))
    + List.filled_by(100, n => article("course-l{n}", "T", ["maths"], ["course"]))
    + List.filled_by(10, n => sample("video-{n}", 10, subjects: ["maths"]))
}

fn numbered(prefix: Str, count: Int) -> List<Text> { List.filled_by(count, n => "{prefix}{n}") }

fn with_primer(videos: Int) -> List<Text> {
  numbered("primer-l", 10) + numbered("video-", videos) + ["film", "primer"]
}

// `bytes` is the edition's size without a start page.
fn expect_edition(maths: Int, megabytes: Int, ids: [Text], bytes: Int) {
  wanted = [at_least(maths, "maths")]
  start_page: Str? = each(none, "Gulu")
  made = edition.assemble(
    library_of(primer_and_course()),
    "gulu",
    wanted,
    megabytes * 1_000_000,
    start_page,
  )
  expect made.collection.ids.keys().sorted() == ids.sorted()
  expect made.is_search_complete and made.collection.shortfalls.is_empty()
  expect start_page is not none or made.collection.bytes == bytes
}

test "a primer meets the minimum, and not a course that would leave no room for the film" {
  (megabytes, videos, bytes) =
    each((62, 0, 61_001_526), (91, 2, 81_001_776), (100, 3, 91_001_901), (140, 7, 131_002_401))
  expect_edition(10, megabytes, with_primer(videos), bytes)
}

test "the primer and videos meet a higher minimum, while they're smaller than the course" {
  expect_edition(17, 140, with_primer(7), 131_002_401)
}

test "the course meets a minimum for which it's the smaller way" {
  expect_edition(18, 141, numbered("course-l", 100) + ["film", "course"], 140_013_046)
}

test "of two textbooks that take the same room, the one with a higher lesson is chosen" {
  // The fillers come between its other lesson and the first book's in the order of ids.
  items = [sample("book-a", 6), sample("book-z", 6), sample("alone", 5, subjects: ["maths"])]
    + ["a1", "a2", "z1"].map(id => sample(id, 0, subjects: ["maths"], requires: ["book-{id[..1]}"]))
    + [sample("z2", 0, priority: 1, subjects: ["maths"], requires: ["book-z"])]
    + List.filled_by(each(0, 9), n => sample("a{n + 10}", 1, subjects: ["maths"], requires: [
      "book-a",
    ]))
    + List.filled_by(9, n => sample("filler-{n}", 9))
  expect ids_of(chosen(items, room_for(6), [at_least(2, "maths")])) == "book-z z1 z2"
}

// Links that become plain text, and attachments' titles

test "a lesson goes in if it fits once its links to omitted material are plain text" {
  sums = sample("sums", 0, priority: 9, subjects: ["maths"], body: "[[film]] ".repeat(10))
  items = [sums, sample("film", 100), sample("poem", 0)]
  expect ids_of(chosen(items, disk_bytes([sums]), each([at_least(1, "maths")], []))) == "sums"
}

test "a search that gives up isn't left with pages that only look small without their links" {
  links = List.filled_by(60, at => "[[index-{at}|x]]").join("")
  indexes = List.filled_by(60, at => sample("index-{at}", 0, subjects: ["maths"], body: links))
  lessons =
    List.filled_by(60, at => sample("lesson-{at}", 0, subjects: ["maths"], body: "x".repeat(150)))
  wanted = [at_least(100, "maths")]
  choice = choose(library_of(indexes + lessons), "gulu", wanted, disk_bytes(lessons), 10_000)
  expect not choice.is_search_complete
  expect choice.ids.size >= lessons.size
}

test "a lesson pays for its attachment's title to the byte, whether it's longer or shorter than the id" {
  (title, bytes) = each(("Map", 201), ("Map of Uganda", 231), ("Rivers & lakes", 246))
  items = [article("rivers", "R", ["maps"], requires: ["uganda"]), article("uganda", title)]
  wanted: List<Minimum> = each([at_least(1, "maps")], [])
  expect ids_of(chosen(items, bytes, wanted)) == "rivers uganda"
  expect ids_of(chosen(items, bytes - 1, wanted)) == "uganda"
  expect edition.assemble(library_of(items), "gulu", wanted, bytes).collection.bytes == bytes
}

// Editions with a start page

// The size of the edition that's assembled, and the paths of its lists.
fn assembled(items: [Item], budget: Int, wanted: [Minimum] = []) -> (Int, Text) {
  stored = edition.assemble(library_of(items), "gulu", wanted, budget, "Gulu").collection
  (stored.bytes, stored.index_pages.keys()[1..].join(" "))
}

test "a lesson pays for its line and its subject's page, to the byte" {
  items = [article("sums", "Sums", ["maths"])]
  wanted: List<Minimum> = each([at_least(1, "maths")], [])
  expect ids_of(chosen(items, each(73, 307), wanted, start_page: "Gulu")) == ""
  expect ids_of(chosen(items, 308, wanted, start_page: "Gulu")) == "sums"
}

test "a lesson pays for each of its subjects, and a page that two share is paid for once" {
  long = Draft { title: "B", sharing: :any_school, subjects: ["maths"], body: "x".repeat(50) }
  items = [article("a", "A", ["maths", "art"]), Item("b", 1, long)]
  expect ids_of(chosen(items, 400, [at_least(1, "maths")], start_page: "Gulu")) == "b"
  expect ids_of(chosen(items, 604, [at_least(2, "maths")], start_page: "Gulu")) == "a b"
  expect ids_of(chosen(items, 603, [at_least(1, "art"), at_least(2, "maths")], start_page: "Gulu"))
    == "a"

  expect assembled(items, 400, [at_least(1, "maths")]) == (354, "subject-maths.html")
  expect assembled(items, 604, [at_least(2, "maths")])
    == (604, "subject-maths.html subject-art.html")
  expect assembled(items, 603, [at_least(1, "art"), at_least(2, "maths")])
    == (444, "subject-art.html subject-maths.html")
}

test "a lesson with a longer line doesn't tie with one whose page is the same size" {
  items = [article("a", "T", ["maths"]), article("longer", "T", ["maths"], priority: 9)]
  expect items[0].bytes() == items[1].bytes()
  expect ids_of(chosen(items, each(296, 301), [at_least(1, "maths")], start_page: "Gulu")) == "a"
}

test "a start page doesn't stop the search from finding the right three of seven books" {
  maths = at_least(100, "maths")
  expect counted(chosen(seven_books(), 51_000_000, [maths], start_page: "Gulu"), maths) == 48
  expect counted(chosen(seven_books(), 55_000_000, [maths], start_page: "Gulu"), maths) == 54
}

test "the search finds the lessons that share a second subject, where no others fit" {
  // Each of 30 classes has two lessons, apart from one that has three.
  items = List.filled_by(61, at => {
    article("l{at + 10}", "T", ["maths", "class-{10 + if at == 60 { 17 } else { at / 2 }}"])
  })

  expect ids_of(chosen(items, 750, [at_least(each(3, 4), "maths")], start_page: "Gulu"))
    == "l44 l45 l70"
}

test "a lesson that takes its attachment off Other material has that room" {
  items = [
    article("fig", "Figure", priority: 90),
    article("sums", "Sums", ["maths"], requires: ["fig"], priority: 50),
  ]

  expect ids_of(chosen(items, 331, start_page: "Gulu")) == ""
  expect ids_of(chosen(items, each(332, 447), start_page: "Gulu")) == "fig"
  expect ids_of(chosen(items, 448, start_page: "Gulu")) == "fig sums"
  expect assembled(items, 447) == (332, "other.html")
  expect assembled(items, 448) == (448, "subject-maths.html")
}

test "items that only require each other both pay for their lines on Other material" {
  pair = [article("x", "X", requires: ["y"]), article("y", "Y", requires: ["x"])]
  expect ids_of(chosen(pair, 528, start_page: "Gulu")) == ""
    and ids_of(chosen(pair, 529, start_page: "Gulu")) == "x y"

  items = pair[..] + [article("sums", "Sums", ["maths"], requires: ["x"])]
  expect ids_of(chosen(items, 609, start_page: "Gulu")) == "x y"
    and ids_of(chosen(items, 610, start_page: "Gulu")) == "sums x y"
  expect assembled(pair, 100_000) == (529, "other.html")
  expect assembled(items, 100_000) == (610, "subject-maths.html")
}

test "room that a lesson frees goes to a higher one that was skipped, before a lower one" {
  items = [
    article("fig", "&".repeat(40), priority: 90),
    article("high", "T", ["maths"], priority: 70),
    article("sums", "T", ["maths"], requires: ["fig"], priority: 50),
    article("last", "T", ["maths"], priority: 10),
  ]

  budget = indexed_bytes(items[..3])
  expect indexed_bytes(items[..1]) <= budget < indexed_bytes(items[..2])
  expect ids_of(chosen(items, budget, start_page: "Gulu")) == "fig high sums"
}
