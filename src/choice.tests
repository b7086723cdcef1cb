import random
import ./edition
import ./item { Draft, File, Item }
import ./names { Slug }
import ./samples { article, at_least, library_of, resource, room_for, sample }

// The items that are chosen for the school "gulu", by a search that has to be complete.
fn chosen(
  items: [Item],
  budget: Int,
  wanted: [Minimum] = [],
  start_page: Str? = none,
) -> List<Item> {
  choice = choose(library_of(items), "gulu", wanted, budget, start_page: start_page)
  expect choice.is_search_complete
  ours = items.filter(it => choice.ids.has(it.id))
  expect ours.size == choice.ids.size
  ours
}

// In alphabetical order.
fn ids_of(items: [Item]) -> Text { items.map(it => "{it.id}").sorted().join(" ") }

// Priority, attachments and permissions

expect ids_of(chosen([], 0)) == ""

test "material is added by priority, then by id, skipping what doesn't fit" {
  items = [sample("d", 1), sample("c", 1), sample("b", 5, priority: 8), sample("a", 6, priority: 9)]
  expect ids_of(chosen(items, room_for(7))) == "a c"
  expect ids_of(chosen(items, room_for(11))) == "a b"
}

test "each priority comes before the one below it" {
  lower = each(0..100)
  expect ids_of(
    chosen([sample("a", 1, priority: lower), sample("b", 1, priority: lower + 1)], room_for(1))
  ) == "b"
}

test "a budget is used to its last byte" {
  it = sample("a", 1)
  expect ids_of(chosen([it], it.bytes())) == "a"
  expect ids_of(chosen([it], it.bytes() - 1)) == ""
}

test "a shared attachment is counted once" {
  items = [
    sample("a", 1, priority: 9, requires: ["atlas"]),
    sample("b", 1, priority: 9, requires: ["atlas"]),
    sample("atlas", 10),
  ]

  expect ids_of(chosen(items, room_for(12))) == "a atlas b"
}

test "a lesson comes whole or not at all, even if its parts require each other" {
  items = [
    sample("a", 1, requires: ["a", "b"]),
    sample("b", 1, requires: ["c"]),
    sample("c", 1, requires: ["b"]),
  ]

  expect ids_of(chosen(items, room_for(3))) == "a b c"
  expect ids_of(chosen(items, room_for(2))) == "b c"
  expect ids_of(chosen(items, room_for(1))) == ""
}

test "an item stays out if it, or anything it requires, is missing or not permitted" {
  items = [
    sample("ours", 1, sharing: :schools(["lira", "gulu"])),
    sample("theirs", 1, sharing: :schools(["lira"])),
    sample("private", 1, sharing: :nobody),
    sample("near", 1, requires: ["ours", "private"]),
    sample("far", 1, requires: ["near"]),
    sample("broken", 1, requires: ["missing"]),
  ]

  expect ids_of(chosen(items, room_for(99))) == "ours"
}

// Minimums

test "a minimum comes before priority" {
  items = [sample("film", 4, priority: 100), sample("sums", 2, subjects: ["maths"])]
  expect ids_of(chosen(items, room_for(5))) == "film"
  expect ids_of(chosen(items, room_for(5), [at_least(1, "maths")])) == "sums"
}

test "priority, and then id, breaks a tie between the lessons that could meet a minimum" {
  // These share an atlas, which makes them look cheap to one of the two greedy passes.
  decoys = ["x", "y", "z"].map(id => sample(id, 0, subjects: ["maths"], requires: ["atlas"]))
    + [sample("atlas", 3)]
  others = each(decoys, [])
  for (priority_of_b, winner) in [(49, "a"), (50, "a"), (51, "b")] {
    a = sample("a", 2, priority: 50, subjects: ["maths"])
    b = sample("b", 2, priority: priority_of_b, subjects: ["maths"])
    expect ids_of(chosen([a, b] + others, room_for(3), [at_least(1, "maths")])) == winner
  }
}

test "minimums are met with the lessons that take less room, which leaves it for priority" {
  items = ["x", "y", "z"].map(id => sample(id, 0, subjects: ["maths"], requires: ["atlas"])) + [
    sample("atlas", 5),
    sample("clay", 0, priority: 1, subjects: ["art"]),
    sample("crayons", 1, priority: 1, subjects: ["art"]),
    sample("sums", 2, subjects: ["maths"]),
    sample("tables", 2, subjects: ["maths"]),
    sample("soap", 0, subjects: ["health"]),
    sample("film", 6, priority: 100),
  ]

  wanted = [at_least(2, "maths"), at_least(1, "art"), at_least(1, "health")]
  expect ids_of(chosen(items, room_for(10), wanted)) == "clay film soap sums tables"
}

test "larger lessons are chosen if only they fit, by sharing an attachment" {
  items = [
    sample("alone", 5, subjects: ["maths"]),
    sample("a", 1, subjects: ["maths"], requires: ["book"]),
    sample("b", 1, subjects: ["maths"], requires: ["book"]),
    sample("book", 6),
  ]

  expect ids_of(chosen(items, room_for(8), [at_least(2, "maths")])) == "a b book"
}

test "priority breaks a tie between lessons whose attachments take the same room" {
  items = ["x", "y", "z"].map(id => sample(id, 0, subjects: ["maths"], requires: ["atlas"]))
    + [sample("atlas", 2, body: "Maps ".repeat(100)), sample("chart-a", 1), sample("chart-b", 1)]
  for (priority_of_b, winner) in [(49, "a"), (50, "a"), (51, "b")] {
    a = sample("a", 1, priority: 50, subjects: ["maths"], requires: ["chart-a"])
    b = sample("b", 1, priority: priority_of_b, subjects: ["maths"], requires: ["chart-b"])
    ids = ids_of(chosen([a, b] + items, room_for(2), [at_least(1, "maths")]))
    expect ids == "{winner} chart-{winner}"
  }
}

test "priority breaks a tie between two textbooks that each have enough lessons" {
  items = [
    sample("alone", 5, subjects: ["maths"]),
    sample("a", 1, priority: 60, subjects: ["maths"], requires: ["x"]),
    sample("b", 1, priority: 60, subjects: ["maths"], requires: ["x"]),
    sample("c", 1, priority: 70, subjects: ["maths"], requires: ["y"]),
    sample("d", 1, priority: 70, subjects: ["maths"], requires: ["y"]),
    sample("x", 6),
    sample("y", 6),
  ]

  expect ids_of(chosen(items, room_for(8), [at_least(2, "maths")])) == "c d y"
}

test "priority breaks a tie between the lessons of a shared textbook" {
  items = [
    sample("alone", 5, subjects: ["maths"]),
    sample("a", 1, priority: 70, subjects: ["maths"], requires: ["book"]),
    sample("b", 1, priority: 60, subjects: ["maths"], requires: ["book"]),
    sample("c", 1, priority: 80, subjects: ["maths"], requires: ["book"]),
    sample("book", 6),
  ]

  expect ids_of(chosen(items, room_for(8), [at_least(2, "maths")])) == "a book c"
}

test "priority breaks a tie between lessons that serve several subjects" {
  items = [
    sample("atlas", 6),
    sample("book", 3),
    sample("sums", 5, subjects: ["maths"]),
    sample("soap", 0, subjects: ["health"]),
    sample("shapes", 2, subjects: ["art", "maths"], requires: ["atlas"]),
    sample("tiles", 0, subjects: ["art", "maths"], requires: ["atlas"]),
    sample("doses", 3, subjects: ["health", "maths"]),
    sample("maps", 2, subjects: ["art"], requires: ["atlas", "book"]),
    sample("high", 2, priority: 79, subjects: ["art", "health"]),
    sample("last", 2, subjects: ["art", "health"]),
  ]

  wanted = [at_least(2, "art"), at_least(2, "health"), at_least(6, "maths")]
  expect ids_of(chosen(items, room_for(18), wanted)) == "atlas doses high shapes soap sums tiles"
}

test "a lesson doesn't win a tie because one that's left out requires it" {
  items = [
    sample("a", 2, priority: 9, subjects: ["maths"]),
    sample("b", 2, subjects: ["maths"]),
    sample("c", 1, subjects: ["maths"], requires: ["b"]),
    sample("alone", 5, subjects: ["art"]),
    sample("x", 1, subjects: ["art"], requires: ["book"]),
    sample("y", 1, subjects: ["art"], requires: ["book"]),
    sample("book", 6),
  ]

  expect ids_of(chosen(items, room_for(10), [at_least(1, "maths"), at_least(2, "art")]))
    == "a book x y"
}

test "an earlier minimum is met in another way, to make room for a later one" {
  items = [
    sample("sums", 2, subjects: ["maths"]),
    sample("doses", 5, subjects: ["maths", "health"]),
  ]

  wanted = [at_least(1, "maths"), at_least(1, "art"), at_least(1, "health")]
  expect ids_of(chosen(items, room_for(5), wanted)) == "doses"
}

test "a lesson that no minimum needs doesn't come before priority" {
  items = [
    sample("sums", 2, subjects: ["maths"]),
    sample("doses", 5, subjects: ["maths", "health"]),
    sample("film", 2, priority: 100),
  ]

  expect ids_of(chosen(items, room_for(7), [at_least(1, "maths"), at_least(1, "health")]))
    == "doses film"
}

test "when two minimums don't both fit, the one that's listed first is met" {
  items = [sample("sums", 3, subjects: ["maths"]), sample("soap", 2, subjects: ["health"])]
  expect ids_of(chosen(items, room_for(4), [at_least(1, "maths"), at_least(1, "health")])) == "sums"
  expect ids_of(chosen(items, room_for(4), [at_least(1, "health"), at_least(1, "maths")])) == "soap"
}

test "a minimum that can't be met gets what's left after those that can, ahead of priority" {
  items = [
    sample("film", 2, priority: 100),
    sample("a", 2, subjects: ["maths"]),
    sample("b", 2, subjects: ["maths"]),
    sample("soap", 2, subjects: ["health"]),
  ]

  expect ids_of(chosen(items, room_for(4), [at_least(3, "maths"), at_least(1, "health")]))
    == "a soap"
}

test "a search that reaches its limit says so, and a roomy disk needs no search" {
  // These have small shares, but any one of them needs the whole book.
  items = ["a", "b", "c"].map(id => sample(id, 0, subjects: ["maths"], requires: ["book"]))
    + [sample("book", 6), sample("doses", 5, subjects: ["maths", "health"])]
    + [sample("soap", 1, subjects: ["health"]), sample("wash", 1, subjects: ["health"])]
  (library, wanted) = (library_of(items), [at_least(1, "maths"), at_least(2, "health")])

  expect not choose(library, "gulu", wanted, room_for(6), step_limit: 0).is_search_complete
  expect choose(library, "gulu", wanted, room_for(6)).is_search_complete
  expect choose(library, "gulu", wanted, room_for(99), step_limit: 0).is_search_complete
}

test "a search that gave up on one minimum isn't complete, even if a later one fills the disk" {
  items = ["a", "b"].map(id => article(id, "T", ["maths"], requires: ["book"]))
    + [sample("book", 8), sample("sheet", 3, subjects: ["maths"])]
    + [sample("soap", 8, subjects: ["health"])]
  wanted = [at_least(2, "maths"), at_least(1, "health")]

  hurried = choose(library_of(items), "gulu", wanted, room_for(8), step_limit: 0)
  expect hurried.ids.keys() == ["soap"] and not hurried.is_search_complete
  expect ids_of(chosen(items, room_for(8), wanted)) == "a b book"
}

// Links that become plain text

// The room that these items take on a disk that has no others.
fn disk_bytes(items: [Item]) -> Int {
  ids = Set.of(items.map(it => "{it.id}"))
  items.sum(it => it.page.size(ids) + it.file_bytes() + title_bytes(it, items))
}

// How much more room the titles of its attachments take than their ids would.
fn title_bytes(it: Item, items: [Item]) -> Int {
  items
    .filter(other => it.draft.requires.has(other.id))
    .sum(other => text_bytes(other.draft.title) - other.id.size)
}

test "a lesson goes in if it fits once its links to omitted material are plain text" {
  sums = sample("sums", 0, priority: 9, subjects: ["maths"], body: "[[film]] ".repeat(10))
  items = [sums, sample("film", 100), sample("poem", 0)]
  expect ids_of(chosen(items, disk_bytes([sums]), each([at_least(1, "maths")], []))) == "sums"
}

test "a search that gives up isn't left with pages that only look small without their links" {
  links = List.filled_by(60, at => "[[index-{at}|x]]").join("")
  indexes = List.filled_by(60, at => sample("index-{at}", 0, subjects: ["maths"], body: links))
  lessons =
    List.filled_by(60, at => sample("lesson-{at}", 0, subjects: ["maths"], body: "x".repeat(150)))
  wanted = [at_least(100, "maths")]
  choice = choose(library_of(indexes + lessons), "gulu", wanted, disk_bytes(lessons), 10_000)
  expect not choice.is_search_complete
  expect choice.ids.size >= lessons.size
}

// Minimums that can't be met

fn maths_shelf() -> List<Item> {
  List.filled_by(9, at => article("l{at + 1}", "T", ["maths"], requires: ["book"]))
    + [sample("book", 9), sample("alone", 5, subjects: ["maths"])]
}

const nine_lessons = "l1 l2 l3 l4 l5 l6 l7 l8 l9"

test "a minimum that's too high still gets all the lessons that share a book" {
  wanted = [at_least(each(9, 10, 10_000), "maths")]
  expect ids_of(chosen(maths_shelf(), 10_000_000, wanted)) == "book {nine_lessons}"
}

test "a smaller disk gets the lone lesson, and a larger one gets them all" {
  wanted = [at_least(10, "maths")]
  expect ids_of(chosen(maths_shelf(), 8_000_000, wanted)) == "alone"
  expect ids_of(chosen(maths_shelf(), 15_000_000, wanted)) == "alone book {nine_lessons}"
}

test "an unmet minimum's book comes before priority" {
  items = maths_shelf() + [sample("film", 4, priority: 100)]
  expect ids_of(chosen(items, 10_000_000, [at_least(10, "maths")])) == "book {nine_lessons}"
}

test "a minimum that can be met isn't given up to bring an unmet one closer" {
  items = maths_shelf() + [sample("soap", 2, subjects: ["health"])]
  expect ids_of(chosen(items, 10_000_000, [at_least(10, "maths"), at_least(1, "health")]))
    == "alone soap"
}

test "a minimum is met in another way, to bring an unmet one closer" {
  items = maths_shelf() + [
    sample("soap", 2, subjects: ["health"]),
    article("doses", "T", ["health"], requires: ["book"]),
  ]
  wanted = [at_least(1, "health"), at_least(10, "maths")]
  expect ids_of(chosen(items, 10_000_000, wanted)) == "book doses {nine_lessons}"
}

test "of two unmet minimums, the one that's listed first gets the room" {
  items = maths_shelf()
    + [sample("atlas", 9)]
    + ["g1", "g2", "g3"].map(id => article(id, "T", ["geography"], requires: ["atlas"]))
  (geography, maths) = (at_least(5, "geography"), at_least(10, "maths"))
  expect ids_of(chosen(items, 10_000_000, [geography, maths])) == "atlas g1 g2 g3"
  expect ids_of(chosen(items, 10_000_000, [maths, geography])) == "book {nine_lessons}"
}

// Libraries of several textbooks

fn seven_books() -> List<Item> {
  var items = List.filled_by(30, at => resource("sheet-{at}", 3_000_000, subjects: ["maths"]))
  for n in 1..=7 {
    items.push(sample("book-{n}", 10 + n))
    for at in 0..3 * n {
      items.push(resource("lesson-{n}-{at}", 100_000, subjects: ["maths"], requires: ["book-{n}"]))
    }
  }

  items
}

test "a minimum is met by the right three of seven books" {
  maths = at_least(48, "maths")
  expect counted(chosen(seven_books(), 51_000_000, [maths]), maths) == 48
}

test "a minimum that's too high gets the right three of seven books" {
  maths = at_least(100, "maths")
  expect counted(chosen(seven_books(), 51_000_000, [maths]), maths) == 48
  expect counted(chosen(seven_books(), 55_000_000, [maths]), maths) == 54
}

// A model, which tries every subset of a small library

const subjects: List<Slug> = ["art", "health", "maths"]

// Any priority may be drawn, and ties are common.
fn random_priority(edit rng: random.Rng) -> Int {
  if rng.chance(0.5) { 50 * rng.below(3) } else { rng.below(101) }
}

// Id 9 may be required, but is never in the library.
fn random_items(edit rng: random.Rng) -> List<Item> {
  List.filled_by(
    rng.below(10),
    id => sample(
      "{id}",
      rng.below(9),
      priority: random_priority(edit rng),
      subjects: subjects.filter(_ => rng.below(5) < 2),
      requires: List.filled_by<Slug>(10, other => "{other}").filter(_ => rng.below(10) == 0),
      sharing: if rng.below(12) == 0 { :nobody } else { :any_school },
    ),
  )
}

fn is_sound(subset: [Item], budget: Int) -> Bool {
  disk_bytes(subset) <= budget and subset.all(it => {
    it.draft.sharing is :any_school
      and it.draft.requires.all(id => subset.any(other => other.id == id))
  })
}

fn sound_subsets(items: [Item], budget: Int) -> List<List<Item>> {
  var subsets: List<List<Item>> = [[]]
  for it in items { subsets += subsets.map(subset => subset + [it]) }
  subsets.filter(subset => is_sound(subset, budget))
}

// How well a subset serves a school, where greater is better. First comes which minimums it meets,
// and then how close it gets to each, both in the school's order.
fn merit(subset: [Item], wanted: [Minimum]) -> (List<Bool>, List<Int>) {
  (
    wanted.map(minimum => counted(subset, minimum) == minimum.items),
    wanted.map(minimum => counted(subset, minimum)),
  )
}

fn counted(subset: [Item], minimum: Minimum) -> Int {
  min(subset.count(it => it.draft.subjects.has(minimum.subject)), minimum.items)
}

test "no sound collection serves the minimums better, or has room for more" {
  var rng = random.new(each(0..20))
  for _ in 0..100 {
    items = random_items(edit rng)
    wanted = subjects.map(subject => at_least(1 + rng.below(3), subject))
    budget = room_for(rng.below(25))

    choice = choose(library_of(items), "gulu", wanted, budget)
    ours = items.filter(it => choice.ids.has(it.id))
    expect choice.is_search_complete and is_sound(ours, budget)
    for other in sound_subsets(items, budget) {
      expect merit(other, wanted) <= merit(ours, wanted)
      expect other.size <= ours.size or other.count(it => choice.ids.has(it.id)) < ours.size
    }
  }
}

// Three textbooks, and six lessons that may each require any of them, or an earlier lesson.
fn random_shelf(edit rng: random.Rng) -> List<Item> {
  List.filled_by(
    9,
    id => sample(
      "{id}",
      if id < 3 { 3 + rng.below(7) } else { rng.below(2) * rng.below(5) },
      priority: random_priority(edit rng),
      subjects: subjects.filter(_ => rng.chance(if id < 3 { 0.1 } else { 0.5 })),
      requires: List
        .filled_by(id, other => other)
        .filter(other => rng.chance(if other < 3 { 0.3 } else { 0.1 }))
        .map(other => "{other}"),
    ),
  )
}

test "wherever a search stops, it's only called complete if nothing serves the school better" {
  var rng = random.new(each(0..20))
  for _ in 0..50 {
    items = random_shelf(edit rng)
    wanted = subjects.map(subject => at_least(1 + rng.below(6), subject))
    budget = room_for(rng.below(25))
    best = sound_subsets(items, budget).map(subset => merit(subset, wanted)).max()

    for step_limit in [0, 100, 1_000, 3_000, 10_000, minimums.max_steps] {
      choice = choose(library_of(items), "gulu", wanted, budget, step_limit)
      ours = items.filter(it => choice.ids.has(it.id))
      expect is_sound(ours, budget)
      if choice.is_search_complete {
        expect merit(ours, wanted) == best
      } else {
        expect step_limit < minimums.max_steps
      }
    }
  }
}

test "the best collection is found when a single byte decides it" {
  var rng = random.new(each(0..10))
  for _ in 0..50 {
    items = if rng.chance(0.5) { random_items(edit rng) } else { random_shelf(edit rng) }
    wanted = subjects.map(subject => at_least(1 + rng.below(6), subject))
    subsets = sound_subsets(items, room_for(99))
    exact = disk_bytes(subsets[rng.below(subsets.size)])
    for budget in max(exact - 1, 0)..=exact {
      rivals = subsets.filter(subset => is_sound(subset, budget))
      ours = chosen(items, budget, wanted)
      expect is_sound(ours, budget)
      expect merit(ours, wanted) == rivals.map(rival => merit(rival, wanted)).max()
    }
  }
}

test "the order in which items were saved doesn't matter, wherever the search stops" {
  var rng = random.new(each(0..10))
  step_limit = each(1_000, minimums.max_steps)
  for _ in 0..50 {
    (items, budget) = (random_shelf(edit rng), room_for(rng.below(25)))
    wanted = subjects.map(subject => at_least(1 + rng.below(6), subject))
    expect choose(library_of(items), "gulu", wanted, budget, step_limit)
      == choose(library_of(items.reversed()), "gulu", wanted, budget, step_limit)
  }
}

test "a school that raises its only minimum never gets fewer items toward it" {
  var rng = random.new(each(0..20))
  for _ in 0..50 {
    (items, budget) = (random_shelf(edit rng), room_for(rng.below(25)))
    var before = 0
    for count in 1..=items.size {
      minimum = at_least(count, "maths")
      choice = choose(library_of(items), "gulu", [minimum], budget)
      now = counted(items.filter(it => choice.ids.has(it.id)), minimum)
      expect choice.is_search_complete
      expect now >= before
      before = now
    }
  }
}

// Priority, against the same model

fn by_rank(items: [Item]) -> List<Item> { items.sorted_by(it => (-it.draft.priority, it.id[..])) }

// Which of the items a subset has, so that having an earlier one outweighs all the later ones.
fn marks(subset: [Item], ranked: [Item]) -> List<Bool> {
  ranked.map(it => subset.any(other => other.id == it.id))
}

fn taken_for_minimums(
  items: [Item],
  budget: Int,
  wanted: [Minimum],
  step_limit: Int = minimums.max_steps,
) -> Set<Text> {
  all = candidates.for_school(library_of(items), "gulu", wanted)
  minimums.meet(all, wanted, budget, step_limit).selection.ids()
}

fn having(subsets: [List<Item>], ids: Set<Text>) -> List<List<Item>> {
  subsets.filter(subset => subset.count(it => ids.has(it.id)) == ids.size)
}

test "the room that the minimums leave goes to the highest priorities" {
  var rng = random.new(each(0..20))
  for _ in 0..50 {
    items = if rng.chance(0.5) { random_items(edit rng) } else { random_shelf(edit rng) }
    wanted = rng.sample(subjects, rng.below(3)).map(subject => at_least(1 + rng.below(3), subject))
    budget = room_for(rng.below(25))

    needed = taken_for_minimums(items, budget, wanted)
    rivals = having(sound_subsets(items, budget), needed)

    ranked = by_rank(items)
    expect marks(chosen(items, budget, wanted), ranked)
      == rivals.map(rival => marks(rival, ranked)).max()
    expect needed.size <= wanted.sum(minimum => minimum.items) + required_among(items, needed)
  }
}

test "wherever a search stops, the minimums take all that helps them and nothing more" {
  set_time_limit(120s)
  var rng = random.new(each(0..20))
  for _ in 0..50 {
    for items in [random_items(edit rng), random_shelf(edit rng), random_articles(edit rng)] {
      wanted = subjects.map(subject => at_least(1 + rng.below(3), subject))
      budget = rng.below(disk_bytes(items) + 1)
      rivals = sound_subsets(items, budget)
      for step_limit in [0, minimums.max_steps] {
        needed = taken_for_minimums(items, budget, wanted, step_limit)
        ours = items.filter(it => needed.has(it.id))
        for more in having(rivals, needed) { expect merit(more, wanted) == merit(ours, wanted) }
        for part in sound_subsets(ours, budget) {
          expect part.size == ours.size or merit(part, wanted) < merit(ours, wanted)
        }
      }
    }
  }
}

// How many of these items another of them requires.
fn required_among(items: [Item], ids: Set<Text>) -> Int {
  ids.count(id => items.any(it => ids.has(it.id) and it.id != id and it.draft.requires.has(id)))
}

test "of two lessons that differ only in rank, the lower is chosen alone only if it's required" {
  var rng = random.new(each(0..40))
  for _ in 0..500 {
    var items = random_shelf(edit rng)
    original = copy items[if rng.chance(0.5) { 8 } else { rng.below(9) }]
    items.push(Item("9", 1, Draft {
      ..original.draft,
      priority: random_priority(edit rng),
      subjects: original.draft.subjects.reversed(),
      requires: original.draft.requires.reversed(),
    }))

    wanted = subjects.map(subject => at_least(1 + rng.below(6), subject))
    budget = room_for(rng.below(25))

    ours = chosen(items, budget, wanted)
    twins = by_rank([original, items[9]])
    expect marks(ours, twins) != [false, true] or ours.any(it => it.draft.requires.has(twins[1].id))
  }
}

// Links, against the same model

// Short articles, whose links take much of their room. Id 8 is never in the library.
fn random_articles(edit rng: random.Rng) -> List<Item> {
  List.filled_by(
    8,
    id => sample(
      "{id}",
      0,
      priority: random_priority(edit rng),
      subjects: subjects.filter(_ => rng.chance(0.5)),
      requires: List.filled_by<Slug>(8, other => "{other}").filter(_ => rng.chance(0.08)),
      sharing: if rng.chance(0.05) { :nobody } else { :any_school },
      body: "x".repeat(rng.below(40)) + random_links(edit rng, rng.below(9)),
    ),
  )
}

fn random_links(edit rng: random.Rng, count: Int) -> Text {
  List.filled_by(count, _ => "[[{rng.below(9)}]]").join("")
}

// Chooses from these articles for a budget that's some subset's exact size, or a byte less.
fn expect_best_use_of_room(items: [Item], edit rng: random.Rng) {
  wanted = rng.sample(subjects, rng.below(4)).map(subject => at_least(1 + rng.below(5), subject))
  subsets = sound_subsets(items, room_for(0))
  budget = max(disk_bytes(subsets[rng.below(subsets.size)]) - rng.below(2), 0)
  rivals = subsets.filter(subset => is_sound(subset, budget))

  ours = chosen(items, budget, wanted)
  expect is_sound(ours, budget)
  expect merit(ours, wanted) == rivals.map(rival => merit(rival, wanted)).max()

  (needed, ranked) = (taken_for_minimums(items, budget, wanted), by_rank(items))
  expect marks(ours, ranked) == having(rivals, needed).map(rival => marks(rival, ranked)).max()
}

test "minimums and then priority get all the room that the rewritten pages leave" {
  var rng = random.new(each(0..30))
  for _ in 0..50 {
    items = random_articles(edit rng)
    expect_best_use_of_room(items, edit rng)
  }
}

test "priority breaks a tie between lessons that have the same links" {
  var rng = random.new(each(0..20))
  for _ in 0..250 {
    // Nothing links to either twin, and their rival differs from them only in where its links lead.
    var items = random_articles(edit rng)
    (draft, links) = (copy items[0].draft, random_links(edit rng, 3))
    for (id, body) in [("x", links), ("y", links), ("z", random_links(edit rng, 3))] {
      items.push(Item(id, 1, Draft { ..draft, body, priority: random_priority(edit rng) }))
    }

    wanted = subjects.map(subject => at_least(1 + rng.below(6), subject))
    ours = chosen(items, rng.below(disk_bytes(items)), wanted)
    expect marks(ours, by_rank(items[8..10])) != [false, true]
  }
}

// Attachments' titles, against the same model

test "a lesson pays for its attachment's title to the byte, whether it's longer or shorter than the id" {
  (title, bytes) = each(("Map", 201), ("Map of Uganda", 231), ("Rivers & lakes", 246))
  items = [article("rivers", "R", ["maps"], requires: ["uganda"]), article("uganda", title)]
  wanted: List<Minimum> = each([at_least(1, "maps")], [])
  expect ids_of(chosen(items, bytes, wanted)) == "rivers uganda"
  expect ids_of(chosen(items, bytes - 1, wanted)) == "uganda"
  expect edition.assemble(library_of(items), "gulu", wanted, bytes).collection.bytes == bytes
}

// Short articles with many attachments, whose titles may be far longer or shorter than their ids.
fn random_titled(edit rng: random.Rng) -> List<Item> {
  ids = List.filled_by<Slug>(8, at => "{at}" + "x".repeat(rng.below(64)))
  ids.map(id => Item(id, 1, Draft {
    title: "T" + "&".repeat(rng.below(2) * rng.below(30)),
    sharing: :any_school,
    body: "[[{ids[rng.below(8)]}]]".repeat(rng.below(3)),
    subjects: subjects.filter(_ => rng.chance(0.5)),
    priority: random_priority(edit rng),
    requires: ids.filter(_ => rng.chance(0.15)),
  }))
}

test "minimums and then priority get all the room that attachments' titles leave" {
  var rng = random.new(each(0..20))
  for _ in 0..50 {
    items = random_titled(edit rng)
    expect_best_use_of_room(items, edit rng)
  }
}

// A model for larger libraries, which tries every subset of their textbooks

// Some 150 lessons. Most require one book and are on its subject, but a few are on another subject,
// or require a second book. The rest are larger sheets that stand alone.
fn random_lessons(edit rng: random.Rng, books: [Item]) -> List<Item> {
  // Lessons of just the same size are hard in one way, and those that all differ in another.
  spread = if rng.chance(0.5) { 1 } else { 500_000 }
  var lessons = List.filled_by(30, at => {
    resource("sheet-{at}", 3_000_000 + rng.below(spread), subjects: [subjects[rng.below(3)]])
  })

  for book in books {
    usual = subjects[rng.below(3)]
    for at in 0..rng.between(1, 30) {
      subject = if rng.chance(0.2) { subjects[rng.below(3)] } else { usual }
      requires = books.map(it => copy it.id).filter(id => id == book.id or rng.chance(0.02))
      lessons.push(
        resource(
          "{book.id}-{at}",
          100_000 + rng.below(spread),
          subjects: [subject],
          requires: requires,
        )
      )
    }
  }

  lessons
}

// Once the books are settled nothing else is shared, so each subject takes its smallest lessons.
fn best_with(books: [Item], lessons: [Item], wanted: [Minimum], budget: Int) -> List<Item> {
  usable = lessons
    .filter(it => it.draft.requires.all(id => books.any(book => book.id == id)))
    .sorted_by(it => it.bytes() + title_bytes(it, books))
  var taken = copy books, spare = List<Item>(), room = budget - books.sum(it => it.bytes())
  for minimum in wanted {
    smallest =
      copy usable.filter(it => it.draft.subjects.has(minimum.subject)).first_items(minimum.items)
    bytes = smallest.sum(it => it.bytes() + title_bytes(it, books))
    if smallest.size == minimum.items and bytes <= room {
      taken += smallest
      room -= bytes
    } else {
      spare += smallest
    }
  }

  for it in spare {
    bytes = it.bytes() + title_bytes(it, books)
    if bytes > room { continue }
    taken.push(it)
    room -= bytes
  }

  taken
}

test "an ordinary library's search is complete, and no choice of books serves the school better" {
  set_time_limit(120s)
  var rng = random.new(each(0..50))
  for _ in 0..6 {
    books = List.filled_by(8, n => sample("book-{n}", rng.between(8, 20)))
    lessons = random_lessons(edit rng, books)
    wanted =
      rng.sample(subjects, rng.between(1, 3)).map(subject => at_least(rng.between(1, 50), subject))
    budget = rng.between(10_000_000, 120_000_000)

    ours = chosen(books + lessons, budget, wanted)
    rivals = sound_subsets(books, budget).map(subset => best_with(subset, lessons, wanted, budget))
    expect is_sound(ours, budget)
    expect merit(ours, wanted) == rivals.map(rival => merit(rival, wanted)).max()
  }
}

// Editions with a start page

// The size of the edition that's assembled, and the paths of its lists.
fn assembled(items: [Item], budget: Int, wanted: [Minimum] = []) -> (Int, Text) {
  stored = edition.assemble(library_of(items), "gulu", wanted, budget, "Gulu").collection
  (stored.bytes, stored.index_pages.keys()[1..].join(" "))
}

test "a lesson pays for its line and its subject's page, to the byte" {
  items = [article("sums", "Sums", ["maths"])]
  wanted: List<Minimum> = each([at_least(1, "maths")], [])
  expect ids_of(chosen(items, each(73, 307), wanted, start_page: "Gulu")) == ""
  expect ids_of(chosen(items, 308, wanted, start_page: "Gulu")) == "sums"
}

test "a lesson pays for each of its subjects, and a page that two share is paid for once" {
  long = Draft { title: "B", sharing: :any_school, subjects: ["maths"], body: "x".repeat(50) }
  items = [article("a", "A", ["maths", "art"]), Item("b", 1, long)]
  expect ids_of(chosen(items, 400, [at_least(1, "maths")], start_page: "Gulu")) == "b"
  expect ids_of(chosen(items, 604, [at_least(2, "maths")], start_page: "Gulu")) == "a b"
  expect ids_of(chosen(items, 603, [at_least(1, "art"), at_least(2, "maths")], start_page: "Gulu"))
    == "a"

  expect assembled(items, 400, [at_least(1, "maths")]) == (354, "subject-maths.html")
  expect assembled(items, 604, [at_least(2, "maths")])
    == (604, "subject-maths.html subject-art.html")
  expect assembled(items, 603, [at_least(1, "art"), at_least(2, "maths")])
    == (444, "subject-art.html subject-maths.html")
}

test "a lesson with a longer line doesn't tie with one whose page is the same size" {
  items = [article("a", "T", ["maths"]), article("longer", "T", ["maths"], priority: 9)]
  expect items[0].bytes() == items[1].bytes()
  expect ids_of(chosen(items, each(296, 301), [at_least(1, "maths")], start_page: "Gulu")) == "a"
}

test "a start page doesn't stop the search from finding the right three of seven books" {
  maths = at_least(100, "maths")
  expect counted(chosen(seven_books(), 51_000_000, [maths], start_page: "Gulu"), maths) == 48
  expect counted(chosen(seven_books(), 55_000_000, [maths], start_page: "Gulu"), maths) == 54
}

test "the search finds the lessons that share a second subject, where no others fit" {
  // Each of 30 classes has two lessons, apart from one that has three.
  items = List.filled_by(61, at => {
    article("l{at + 10}", "T", ["maths", "class-{10 + if at == 60 { 17 } else { at / 2 }}"])
  })

  expect ids_of(chosen(items, 750, [at_least(each(3, 4), "maths")], start_page: "Gulu"))
    == "l44 l45 l70"
}

test "a lesson that takes its attachment off Other material has that room" {
  items = [
    article("fig", "Figure", priority: 90),
    article("sums", "Sums", ["maths"], requires: ["fig"], priority: 50),
  ]

  expect ids_of(chosen(items, 331, start_page: "Gulu")) == ""
  expect ids_of(chosen(items, each(332, 447), start_page: "Gulu")) == "fig"
  expect ids_of(chosen(items, 448, start_page: "Gulu")) == "fig sums"
  expect assembled(items, 447) == (332, "other.html")
  expect assembled(items, 448) == (448, "subject-maths.html")
}

test "items that only require each other both pay for their lines on Other material" {
  pair = [article("x", "X", requires: ["y"]), article("y", "Y", requires: ["x"])]
  expect ids_of(chosen(pair, 528, start_page: "Gulu")) == ""
    and ids_of(chosen(pair, 529, start_page: "Gulu")) == "x y"

  items = pair[..] + [article("sums", "Sums", ["maths"], requires: ["x"])]
  expect ids_of(chosen(items, 609, start_page: "Gulu")) == "x y"
    and ids_of(chosen(items, 610, start_page: "Gulu")) == "sums x y"
  expect assembled(pair, 100_000) == (529, "other.html")
  expect assembled(items, 100_000) == (610, "subject-maths.html")
}

test "room that a lesson frees goes to a higher one that was skipped, before a lower one" {
  items = [
    article("fig", "&".repeat(40), priority: 90),
    article("high", "T", ["maths"], priority: 70),
    article("sums", "T", ["maths"], requires: ["fig"], priority: 50),
    article("last", "T", ["maths"], priority: 10),
  ]

  budget = indexed_bytes(items[..3])
  expect indexed_bytes(items[..1]) <= budget < indexed_bytes(items[..2])
  expect ids_of(chosen(items, budget, start_page: "Gulu")) == "fig high sums"
}

// A model of a disk with a start page, from the ticket's words. It uses none of the code's sizes.

fn text_bytes(text: Str) -> Int { text.size + 4 * text.count("&") }
fn head_bytes(heading: Str) -> Int { 65 + 2 * text_bytes(heading) }
fn line_bytes(path: Str, label: Str) -> Int { 23 + path.size + text_bytes(label) }

fn list_bytes(path: Str, heading: Str, listed: [Item]) -> Int {
  if listed.is_empty() { return 0 }
  head_bytes(heading)
    + line_bytes(path, heading)
    + listed.sum(it => line_bytes("item-{it.id}.html", it.draft.title))
}

// These items, and all among `items` that they require, directly or not.
fn with_required(take some_items: List<Item>, items: [Item]) -> List<Item> {
  loop {
    more =
      items.filter(it => some_items.any(own => own.id == it.id or own.draft.requires.has(it.id)))
    if more.size == some_items.size { return more }
    some_items = more
  }
}

fn indexed_bytes(items: [Item]) -> Int {
  reached = with_required(items.filter(it => not it.draft.subjects.is_empty()), items)
  others = items.filter(it => not reached.any(other => other.id == it.id))
  carried = Set.of(items.flat_map(it => it.draft.subjects)).keys()
  disk_bytes(items)
    + head_bytes("Gulu")
    + list_bytes("other.html", "Other material", others)
    + carried.sum(subject => {
      list_bytes(
        "subject-{subject}.html",
        subject,
        items.filter(it => it.draft.subjects.has(subject)),
      )
    })
}

// Short articles, for which the index pages take much of the room. Half have no subject, and some
// of those have a line that's larger than a whole lesson.
fn random_listed(edit rng: random.Rng) -> List<Item> {
  (tangle, spread) = (0.05 + 0.15 * rng.float(), 0.2 + 0.3 * rng.float())
  List.filled_by(8, id => {
    own = if rng.chance(0.4) {
      []
    } else {
      (subjects + ["p5", "p6"]).filter(_ => rng.chance(spread))
    }

    Item("{id}", 1, Draft {
      title: "T" + "&".repeat(
        if own.is_empty() and rng.chance(0.6) { rng.below(150) } else { rng.below(3) }
      ),
      sharing: if rng.chance(0.03) { :nobody } else { :any_school },
      body: random_links(edit rng, rng.below(2) * rng.below(5)),
      subjects: own,
      priority: random_priority(edit rng),
      requires: List.filled_by<Slug>(8, other => "{other}").filter(_ => rng.chance(tangle)),
    })
  })
}

// Some subset's exact size, or a byte less.
fn tight_budget(edit rng: random.Rng, subsets: [List<Item>]) -> Int {
  max(indexed_bytes(subsets[rng.below(subsets.size)]) - rng.below(2), head_bytes("Gulu"))
}

test "with a start page, a search is only called complete if nothing serves the school better" {
  var rng = random.new(each(0..30))
  for _ in 0..50 {
    items = if rng.chance(0.7) { random_listed(edit rng) } else { random_shelf(edit rng) }
    wanted =
      rng.sample(subjects, rng.between(1, 3)).map(subject => at_least(1 + rng.below(4), subject))
    subsets = sound_subsets(items, room_for(99))
    budget = tight_budget(edit rng, subsets)
    rivals = subsets.filter(subset => indexed_bytes(subset) <= budget)

    stored = edition.assemble(library_of(items), "gulu", wanted, budget, "Gulu").collection
    expect stored.bytes == indexed_bytes(items.filter(it => stored.ids.has(it.id)))

    for step_limit in [0, 1_000, 10_000, minimums.max_steps] {
      choice = choose(library_of(items), "gulu", wanted, budget, step_limit, start_page: "Gulu")
      ours = items.filter(it => choice.ids.has(it.id))
      expect is_sound(ours, budget) and indexed_bytes(ours) <= budget
      expect choice.ids
        == choose(
          library_of(items.reversed()),
          "gulu",
          wanted,
          budget,
          step_limit,
          start_page: "Gulu",
        ).ids
      if choice.is_search_complete {
        expect merit(ours, wanted) == rivals.map(rival => merit(rival, wanted)).max()
      } else {
        expect step_limit < minimums.max_steps
      }
    }
  }
}

// Adds the highest lesson with which the whole edition fits, until there's none.
fn filled(take taken: List<Item>, items: [Item], budget: Int) -> List<Item> {
  loop {
    offers = by_rank(items).map(it => with_required(taken + [it], items))
    taken = offers.first_where(offer => {
      offer.size > taken.size and is_sound(offer, budget) and indexed_bytes(offer) <= budget
    }) else return taken
  }
}

test "with a start page, the minimums take only what they need, and priority has the rest" {
  set_time_limit(120s)
  var rng = random.new(each(0..40))
  for _ in 0..100 {
    items = random_listed(edit rng)
    wanted = rng.sample(subjects, rng.below(3)).map(subject => at_least(1 + rng.below(2), subject))
    budget = tight_budget(edit rng, sound_subsets(items, room_for(99)))

    all = candidates.for_school(library_of(items), "gulu", wanted, has_start_page: true)
    ids = minimums.meet(all, wanted, budget - head_bytes("Gulu"), minimums.max_steps).selection
      .ids()
    needed = items.filter(it => ids.has(it.id))
    for part in sound_subsets(needed, budget) {
      expect part.size == needed.size or merit(part, wanted) < merit(needed, wanted)
    }

    expect marks(chosen(items, budget, wanted, start_page: "Gulu"), items)
      == marks(filled(needed, items, budget), items)
  }
}

test "with a start page, priority breaks a tie between lessons that are just alike" {
  var rng = random.new(each(0..20))
  for _ in 0..250 {
    var items = if rng.chance(0.5) { random_listed(edit rng) } else { random_shelf(edit rng) }
    draft = copy items[items.size - 1].draft
    for id in ["x", "y"] {
      items.push(Item(id, 1, Draft { ..draft, priority: random_priority(edit rng) }))
    }

    wanted = subjects.map(subject => at_least(1 + rng.below(6), subject))
    ours = chosen(
      items,
      rng.between(head_bytes("Gulu"), indexed_bytes(items)),
      wanted,
      start_page: "Gulu",
    )
    expect marks(ours, by_rank(items.last_items(2))) != [false, true]
  }
}

test "an ordinary library's search is complete with a start page too, when a byte decides it" {
  var rng = random.new(each(0..25))
  for _ in 0..4 {
    books = List.filled_by(8, n => sample("book-{n}", rng.between(8, 20)))
    items = books + random_lessons(edit rng, books).map(it => {
      classes: List<Slug> = if rng.chance(0.5) { ["p{rng.between(1, 7)}"] } else { [] }
      Item(it.id, 1, Draft { ..it.draft, subjects: it.draft.subjects + classes })
    })

    wanted =
      rng.sample(subjects, rng.between(1, 3)).map(subject => at_least(rng.between(1, 50), subject))
    needed = taken_for_minimums(items, rng.between(10_000_000, 120_000_000), wanted)
    plain = items.filter(it => needed.has(it.id))
    exact = indexed_bytes(plain)
    expect merit(chosen(items, exact, wanted, start_page: "Gulu"), wanted) == merit(plain, wanted)
    expect indexed_bytes(chosen(items, exact - 1, wanted, start_page: "Gulu")) < exact
  }
}

// The least room for the minimums

// Ten lessons of a small primer, a hundred of a large course, ten videos that stand alone, and a
// film.
fn primer_and_course() -> List<Item> {
  [
    sample("film", 50, priority: 100, subjects: ["health"]),
    sample("primer", 11),
    sample("course", 90),
  ]
    + List.filled_by(10, n => article("primer-l{n}", "T", ["maths"], ["primer"], priority: 50))
    + List.filled_by(100, n => article("course-l{n}", "T", ["maths"], ["course"]))
    + List.filled_by(10, n => sample("video-{n}", 10, subjects: ["maths"]))
}

fn numbered(prefix: Str, count: Int) -> List<Text> { List.filled_by(count, n => "{prefix}{n}") }

fn with_primer(videos: Int) -> List<Text> {
  numbered("primer-l", 10) + numbered("video-", videos) + ["film", "primer"]
}

// `bytes` is the edition's size without a start page.
fn expect_edition(maths: Int, megabytes: Int, ids: [Text], bytes: Int) {
  wanted = [at_least(maths, "maths")]
  start_page: Str? = each(none, "Gulu")
  made = edition.assemble(
    library_of(primer_and_course()),
    "gulu",
    wanted,
    megabytes * 1_000_000,
    start_page,
  )
  expect made.collection.ids.keys().sorted() == ids.sorted()
  expect made.is_search_complete and made.collection.shortfalls.is_empty()
  expect start_page is not none or made.collection.bytes == bytes
}

test "a primer meets the minimum, and not a course that would leave no room for the film" {
  (megabytes, videos, bytes) =
    each((62, 0, 61_001_526), (91, 2, 81_001_776), (100, 3, 91_001_901), (140, 7, 131_002_401))
  expect_edition(10, megabytes, with_primer(videos), bytes)
}

test "the primer and videos meet a higher minimum, while they're smaller than the course" {
  expect_edition(17, 140, with_primer(7), 131_002_401)
}

test "the course meets a minimum for which it's the smaller way" {
  expect_edition(18, 141, numbered("course-l", 100) + ["film", "course"], 140_013_046)
}

fn total_priority(subset: [Item], subject: Slug) -> Int {
  subset.filter(it => it.draft.subjects.has(subject)).sum(it => it.draft.priority)
}

test "nothing that serves the minimums as well takes less room, and priority breaks a tie" {
  var rng = random.new(each(0..20))
  for _ in 0..25 {
    for items in [random_items(edit rng), random_shelf(edit rng), random_articles(edit rng)] {
      wanted =
        rng.sample(subjects, rng.between(1, 3)).map(subject => at_least(1 + rng.below(4), subject))
      budget = rng.below(disk_bytes(items) + 1)
      needed = taken_for_minimums(items, budget, wanted)
      ours = items.filter(it => needed.has(it.id))
      for rival in sound_subsets(items, disk_bytes(ours)) {
        if merit(rival, wanted) < merit(ours, wanted) { continue }
        expect disk_bytes(rival) == disk_bytes(ours)
        if wanted is [only]
            and rival.count(it => it.draft.subjects.has(only.subject)) <= only.items {
          expect total_priority(rival, only.subject) <= total_priority(ours, only.subject)
        }
      }
    }
  }
}

test "with a start page, nothing that serves the minimums as well takes less room" {
  var rng = random.new(each(0..20))
  for _ in 0..50 {
    items = if rng.chance(0.7) { random_listed(edit rng) } else { random_shelf(edit rng) }
    wanted =
      rng.sample(subjects, rng.between(1, 3)).map(subject => at_least(1 + rng.below(4), subject))
    subsets = sound_subsets(items, room_for(99))
    room = tight_budget(edit rng, subsets) - head_bytes("Gulu")

    all = candidates.for_school(library_of(items), "gulu", wanted, has_start_page: true)
    needed = minimums.meet(all, wanted, room, minimums.max_steps).selection.ids()
    ours = items.filter(it => needed.has(it.id))
    rivals = subsets.filter(subset => merit(subset, wanted) >= merit(ours, wanted))
    expect indexed_bytes(ours) == rivals.map(rival => indexed_bytes(rival)).min()
  }
}

test "of two textbooks that take the same room, the one with a higher lesson is chosen" {
  // The fillers come between its other lesson and the first book's in the order of ids.
  items = [sample("book-a", 6), sample("book-z", 6), sample("alone", 5, subjects: ["maths"])]
    + ["a1", "a2", "z1"].map(id => sample(id, 0, subjects: ["maths"], requires: ["book-{id[..1]}"]))
    + [sample("z2", 0, priority: 1, subjects: ["maths"], requires: ["book-z"])]
    + List.filled_by(each(0, 9), n => sample("a{n + 10}", 1, subjects: ["maths"], requires: [
      "book-a",
    ]))
    + List.filled_by(9, n => sample("filler-{n}", 9))
  expect ids_of(chosen(items, room_for(6), [at_least(2, "maths")])) == "book-z z1 z2"
}

// A model of the least room for one minimum, which tries every set of textbooks

// `lessons` are on maths, and each may have one of `topics` too.
data Shelf { books: List<Item>, lessons: List<Item> }

fn random_maths_shelf(edit rng: random.Rng, topics: Int, spread: Int) -> Shelf {
  books = List.filled_by(rng.between(3, 12), n => sample("book-{n}", rng.between(5, 90)))
  var lessons = List.filled_by(rng.below(16), n => {
    resource("sheet-{n}", rng.between(3_000_000, 12_000_000), subjects: ["maths"])
  })

  for book in books {
    for n in 0..rng.between(3, 30) {
      it = resource(
        "{book.id}-{n}",
        rng.below(spread),
        priority: random_priority(edit rng),
        subjects: ["maths"],
        requires: [book.id],
      )
      own: List<Slug> = if topics > 0 { ["maths", "topic-{rng.below(topics)}"] } else { ["maths"] }
      lessons.push(Item(it.id, 1, Draft {
        ..it.draft,
        priority: min(it.draft.priority, 99),
        subjects: own,
      }))
    }
  }

  Shelf { books, lessons }
}

// The room that a subject's page takes apart from its lines, with its link on the start page.
fn page_bytes_for(subject: Str) -> Int {
  head_bytes(subject) + line_bytes("subject-{subject}.html", subject)
}

fn Shelf.least_room(self, count: Int, has_start_page: Bool) -> Int {
  // Each topic's page, and the size and book of each of its lessons, from the smallest up.
  topics = @lessons.group_by(it => it.draft.subjects[1..].join("")).map((topic, lessons) => {
    page = if has_start_page and topic != "" { page_bytes_for(topic) } else { 0 }
    (
      page,
      lessons
        .map(it => {
          lines = if has_start_page { it.draft.subjects.size } else { 0 }
          bytes =
            it.bytes() + title_bytes(it, @books) + lines * line_bytes("item-{it.id}.html", "T")
          (bytes, @books.find_where(book => it.draft.requires.has(book.id)))
        })
        .sorted_by(it => it.0),
    )
  })

  never_met = room_for(1_000_000)
  book_bytes = @books.map(it => it.bytes())
  var best = never_met
  for set in 0..1 << @books.size {
    var least = List.filled(count + 1, never_met)
    least[0] = List.filled_by(book_bytes.size, at => book_bytes[at] * ((set >> at) & 1)).sum()
    if least[0] >= best { continue }

    for (page, lessons) in topics {
      before = copy least
      usable = lessons.filter(((_, book)) => not (book is some(at) and (set >> at) & 1 == 0))
      var bytes = page
      for at, (size, _) in usable.first_items(count) {
        bytes += size
        for n in at + 1..=count { least[n] = min(least[n], before[n - at - 1] + bytes) }
      }
    }

    best = min(best, least[count])
  }

  best + if has_start_page { head_bytes("Gulu") + page_bytes_for("maths") } else { 0 }
}

fn expect_room_for_film(shelf: Shelf, edit rng: random.Rng, has_start_page: Bool) {
  maths = at_least(rng.between(3, min(40, shelf.lessons.size)), "maths")
  film = sample("film", 300, priority: 100)
  items = shelf.books + shelf.lessons + [film]
  budget = shelf.least_room(maths.items, has_start_page) + film.bytes()
  ours = if has_start_page {
    chosen(
      items,
      budget + list_bytes("other.html", "Other material", [film]),
      [maths],
      start_page: "Gulu",
    )
  } else {
    chosen(items, budget, [maths])
  }

  expect counted(ours, maths) == maths.items and ours.any(it => it.id == "film")
}

test "a disk that holds a film and the least room for its minimum gets both" {
  var rng = random.new(each(0..20))
  for _ in 0..10 {
    shelf = random_maths_shelf(edit rng, topics: 0, spread: 300_001)
    expect_room_for_film(shelf, edit rng, has_start_page: false)
  }
}

test "a disk with a start page gets the film too, even where topics' pages decide the least room" {
  var rng = random.new(each(0..10))
  (topics, spread) = (each(0, 7, 30, 100), each(1, 300, 300_001))
  shelf = random_maths_shelf(edit rng, topics, spread)
  expect_room_for_film(shelf, edit rng, has_start_page: true)
}

// Libraries with a textbook for each subject and class

const school_subjects: List<Slug> = ["maths", "english", "science", "health"]

// Three subjects in three classes. Each cell has a textbook's megabytes and its count of lessons.
fn three_by_three(cells: [(Int, Int)]) -> List<Item> {
  var items = List<Item>()
  for at, (megabytes, lessons) in cells {
    (subject, class) = (school_subjects[at / 3], "p{at % 3 + 1}")
    book = "{subject}-{class}"
    items.push(sample(book, megabytes))
    items += List.filled_by(
      lessons,
      n => resource("{book}-l{n}", 100_000, subjects: [subject, class], requires: [book]),
    )
    items += List.filled_by(5, n => resource("{book}-s{n}", 3_000_000, subjects: [subject, class]))
  }

  items
}

fn ten_of_each() -> List<Minimum> {
  ["p1", "p2", "p3", "maths", "english", "science"].map(subject => at_least(10, subject))
}

test "every disk that can meet the minimums for three subjects and three classes does" {
  items = three_by_three([
    (18, 11),
    (11, 5),
    (16, 6),
    (14, 3),
    (13, 4),
    (19, 3),
    (11, 5),
    (18, 14),
    (14, 14),
  ])

  megabytes = each(68..95)
  start_page: Str? = each(none, "Gulu")
  made =
    edition.assemble(library_of(items), "gulu", ten_of_each(), megabytes * 1_000_000, start_page)
  unmet = made.collection.shortfalls.map(it => "{it.subject} has {it.included}").join(", ")
  expect unmet == if megabytes == 68 { "english has 9" } else { "" }
  expect made.is_search_complete
}

test "no disk serves the subjects and classes worse than a smaller one does" {
  set_time_limit(300s)
  var rng = random.new(each(0..200))
  items = three_by_three(List.filled_by(9, _ => (rng.between(10, 20), rng.between(3, 15))))
  (library, wanted) = (library_of(items), ten_of_each())
  var before = merit([], wanted)
  for megabytes in 30..=110 by 2 {
    choice = choose(library, "gulu", wanted, megabytes * 1_000_000)
    now = merit(items.filter(it => choice.ids.has(it.id)), wanted)
    expect now >= before and choice.is_search_complete
    before = now
  }
}

test "the best of 25 textbooks that are all alike are found" {
  set_time_limit(120s)
  var items = List<Item>()
  for cell in 0..25 {
    (subject, class) = ("r{cell / 5}", "c{cell % 5}")
    book = "{subject}-{class}"
    items.push(sample(book, 15))
    items += List.filled_by(
      4,
      n => resource("{book}-l{n}", 100_000, subjects: [subject, class], requires: [book]),
    )
    items += List.filled_by(3, n => resource("{book}-s{n}", 3_000_000, subjects: [subject, class]))
  }

  wanted = ["c0", "c1", "r4", "r1", "c4", "r2", "r3", "r0", "c2", "c3"].map(it => at_least(24, it))
  ours = chosen(items, 374_000_000, wanted, start_page: "Gulu")
  expect wanted.map(minimum => counted(ours, minimum)) == [24, 24, 24, 24, 24, 24, 24, 15, 24, 15]
}

// A model of such a library, which keeps the least room for each count of each subject

// One subject in one class. Its lessons require the book, and its sheets don't.
data Cell { book: Item, lessons: List<Item>, sheets: List<Item> }

// Each class has a cell for each subject. There are at most 200 items.
fn random_classes(edit rng: random.Rng) -> List<List<Cell>> {
  (subject_count, class_count) = (rng.between(2, 4), rng.between(2, 7))
  (per_cell, spread) =
    (200 / (subject_count * class_count) - 1, if rng.chance(0.5) { 1 } else { 900_000 })
  List.filled_by(class_count, at => school_subjects[..subject_count].map(subject => {
    (class, book) = ("p{at + 1}", "{subject}-p{at + 1}")
    sheet_count = rng.below(min(per_cell / 2, 5) + 1)
    Cell {
      book: sample(book, rng.between(10, 20)),
      lessons: List.filled_by(rng.between(2, min(per_cell - sheet_count, 15)), n => {
        resource("{book}-l{n}", 100_000 + rng.below(spread), subjects: [subject, class], requires: [
          book,
        ])
      }),
      sheets: List.filled_by(sheet_count, n => {
        resource("{book}-s{n}", 3_000_000 + 4 * rng.below(spread), subjects: [subject, class])
      }),
    }
  }))
}

// The least room for 0, 1, 2 … of its items.
fn Cell.least_room(self) -> List<Int> {
  sheets = @sheets.map(it => it.bytes()).sorted()
  all = (sheets + @lessons.map(it => it.bytes() + title_bytes(it, [@book]))).sorted()
  List.filled_by(all.size + 1, count => {
    with_book = @book.bytes() + all[..count].sum()
    if count <= sheets.size { min(with_book, sheets[..count].sum()) } else { with_book }
  })
}

fn least_room_in(classes: [List<Cell>], wanted: [Minimum]) -> Int? {
  target_of = Map.of(wanted, it => (copy it.subject, Int(it.items)))

  // A state has each subject's count so far in one byte, and the class's in the byte after those.
  class_shift = 8 * classes[0].size
  var least = Map.of_pairs([(0, 0)])
  for at, cells in classes {
    class_target = target_of.get("p{at + 1}") else 0
    for row, cell in cells {
      (sizes, target) = (cell.least_room(), target_of.get(school_subjects[row]) else 0)
      var next = Map<Int, Int>()
      for state, bytes in least {
        (lacks, class_lacks) =
          (target - ((state >> (8 * row)) & 255), class_target - (state >> class_shift))
        for count, size in sizes.first_items(max(lacks, class_lacks) + 1) {
          key = state + (min(count, lacks) << (8 * row)) + (min(count, class_lacks) << class_shift)
          next[key] = min(next.get(key) else bytes + size, bytes + size)
        }
      }

      least = next
    }

    least = Map.of_pairs(least.filter_map((state, bytes) => {
      if state >> class_shift == class_target { (state % (1 << class_shift), bytes) } else { none }
    }))
  }

  least.get(
    List
      .filled_by(classes[0].size, row => (target_of.get(school_subjects[row]) else 0) << (8 * row))
      .sum()
  )
}

// For each way of serving the minimums better than these counts do, the least that it takes.
fn next_best(wanted: [Minimum], counts: [Int]) -> List<List<Minimum>> {
  is_met = List.filled_by(wanted.size, at => counts[at] == wanted[at].items)
  var asks = List<List<Minimum>>()
  for at, minimum in wanted {
    if is_met[at] { continue }

    var to_meet: List<Minimum> = [minimum]
    var to_raise: List<Minimum> = [at_least(counts[at] + 1, minimum.subject)]
    for other, it in wanted {
      if is_met[other] and other < at { to_meet.push(it) }
      if (is_met[other] or other < at) and counts[other] > 0 {
        to_raise.push(at_least(counts[other], it.subject))
      }
    }

    asks += [to_meet, to_raise]
  }

  asks
}

test "any library of subjects and classes gets the best collection, when a byte decides it" {
  set_time_limit(120s)
  var rng = random.new(each(0..60))
  classes = random_classes(edit rng)
  items = classes.flat_map(cells => cells.flat_map(it => it.lessons + it.sheets + [it.book]))

  // Four subjects have lower minimums, to keep the model quick.
  most = if classes[0].size == 4 { 5 } else { 10 }
  var wanted = school_subjects[..classes[0].size].map(it => at_least(rng.between(2, most), it))
    + List.filled_by(classes.size, at => at_least(rng.between(2, 10), "p{at + 1}"))
  rng.shuffle(edit wanted)

  exact =
    least_room_in(classes, wanted[..rng.between(wanted.size / 2, wanted.size)]) else 50_000_000
  for budget in exact - 1..=exact {
    ours = chosen(items, budget, wanted)
    for ask in next_best(wanted, wanted.map(minimum => counted(ours, minimum))) {
      expect not (least_room_in(classes, ask) is some(bytes) and bytes <= budget)
    }
  }
}

test "a disk with a start page meets its minimum in exactly the least room" {
  var rng = random.new(each(0..100))
  shelf = random_maths_shelf(edit rng, topics: each(7, 30, 100), spread: each(1, 300))
  maths = at_least(rng.between(3, min(40, shelf.lessons.size)), "maths")
  budget = shelf.least_room(maths.items, has_start_page: true)
  choice =
    choose(library_of(shelf.books + shelf.lessons), "gulu", [maths], budget, start_page: "Gulu")
  expect counted(shelf.lessons.filter(it => choice.ids.has(it.id)), maths) == maths.items
}
