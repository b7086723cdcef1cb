// Libraries with a textbook for each subject and class, which the search plans as a grid.

import random
import /src/choice { choose, chosen }
import /src/edition
import /src/item { Item }
import /src/samples { at_least, library_of, resource, sample }
import /src/school { Minimum }
import ./class_model { Cell, least_room_in, next_best, school_subjects }
import ./disk_model { counted, merit }

// Three subjects in three classes. Each cell has a textbook's megabytes and its count of lessons.
fn three_by_three(cells: [(Int, Int)]) -> List<Item> {
  var items = List<Item>()
  for at, (megabytes, lessons) in cells {
    (subject, class) = (school_subjects[at / 3], "p{at % 3 + 1}")
    book = "{subject}-{class}"
    items.push(sample(book, megabytes))
    items += List.filled_by(
      lessons,
      n => resource("{book}-l{n}", 100_000, subjects: [subject, class], requires: [book]),
    )
    items += List.filled_by(5, n => resource("{book}-s{n}", 3_000_000, subjects: [subject, class]))
  }

  items
}

fn ten_of_each() -> List<Minimum> {
  ["p1", "p2", "p3", "maths", "english", "science"].map(subject => at_least(10, subject))
}

test "every disk that can meet the minimums for three subjects and three classes does" {
  items = three_by_three([
    (18, 11),
    (11, 5),
    (16, 6),
    (14, 3),
    (13, 4),
    (19, 3),
    (11, 5),
    (18, 14),
    (14, 14),
  ])

  megabytes = each(68..95)
  start_page: Str? = each(none, "Gulu")
  made =
    edition.assemble(library_of(items), "gulu", ten_of_each(), megabytes * 1_000_000, start_page)
  unmet = made.collection.shortfalls.map(it => "{it.subject} has {it.included}").join(", ")
  expect unmet == if megabytes == 68 { "english has 9" } else { "" }
  expect made.is_search_complete
}

test "no disk serves the subjects and classes worse than a smaller one does" {
  set_time_limit(300s)
  var rng = random.new(each(0..200))
  items = three_by_three(List.filled_by(9, _ => (rng.between(10, 20), rng.between(3, 15))))
  (library, wanted) = (library_of(items), ten_of_each())
  var before = merit([], wanted)
  for megabytes in 30..=110 by 2 {
    choice = choose(library, "gulu", wanted, megabytes * 1_000_000)
    now = merit(items.filter(it => choice.ids.has(it.id)), wanted)
    expect now >= before and choice.is_search_complete
    before = now
  }
}

test "the best of 25 textbooks that are all alike are found" {
  set_time_limit(120s)
  var items = List<Item>()
  for cell in 0..25 {
    (subject, class) = ("r{cell / 5}", "c{cell % 5}")
    book = "{subject}-{class}"
    items.push(sample(book, 15))
    items += List.filled_by(
      4,
      n => resource("{book}-l{n}", 100_000, subjects: [subject, class], requires: [book]),
    )
    items += List.filled_by(3, n => resource("{book}-s{n}", 3_000_000, subjects: [subject, class]))
  }

  wanted = ["c0", "c1", "r4", "r1", "c4", "r2", "r3", "r0", "c2", "c3"].map(it => at_least(24, it))
  ours = chosen(items, 374_000_000, wanted, start_page: "Gulu")
  expect wanted.map(minimum => counted(ours, minimum)) == [24, 24, 24, 24, 24, 24, 24, 15, 24, 15]
}

// Each class has a cell for each subject. There are at most 200 items.
fn random_classes(edit rng: random.Rng) -> List<List<Cell>> {
  (subject_count, class_count) = (rng.between(2, 4), rng.between(2, 7))
  (per_cell, spread) =
    (200 / (subject_count * class_count) - 1, if rng.chance(0.5) { 1 } else { 900_000 })
  List.filled_by(class_count, at => school_subjects[..subject_count].map(subject => {
    (class, book) = ("p{at + 1}", "{subject}-p{at + 1}")
    sheet_count = rng.below(min(per_cell / 2, 5) + 1)
    Cell {
      book: sample(book, rng.between(10, 20)),
      lessons: List.filled_by(rng.between(2, min(per_cell - sheet_count, 15)), n => {
        resource("{book}-l{n}", 100_000 + rng.below(spread), subjects: [subject, class], requires: [
          book,
        ])
      }),
      sheets: List.filled_by(sheet_count, n => {
        resource("{book}-s{n}", 3_000_000 + 4 * rng.below(spread), subjects: [subject, class])
      }),
    }
  }))
}

test "any library of subjects and classes gets the best collection, when a byte decides it" {
  set_time_limit(120s)
  var rng = random.new(each(0..60))
  classes = random_classes(edit rng)
  items = classes.flat_map(cells => cells.flat_map(it => it.lessons + it.sheets + [it.book]))

  // Four subjects have lower minimums, to keep the model quick.
  most = if classes[0].size == 4 { 5 } else { 10 }
  var wanted = school_subjects[..classes[0].size].map(it => at_least(rng.between(2, most), it))
    + List.filled_by(classes.size, at => at_least(rng.between(2, 10), "p{at + 1}"))
  rng.shuffle(edit wanted)

  exact =
    least_room_in(classes, wanted[..rng.between(wanted.size / 2, wanted.size)]) else 50_000_000
  for budget in exact - 1..=exact {
    ours = chosen(items, budget, wanted)
    for ask in next_best(wanted, wanted.map(minimum => counted(ours, minimum))) {
      expect not (least_room_in(classes, ask) is some(bytes) and bytes <= budget)
    }
  }
}
