// The choice from random libraries of textbooks and their lessons, against textbook_model.tests.

import random
import /src/choice { choose, chosen, taken_for_minimums }
import /src/item { Draft, Item }
import /src/names { Slug }
import /src/samples { at_least, library_of, resource, sample }
import ./disk_model { counted, indexed_bytes, is_sound, list_bytes, merit, sound_subsets }
import ./draws { random_priority, subjects }
import ./textbook_model { Shelf, best_with }

// Serving the minimums

// Some 150 lessons. Most require one book and are on its subject, but a few are on another subject,
// or require a second book. The rest are larger sheets that stand alone.
fn random_lessons(edit rng: random.Rng, books: [Item]) -> List<Item> {
  // Lessons of just the same size are hard in one way, and those that all differ in another.
  spread = if rng.chance(0.5) { 1 } else { 500_000 }
  var lessons = List.filled_by(30, at => {
    resource("sheet-{at}", 3_000_000 + rng.below(spread), subjects: [subjects[rng.below(3)]])
  })

  for book in books {
    usual = subjects[rng.below(3)]
    for at in 0..rng.between(1, 30) {
      subject = if rng.chance(0.2) { subjects[rng.below(3)] } else { usual }
      requires = books.map(it => copy it.id).filter(id => id == book.id or rng.chance(0.02))
      lessons.push(
        resource(
          "{book.id}-{at}",
          100_000 + rng.below(spread),
          subjects: [subject],
          requires: requires,
        )
      )
    }
  }

  lessons
}

test "an ordinary library's search is complete, and no choice of books serves the school better" {
  set_time_limit(120s)
  var rng = random.new(each(0..50))
  for _ in 0..6 {
    books = List.filled_by(8, n => sample("book-{n}", rng.between(8, 20)))
    lessons = random_lessons(edit rng, books)
    wanted =
      rng.sample(subjects, rng.between(1, 3)).map(subject => at_least(rng.between(1, 50), subject))
    budget = rng.between(10_000_000, 120_000_000)

    ours = chosen(books + lessons, budget, wanted)
    rivals = sound_subsets(books, budget).map(subset => best_with(subset, lessons, wanted, budget))
    expect is_sound(ours, budget)
    expect merit(ours, wanted) == rivals.map(rival => merit(rival, wanted)).max()
  }
}

test "an ordinary library's search is complete with a start page too, when a byte decides it" {
  var rng = random.new(each(0..25))
  for _ in 0..4 {
    books = List.filled_by(8, n => sample("book-{n}", rng.between(8, 20)))
    items = books + random_lessons(edit rng, books).map(it => {
      classes: List<Slug> = if rng.chance(0.5) { ["p{rng.between(1, 7)}"] } else { [] }
      Item(it.id, 1, Draft { ..it.draft, subjects: it.draft.subjects + classes })
    })

    wanted =
      rng.sample(subjects, rng.between(1, 3)).map(subject => at_least(rng.between(1, 50), subject))
    needed = taken_for_minimums(items, rng.between(10_000_000, 120_000_000), wanted)
    plain = items.filter(it => needed.has(it.id))
    exact = indexed_bytes(plain)
    expect merit(chosen(items, exact, wanted, start_page: "Gulu"), wanted) == merit(plain, wanted)
    expect indexed_bytes(chosen(items, exact - 1, wanted, start_page: "Gulu")) < exact
  }
}

// The least room

fn random_maths_shelf(edit rng: random.Rng, topics: Int, spread: Int) -> Shelf {
  books = List.filled_by(rng.between(3, 12), n => sample("book-{n}", rng.between(5, 90)))
  var lessons = List.filled_by(rng.below(16), n => {
    resource("sheet-{n}", rng.between(3_000_000, 12_000_000), subjects: ["maths"])
  })

  for book in books {
    for n in 0..rng.between(3, 30) {
      it = resource(
        "{book.id}-{n}",
        rng.below(spread),
        priority: random_priority(edit rng),
        subjects: ["maths"],
        requires: [book.id],
      )
      own: List<Slug> = if topics > 0 { ["maths", "topic-{rng.below(topics)}"] } else { ["maths"] }
      lessons.push(Item(it.id, 1, Draft {
        ..it.draft,
        priority: min(it.draft.priority, 99),
        subjects: own,
      }))
    }
  }

  Shelf { books, lessons }
}

fn expect_room_for_film(shelf: Shelf, edit rng: random.Rng, has_start_page: Bool) {
  maths = at_least(rng.between(3, min(40, shelf.lessons.size)), "maths")
  film = sample("film", 300, priority: 100)
  items = shelf.books + shelf.lessons + [film]
  budget = shelf.least_room(maths.items, has_start_page) + film.bytes()
  ours = if has_start_page {
    chosen(
      items,
      budget + list_bytes("other.html", "Other material", [film]),
      [maths],
      start_page: "Gulu",
    )
  } else {
    chosen(items, budget, [maths])
  }

  expect counted(ours, maths) == maths.items and ours.any(it => it.id == "film")
}

test "a disk that holds a film and the least room for its minimum gets both" {
  var rng = random.new(each(0..20))
  for _ in 0..10 {
    shelf = random_maths_shelf(edit rng, topics: 0, spread: 300_001)
    expect_room_for_film(shelf, edit rng, has_start_page: false)
  }
}

test "a disk with a start page gets the film too, even where topics' pages decide the least room" {
  var rng = random.new(each(0..10))
  (topics, spread) = (each(0, 7, 30, 100), each(1, 300, 300_001))
  shelf = random_maths_shelf(edit rng, topics, spread)
  expect_room_for_film(shelf, edit rng, has_start_page: true)
}

test "a disk with a start page meets its minimum in exactly the least room" {
  var rng = random.new(each(0..100))
  shelf = random_maths_shelf(edit rng, topics: each(7, 30, 100), spread: each(1, 300))
  maths = at_least(rng.between(3, min(40, shelf.lessons.size)), "maths")
  budget = shelf.least_room(maths.items, has_start_page: true)
  choice =
    choose(library_of(shelf.books + shelf.lessons), "gulu", [maths], budget, start_page: "Gulu")
  expect counted(shelf.lessons.filter(it => choice.ids.has(it.id)), maths) == maths.items
}
