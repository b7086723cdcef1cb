import random
import ./item { Item }
import ./names { Slug }
import ./samples { library_of, room_for, sample }

const subjects: List<Slug> = ["art", "health", "maths"]

// Five textbooks, and twenty lessons that may each have any of the subjects and books.
fn tangled_shelf(edit rng: random.Rng) -> List<Item> {
  books = List.filled_by(5, n => sample("book-{n}", rng.between(3, 12)))
  books + List.filled_by(
    20,
    n => sample(
      "lesson-{n}",
      rng.below(5),
      priority: rng.below(101),
      subjects: subjects.filter(_ => rng.chance(0.4)),
      requires: books.map(it => copy it.id).filter(_ => rng.chance(0.25)),
    ),
  )
}

test "wherever the searches stop, saving room costs no minimum an item" {
  var rng = random.new(each(0..10)), savings = 0
  for _ in 0..30 {
    wanted = subjects.map(subject => Minimum { subject, items: rng.between(1, 8) })
    all = candidates.for_school(library_of(tangled_shelf(edit rng)), "gulu", wanted)
    budget = room_for(rng.between(10, 60))
    for step_limit in [1_000, 10_000, 30_000, 100_000, work.max_steps] {
      shortlist = Shortlist(all, wanted.size, budget)
      served = serve(shortlist, wanted, Limits(all, wanted.size, step_limit))
      before = tidy(shortlist, served, wanted, budget)
      after = meet(all, wanted, budget, step_limit)
      expect after.is_search_complete == before.is_search_complete
      for at, minimum in wanted {
        expect after.selection.counts[at] >= min(before.selection.counts[at], minimum.items)
      }

      if after.selection.bytes < before.selection.bytes { savings += 1 }
    }
  }

  expect savings > 0
}
