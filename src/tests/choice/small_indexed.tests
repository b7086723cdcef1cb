// The choice from small random libraries with a start page, against disk_model.tests.

import random
import /src/candidates
import /src/choice { choose, chosen }
import /src/edition
import /src/item { Draft, Item }
import /src/minimums
import /src/samples { at_least, library_of, room_for }
import /src/work
import ./disk_model {
  by_rank, filled, head_bytes, indexed_bytes, is_sound, marks, merit, sound_subsets,
}
import ./draws { random_listed, random_priority, random_shelf, subjects }

// Some subset's exact size, or a byte less.
fn tight_budget(edit rng: random.Rng, subsets: [List<Item>]) -> Int {
  max(indexed_bytes(subsets[rng.below(subsets.size)]) - rng.below(2), head_bytes("Gulu"))
}

test "with a start page, a search is only called complete if nothing serves the school better" {
  var rng = random.new(each(0..30))
  for _ in 0..50 {
    items = if rng.chance(0.7) { random_listed(edit rng) } else { random_shelf(edit rng) }
    wanted =
      rng.sample(subjects, rng.between(1, 3)).map(subject => at_least(1 + rng.below(4), subject))
    subsets = sound_subsets(items, room_for(99))
    budget = tight_budget(edit rng, subsets)
    rivals = subsets.filter(subset => indexed_bytes(subset) <= budget)

    stored = edition.assemble(library_of(items), "gulu", wanted, budget, "Gulu").collection
    expect stored.bytes == indexed_bytes(items.filter(it => stored.ids.has(it.id)))

    for step_limit in [0, 1_000, 10_000, work.max_steps] {
      choice = choose(library_of(items), "gulu", wanted, budget, step_limit, start_page: "Gulu")
      ours = items.filter(it => choice.ids.has(it.id))
      expect is_sound(ours, budget) and indexed_bytes(ours) <= budget
      expect choice.ids
        == choose(
          library_of(items.reversed()),
          "gulu",
          wanted,
          budget,
          step_limit,
          start_page: "Gulu",
        ).ids
      if choice.is_search_complete {
        expect merit(ours, wanted) == rivals.map(rival => merit(rival, wanted)).max()
      } else {
        expect step_limit < work.max_steps
      }
    }
  }
}

test "with a start page, the minimums take only what they need, and priority has the rest" {
  set_time_limit(120s)
  var rng = random.new(each(0..40))
  for _ in 0..100 {
    items = random_listed(edit rng)
    wanted = rng.sample(subjects, rng.below(3)).map(subject => at_least(1 + rng.below(2), subject))
    budget = tight_budget(edit rng, sound_subsets(items, room_for(99)))

    all = candidates.for_school(library_of(items), "gulu", wanted, has_start_page: true)
    ids = minimums.meet(all, wanted, budget - head_bytes("Gulu"), work.max_steps).selection.ids()
    needed = items.filter(it => ids.has(it.id))
    for part in sound_subsets(needed, budget) {
      expect part.size == needed.size or merit(part, wanted) < merit(needed, wanted)
    }

    expect marks(chosen(items, budget, wanted, start_page: "Gulu"), items)
      == marks(filled(needed, items, budget), items)
  }
}

test "with a start page, priority breaks a tie between lessons that are just alike" {
  var rng = random.new(each(0..20))
  for _ in 0..250 {
    var items = if rng.chance(0.5) { random_listed(edit rng) } else { random_shelf(edit rng) }
    draft = copy items[items.size - 1].draft
    for id in ["x", "y"] {
      items.push(Item(id, 1, Draft { ..draft, priority: random_priority(edit rng) }))
    }

    wanted = subjects.map(subject => at_least(1 + rng.below(6), subject))
    ours = chosen(
      items,
      rng.between(head_bytes("Gulu"), indexed_bytes(items)),
      wanted,
      start_page: "Gulu",
    )
    expect marks(ours, by_rank(items.last_items(2))) != [false, true]
  }
}

test "with a start page, nothing that serves the minimums as well takes less room" {
  var rng = random.new(each(0..20))
  for _ in 0..50 {
    items = if rng.chance(0.7) { random_listed(edit rng) } else { random_shelf(edit rng) }
    wanted =
      rng.sample(subjects, rng.between(1, 3)).map(subject => at_least(1 + rng.below(4), subject))
    subsets = sound_subsets(items, room_for(99))
    room = tight_budget(edit rng, subsets) - head_bytes("Gulu")

    all = candidates.for_school(library_of(items), "gulu", wanted, has_start_page: true)
    needed = minimums.meet(all, wanted, room, work.max_steps).selection.ids()
    ours = items.filter(it => needed.has(it.id))
    rivals = subsets.filter(subset => merit(subset, wanted) >= merit(ours, wanted))
    expect indexed_bytes(ours) == rivals.map(rival => indexed_bytes(rival)).min()
  }
}
