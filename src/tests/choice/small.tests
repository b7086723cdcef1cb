// The choice from small random libraries, against every subset that disk_model.tests allows.

import random
import /src/choice { choose, chosen, taken_for_minimums }
import /src/item { Draft, Item }
import /src/samples { at_least, library_of, room_for }
import /src/work
import ./disk_model {
  by_rank, counted, disk_bytes, having, is_sound, marks, merit, required_among, sound_subsets,
  total_priority,
}
import ./draws {
  random_articles, random_items, random_links, random_priority, random_shelf, random_titled,
  subjects,
}

// Serving the minimums

test "no sound collection serves the minimums better, or has room for more" {
  var rng = random.new(each(0..20))
  for _ in 0..100 {
    items = random_items(edit rng)
    wanted = subjects.map(subject => at_least(1 + rng.below(3), subject))
    budget = room_for(rng.below(25))

    choice = choose(library_of(items), "gulu", wanted, budget)
    ours = items.filter(it => choice.ids.has(it.id))
    expect choice.is_search_complete and is_sound(ours, budget)
    for other in sound_subsets(items, budget) {
      expect merit(other, wanted) <= merit(ours, wanted)
      expect other.size <= ours.size or other.count(it => choice.ids.has(it.id)) < ours.size
    }
  }
}

test "wherever a search stops, it's only called complete if nothing serves the school better" {
  var rng = random.new(each(0..20))
  for _ in 0..50 {
    items = random_shelf(edit rng)
    wanted = subjects.map(subject => at_least(1 + rng.below(6), subject))
    budget = room_for(rng.below(25))
    best = sound_subsets(items, budget).map(subset => merit(subset, wanted)).max()

    for step_limit in [0, 100, 1_000, 3_000, 10_000, work.max_steps] {
      choice = choose(library_of(items), "gulu", wanted, budget, step_limit)
      ours = items.filter(it => choice.ids.has(it.id))
      expect is_sound(ours, budget)
      if choice.is_search_complete {
        expect merit(ours, wanted) == best
      } else {
        expect step_limit < work.max_steps
      }
    }
  }
}

test "the best collection is found when a single byte decides it" {
  var rng = random.new(each(0..10))
  for _ in 0..50 {
    items = if rng.chance(0.5) { random_items(edit rng) } else { random_shelf(edit rng) }
    wanted = subjects.map(subject => at_least(1 + rng.below(6), subject))
    subsets = sound_subsets(items, room_for(99))
    exact = disk_bytes(subsets[rng.below(subsets.size)])
    for budget in max(exact - 1, 0)..=exact {
      rivals = subsets.filter(subset => is_sound(subset, budget))
      ours = chosen(items, budget, wanted)
      expect is_sound(ours, budget)
      expect merit(ours, wanted) == rivals.map(rival => merit(rival, wanted)).max()
    }
  }
}

test "the order in which items were saved doesn't matter, wherever the search stops" {
  var rng = random.new(each(0..10))
  step_limit = each(1_000, work.max_steps)
  for _ in 0..50 {
    (items, budget) = (random_shelf(edit rng), room_for(rng.below(25)))
    wanted = subjects.map(subject => at_least(1 + rng.below(6), subject))
    expect choose(library_of(items), "gulu", wanted, budget, step_limit)
      == choose(library_of(items.reversed()), "gulu", wanted, budget, step_limit)
  }
}

test "a school that raises its only minimum never gets fewer items toward it" {
  var rng = random.new(each(0..20))
  for _ in 0..50 {
    (items, budget) = (random_shelf(edit rng), room_for(rng.below(25)))
    var before = 0
    for count in 1..=items.size {
      minimum = at_least(count, "maths")
      choice = choose(library_of(items), "gulu", [minimum], budget)
      now = counted(items.filter(it => choice.ids.has(it.id)), minimum)
      expect choice.is_search_complete
      expect now >= before
      before = now
    }
  }
}

// The least room

test "wherever a search stops, the minimums take all that helps them and nothing more" {
  set_time_limit(120s)
  var rng = random.new(each(0..20))
  for _ in 0..50 {
    for items in [random_items(edit rng), random_shelf(edit rng), random_articles(edit rng)] {
      wanted = subjects.map(subject => at_least(1 + rng.below(3), subject))
      budget = rng.below(disk_bytes(items) + 1)
      rivals = sound_subsets(items, budget)
      for step_limit in [0, work.max_steps] {
        needed = taken_for_minimums(items, budget, wanted, step_limit)
        ours = items.filter(it => needed.has(it.id))
        for more in having(rivals, needed) { expect merit(more, wanted) == merit(ours, wanted) }
        for part in sound_subsets(ours, budget) {
          expect part.size == ours.size or merit(part, wanted) < merit(ours, wanted)
        }
      }
    }
  }
}

test "nothing that serves the minimums as well takes less room, and priority breaks a tie" {
  var rng = random.new(each(0..20))
  for _ in 0..25 {
    for items in [random_items(edit rng), random_shelf(edit rng), random_articles(edit rng)] {
      wanted =
        rng.sample(subjects, rng.between(1, 3)).map(subject => at_least(1 + rng.below(4), subject))
      budget = rng.below(disk_bytes(items) + 1)
      needed = taken_for_minimums(items, budget, wanted)
      ours = items.filter(it => needed.has(it.id))
      for rival in sound_subsets(items, disk_bytes(ours)) {
        if merit(rival, wanted) < merit(ours, wanted) { continue }
        expect disk_bytes(rival) == disk_bytes(ours)
        if wanted is [only]
            and rival.count(it => it.draft.subjects.has(only.subject)) <= only.items {
          expect total_priority(rival, only.subject) <= total_priority(ours, only.subject)
        }
      }
    }
  }
}

// Priority

test "the room that the minimums leave goes to the highest priorities" {
  var rng = random.new(each(0..20))
  for _ in 0..50 {
    items = if rng.chance(0.5) { random_items(edit rng) } else { random_shelf(edit rng) }
    wanted = rng.sample(subjects, rng.below(3)).map(subject => at_least(1 + rng.below(3), subject))
    budget = room_for(rng.below(25))

    needed = taken_for_minimums(items, budget, wanted)
    rivals = having(sound_subsets(items, budget), needed)

    ranked = by_rank(items)
    expect marks(chosen(items, budget, wanted), ranked)
      == rivals.map(rival => marks(rival, ranked)).max()
    expect needed.size <= wanted.sum(minimum => minimum.items) + required_among(items, needed)
  }
}

test "of two lessons that differ only in rank, the lower is chosen alone only if it's required" {
  var rng = random.new(each(0..40))
  for _ in 0..500 {
    var items = random_shelf(edit rng)
    original = copy items[if rng.chance(0.5) { 8 } else { rng.below(9) }]
    items.push(Item("9", 1, Draft {
      ..original.draft,
      priority: random_priority(edit rng),
      subjects: original.draft.subjects.reversed(),
      requires: original.draft.requires.reversed(),
    }))

    wanted = subjects.map(subject => at_least(1 + rng.below(6), subject))
    budget = room_for(rng.below(25))

    ours = chosen(items, budget, wanted)
    twins = by_rank([original, items[9]])
    expect marks(ours, twins) != [false, true] or ours.any(it => it.draft.requires.has(twins[1].id))
  }
}

// Links and attachments' titles

// Chooses from these articles for a budget that's some subset's exact size, or a byte less.
fn expect_best_use_of_room(items: [Item], edit rng: random.Rng) {
  wanted = rng.sample(subjects, rng.below(4)).map(subject => at_least(1 + rng.below(5), subject))
  subsets = sound_subsets(items, room_for(0))
  budget = max(disk_bytes(subsets[rng.below(subsets.size)]) - rng.below(2), 0)
  rivals = subsets.filter(subset => is_sound(subset, budget))

  ours = chosen(items, budget, wanted)
  expect is_sound(ours, budget)
  expect merit(ours, wanted) == rivals.map(rival => merit(rival, wanted)).max()

  (needed, ranked) = (taken_for_minimums(items, budget, wanted), by_rank(items))
  expect marks(ours, ranked) == having(rivals, needed).map(rival => marks(rival, ranked)).max()
}

test "minimums and then priority get all the room that the rewritten pages leave" {
  var rng = random.new(each(0..30))
  for _ in 0..50 {
    items = random_articles(edit rng)
    expect_best_use_of_room(items, edit rng)
  }
}

test "priority breaks a tie between lessons that have the same links" {
  var rng = random.new(each(0..20))
  for _ in 0..250 {
    // Nothing links to either twin, and their rival differs from them only in where its links lead.
    var items = random_articles(edit rng)
    (draft, links) = (copy items[0].draft, random_links(edit rng, 3))
    for (id, body) in [("x", links), ("y", links), ("z", random_links(edit rng, 3))] {
      items.push(Item(id, 1, Draft { ..draft, body, priority: random_priority(edit rng) }))
    }

    wanted = subjects.map(subject => at_least(1 + rng.below(6), subject))
    ours = chosen(items, rng.below(disk_bytes(items)), wanted)
    expect marks(ours, by_rank(items[8..10])) != [false, true]
  }
}

test "minimums and then priority get all the room that attachments' titles leave" {
  var rng = random.new(each(0..20))
  for _ in 0..50 {
    items = random_titled(edit rng)
    expect_best_use_of_room(items, edit rng)
  }
}
