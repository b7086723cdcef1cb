// Chooses the items of an edition: first for the school's minimums, and then by priority.

import ./candidates { Candidates }
import ./item { Library }
import ./minimums
import ./school { Minimum }
import ./selection { Selection }

pub data Choice {
  ids: Set<Text>,

  // If this is false, a minimum that's unmet might have been possible.
  is_search_complete: Bool,

  // The library's items that weren't candidates.
  unavailable: List<Text>,
}

pub fn choose(
  library: Library,
  school_id: Str,
  wanted: [Minimum],
  budget: Int,
  step_limit: Int = minimums.max_steps,
) -> Choice {
  all = candidates.for_school(library, school_id, wanted)
  outcome = minimums.meet(all, wanted, budget, step_limit)

  var chosen = copy outcome.selection
  for at, minimum in wanted { come_close(edit chosen, all, at, minimum.items) }

  // One pass is enough, since a lesson that doesn't fit now never will.
  for position in 0..all.size { _ = chosen.add(position) }

  available = Set.of(all.map(candidate => copy candidate.item.id))
  unavailable = library.keys().filter(id => not available.has(id))
  Choice { ids: chosen.ids(), is_search_complete: outcome.is_search_complete, unavailable }
}

// A school that asks for five lessons on a subject still wants four, if five can't be had.
fn come_close(edit chosen: Selection, all: Candidates, minimum: Int, target: Int) {
  if chosen.counts[minimum] >= target { return }

  var offers = List<(Int, Int)>()
  for position, candidate in all {
    if candidate.minimums.has(minimum) and chosen.cost(position) is some(cost) {
      offers.push((cost, position))
    }
  }

  for (_, position) in offers.sorted() {
    if chosen.counts[minimum] >= target { break }
    _ = chosen.add(position)
  }
}
