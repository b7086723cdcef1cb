// Chooses the items of an edition: first for the school's minimums, and then by priority.

import ./candidates
import ./item { Library }
import ./minimums
import ./school { Minimum }

pub data Choice {
  ids: Set<Text>,

  // If this is false, a minimum that's unmet might have been met, or come closer.
  is_search_complete: Bool,

  // The library's items that weren't candidates.
  unavailable: List<Text>,
}

pub fn choose(
  library: Library,
  school_id: Str,
  wanted: [Minimum],
  budget: Int,
  step_limit: Int = minimums.max_steps,
) -> Choice {
  all = candidates.for_school(library, school_id, wanted)
  outcome = minimums.meet(all, wanted, budget, step_limit)

  // One pass is enough, since a lesson that doesn't fit now never will.
  var chosen = copy outcome.selection
  for position in 0..all.size { _ = chosen.add(position) }

  available = Set.of(all.map(candidate => copy candidate.item.id))
  unavailable = library.keys().filter(id => not available.has(id))
  Choice { ids: chosen.ids(), is_search_complete: outcome.is_search_complete, unavailable }
}
