// Chooses the items of an edition: first for the school's minimums, and then by priority.
part proofs/choice

import ./candidates
import ./collection
import ./item { Library }
import ./minimums
import ./school { Minimum }

pub data Choice {
  ids: Set<Text>,

  // If this is false, a minimum that's unmet might have been met, or come closer.
  is_search_complete: Bool,

  // The library's items that weren't candidates.
  unavailable: List<Text>,
}

pub fn choose(
  library: Library,
  school_id: Str,
  wanted: [Minimum],
  budget: Int,
  step_limit: Int = minimums.max_steps,
) -> Choice {
  // Whatever the search does, the choice is permitted and complete, and fits.
  claim if budget >= 0 { collection.is_sound(library, result.ids, school_id, budget) }

  all = candidates.for_school(library, school_id, wanted)
  outcome = minimums.meet(all, wanted, budget, step_limit)

  var chosen = copy outcome.selection
  chosen.add_by_priority()

  ids = chosen.ids()
  prove if budget >= 0 { collection.is_sound(library, ids, school_id, budget) } by {
    whole_lessons_are_sound(library, school_id, all, chosen.chosen, ids)
  }

  available = Set.of(all.map(candidate => copy candidate.item.id))
  unavailable = library.keys().filter(id => not available.has(id))
  Choice { ids, is_search_complete: outcome.is_search_complete, unavailable }
}
