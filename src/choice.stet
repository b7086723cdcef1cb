// Chooses the items of an edition: first for the school's minimums, and then by priority.
//
// This is what runs, in order. The steps are those under "How items are chosen" in README.md.
//
//   Before      candidates        numbers the items that the school may have, with their lessons
//               subject_pages     adds the subjects' lists to those, if there's a start page
//   Steps 1-3   minimums          takes these steps in order, with the modules in search/:
//     Before      shortlist       finds the candidates that could serve each minimum
//     1 and 2     greedy          makes quick passes, which are usually enough
//                 raiser          searches exhaustively, for each minimum that those leave short
//     3           surplus, ties   drop what no minimum needs, and give ties to the higher priority
//                 thrift          searches exhaustively for less room, and then those two run again
//   Step 4      priority          fills the remaining room
//               other_material    counts that list as it does so, if there's a start page
//
// The two exhaustive searches share the rest of search/. Each makes the walk in `branch`, and asks
// a `planner` for the best that each branch could hold, by the measure in `costs`. `tree_planner`
// plans each minimum apart, with `trees`. `grid_planner` plans subjects and classes together, with
// a `grid` and its `flow`.
//
// Every step builds on a `selection`, which keeps lessons whole and within the budget, and `work`
// says when each gives up. "Room" always means bytes on the school's disk.
part proofs/choice

import ./candidates
import ./collection
import ./index
import ./item { Library }
import ./minimums
import ./priority
import ./school { Minimum }
import ./work

pub data Choice {
  ids: Set<Text>,

  // If this is false, a minimum that's unmet might have been met, or come closer.
  is_search_complete: Bool,

  // The library's items that weren't candidates.
  unavailable: List<Text>,
}

// If the edition has a start page, `start_page` is its heading, and the budget has to hold that.
pub fn choose(
  library: Library,
  school_id: Str,
  wanted: [Minimum],
  budget: Int,
  step_limit: Int = work.max_steps,
  start_page: Str? = none,
) -> Choice {
  require start_page is none or budget >= index.start_page_size(start_page else "")

  // Whatever the search does, the choice is permitted and complete, and fits.
  claim if budget >= 0 { collection.is_sound(library, result.ids, school_id, budget) }

  room = if start_page is some(heading) { budget - index.start_page_size(heading) } else { budget }
  has_start_page = start_page is not none
  all = candidates.for_school(library, school_id, wanted, has_start_page)
  outcome = minimums.meet(all, wanted, room, step_limit)

  chosen = priority.fill(all, outcome.selection, has_start_page)

  ids = chosen.ids()
  prove if budget >= 0 { collection.is_sound(library, ids, school_id, budget) } by {
    whole_lessons_are_sound(library, school_id, all, chosen.chosen, ids)
  }

  available = Set.of(all.filter_map(candidate => candidate.id()))
  unavailable = library.keys().filter(id => not available.has(id))
  Choice { ids, is_search_complete: outcome.is_search_complete, unavailable }
}
