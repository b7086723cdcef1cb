// Searches for a selection that meets a school's subject minimums.
//
// With shared attachments and items that have several subjects, that's as hard as set cover. So the
// search is exhaustive up to a limit on its work, and says whether it reached that limit.
//
// `targets` has a count of items for each of the school's minimums, which is 0 if it's set aside.

import ./candidates { Candidates, are_lessons }
import ./school { Minimum }
import ./search/greedy
import ./search/planner { Goal }
import ./search/raiser { Outcome, Raiser }
import ./search/shortlist { Shortlist }
import ./search/surplus
import ./search/thrift
import ./search/ties
import ./selection { Selection }
import ./work { Limits }

// Takes the first three of README.md's steps:
// 1. Meets each minimum that can be met together with those before it that were.
// 2. Gets each of the others in turn as many items as it can.
// 3. Serves them all as well in the least room.
pub fn meet(all: Candidates, minimums: [Minimum], budget: Int, step_limit: Int) -> Outcome {
  claim if are_lessons(all) and budget >= 0 { result.selection.fits(all, budget) }

  shortlist = Shortlist(all, minimums.size, budget)
  limits = Limits(all, minimums.size, step_limit)
  var outcome = serve(shortlist, minimums, limits)

  // Pages that link to each other look smaller than they are, so a search that gives up may be left
  // with too many of them. One that counts every link as working has the opposite fault.
  if not outcome.is_search_complete and all.any(candidate => candidate.optional_bytes > 0) {
    other = serve_cautiously(shortlist, minimums, step_limit)
    if merit(other, minimums) > merit(outcome.selection, minimums) { outcome.selection = other }
  }

  // Room is saved last, so that it can't cost a minimum anything that the search has got for it.
  served = tidy(shortlist, outcome, minimums, budget)
  selection =
    thrift.cheapen(shortlist, served.selection, minimums, limits.for_thrift()) else return served
  tidy(shortlist, Outcome { ..served, selection }, minimums, budget)
}

// Steps 1 and 2.
fn serve(shortlist: Shortlist, minimums: [Minimum], limits: Limits) -> Outcome {
  // Usually they can all be met, and a greedy pass is enough.
  if greedy.meet(shortlist, minimums.map(minimum => Int(minimum.items)), limits.greedy_steps)
      is some(selection) {
    return Outcome { selection, is_search_complete: true }
  }

  var selection = copy shortlist.nothing
  var is_search_complete = true
  var targets = List.filled(minimums.size, 0)
  var raiser = Raiser { shortlist, limits }, near_misses = List<Selection>()

  // Step 1. A minimum that isn't met is set aside.
  for at, minimum in minimums {
    targets[at] = minimum.items
    if shortlist.is_plainly_impossible(targets) {
      targets[at] = 0
      continue
    }

    // This starts afresh, since the earlier minimums may have to be met in another way.
    if greedy.meet(shortlist, targets, limits.greedy_steps) is some(found) {
      selection = found
      continue
    }

    goal = Goal { targets: copy targets, raised: at, least: minimum.items }
    outcome = raiser.raise(selection, goal)
    if outcome.selection.meets(targets) {
      selection = outcome.selection
    } else {
      targets[at] = 0
      if not outcome.is_search_complete { is_search_complete = false }
      near_misses.push(outcome.selection)
    }
  }

  // Step 2. A school that asks for five lessons on a subject still wants four, if five can't be
  // had.
  for at, minimum in minimums {
    if selection.counts[at] >= minimum.items { continue }

    goal = Goal { targets: targets_to_raise(at, minimums, selection), raised: at, least: 0 }
    outcome = raiser.raise(selection, goal)
    selection = outcome.selection
    if outcome.is_search_complete { continue }

    // An earlier search may have come closer than this one did before it gave up.
    is_search_complete = false
    for other in near_misses {
      if other.meets(goal.to_beat(selection)) { selection = copy other }
    }
  }

  Outcome { selection, is_search_complete }
}

// Raising one minimum mustn't cost any that's met, or any item of those that are listed before it.
fn targets_to_raise(raised: Int, minimums: [Minimum], selection: Selection) -> List<Int> {
  List.filled_by(minimums.size, at => {
    (count, wanted) = (selection.counts[at], Int(minimums[at].items))
    if at == raised or count >= wanted { wanted } else if at < raised { count } else { 0 }
  })
}

// Steps 1 and 2 again, with every link counted as working.
fn serve_cautiously(shortlist: Shortlist, minimums: [Minimum], step_limit: Int) -> Selection {
  at_most = candidates.with_every_link(shortlist.all)
  cautious = Shortlist(at_most, minimums.size, shortlist.nothing.budget)
  outcome = serve(cautious, minimums, Limits(at_most, minimums.size, step_limit))
  var selection = copy shortlist.nothing
  selection.add_all(outcome.selection.chosen)

  // The links that became plain text have left some room.
  greedy.top_up_all(shortlist, selection, minimums)
}

// Greater is better.
fn merit(selection: Selection, minimums: [Minimum]) -> (List<Bool>, List<Int>) {
  (
    List.filled_by(minimums.size, at => selection.counts[at] >= minimums[at].items),
    List.filled_by(minimums.size, at => min(selection.counts[at], minimums[at].items)),
  )
}

// Takes out what no minimum needs, and gives each tie to the higher priority.
fn tidy(shortlist: Shortlist, take outcome: Outcome, minimums: [Minimum], budget: Int) -> Outcome {
  claim if are_lessons(shortlist.all) and budget >= 0 {
    result.selection.fits(shortlist.all, budget)
  }

  // Tidying frees room, which a minimum that the search gave up on may be able to use.
  loop {
    needed = surplus.remove(shortlist.all, outcome.selection, minimums)
    settled = ties.settle(shortlist.all, needed, budget)
    outcome.selection = if outcome.is_search_complete {
      settled
    } else {
      greedy.top_up_all(shortlist, settled, minimums)
    }

    if outcome.selection.counts == settled.counts {
      return Outcome { ..outcome, selection: settled }
    }
  }
}
