// Searches for a selection that meets a school's subject minimums.
//
// With shared attachments and items that have several subjects, that's as hard as set cover. So the
// search is exhaustive up to a limit on its work, and says whether it reached that limit.
//
// `targets` has a count of items for each of the school's minimums, which is 0 if it's set aside.

import ./search/backtrack
import ./candidates { Candidates, are_lessons }
import ./search/grid { Grid }
import ./search/planner { Goal, Planner }
import ./school { Minimum }
import ./selection { Selection }
import ./search/greedy
import ./search/shortlist { Shortlist }
import ./search/surplus
import ./search/thrift
import ./search/ties
import ./work { Limits, OutOfSteps }

pub data Outcome { selection: Selection, is_search_complete: Bool }

// Meets each minimum that can be met together with those before it that were. Then each of the
// others in turn gets as many items as it can. Then they're served as well in the least room.
pub fn meet(all: Candidates, minimums: [Minimum], budget: Int, step_limit: Int) -> Outcome {
  claim if are_lessons(all) and budget >= 0 { result.selection.fits(all, budget) }

  var search = Search(all, minimums.size, budget, step_limit)
  var outcome = search.serve(minimums)

  // Pages that link to each other look smaller than they are, so a search that gives up may be left
  // with too many of them. One that counts every link as working has the opposite fault.
  if not outcome.is_search_complete and all.any(candidate => candidate.optional_bytes > 0) {
    other = search.serve_cautiously(minimums)
    if merit(other, minimums) > merit(outcome.selection, minimums) { outcome.selection = other }
  }

  // Room is saved last, so that it can't cost a minimum anything that the search has got for it.
  served = search.tidy(outcome, minimums, budget)
  selection = search.save_room(served.selection, minimums) else return served
  search.tidy(Outcome { ..served, selection }, minimums, budget)
}

type Search { all: Candidates, shortlist: Shortlist, limits: Limits }

fn Search.new(all: Candidates, minimum_count: Size, budget: Int, step_limit: Int) -> Search {
  shortlist = Shortlist(all, minimum_count, budget)
  Search { all, shortlist, limits: Limits(all, minimum_count, step_limit) }
}

fn Search.tidy(self, take outcome: Outcome, minimums: [Minimum], budget: Int) -> Outcome {
  claim if are_lessons(@all) and budget >= 0 { result.selection.fits(@all, budget) }

  // Tidying frees room, which a minimum that the search gave up on may be able to use.
  loop {
    tidy = ties.settle(@all, surplus.remove(@all, outcome.selection, minimums), budget)
    outcome.selection = if outcome.is_search_complete {
      tidy
    } else {
      greedy.top_up_all(@shortlist, tidy, minimums)
    }

    if outcome.selection.counts == tidy.counts { return Outcome { ..outcome, selection: tidy } }
  }
}

// Returns a selection that serves each minimum as well at less cost, if one is found.
fn Search.save_room(self, current: Selection, minimums: [Minimum]) -> Selection? {
  if current.chosen.is_empty() { return none }

  targets = List.filled_by(minimums.size, at => min(current.counts[at], minimums[at].items))
  offers = @shortlist.offers(@shortlist.nothing, targets)
  thrift.cheapen(@all, current, @shortlist.nothing, targets, offers, @limits.for_thrift())
}

// Greater is better.
fn merit(selection: Selection, minimums: [Minimum]) -> (List<Bool>, List<Int>) {
  (
    List.filled_by(minimums.size, at => selection.counts[at] >= minimums[at].items),
    List.filled_by(minimums.size, at => min(selection.counts[at], minimums[at].items)),
  )
}

fn Search.serve_cautiously(self, minimums: [Minimum]) -> Selection {
  at_most = candidates.with_every_link(@all)
  var cautious = Search(at_most, minimums.size, @shortlist.nothing.budget, @limits.greedy_steps)
  var selection = copy @shortlist.nothing
  selection.add_all(cautious.serve(minimums).selection.chosen)

  // The links that became plain text have left some room.
  greedy.top_up_all(@shortlist, selection, minimums)
}

fn Search.serve(edit self, minimums: [Minimum]) -> Outcome {
  // Usually they can all be met, and a greedy pass is enough.
  if greedy.meet(@shortlist, minimums.map(minimum => Int(minimum.items)), @limits.greedy_steps)
      is some(selection) {
    return Outcome { selection, is_search_complete: true }
  }

  var selection = copy @shortlist.nothing
  var is_search_complete = true
  var targets = List.filled(minimums.size, 0)
  var near_misses = List<Selection>()
  for at, minimum in minimums {
    targets[at] = minimum.items
    if @shortlist.is_plainly_impossible(targets) {
      targets[at] = 0
      continue
    }

    // This starts afresh, since the earlier minimums may have to be met in another way.
    if greedy.meet(@shortlist, targets, @limits.greedy_steps) is some(found) {
      selection = found
      continue
    }

    goal = Goal { targets: copy targets, raised: at, least: minimum.items }
    outcome = @raise(selection, goal)
    if outcome.selection.meets(targets) {
      selection = outcome.selection
    } else {
      targets[at] = 0
      if not outcome.is_search_complete { is_search_complete = false }
      near_misses.push(outcome.selection)
    }
  }

  // A school that asks for five lessons on a subject still wants four, if five can't be had.
  for at, minimum in minimums {
    if selection.counts[at] >= minimum.items { continue }

    goal = Goal { targets: targets_to_raise(at, minimums, selection), raised: at, least: 0 }
    outcome = @raise(selection, goal)
    selection = outcome.selection
    if outcome.is_search_complete { continue }

    // An earlier search may have come closer than this one did before it gave up.
    is_search_complete = false
    for other in near_misses {
      if other.meets(goal.to_beat(selection)) { selection = copy other }
    }
  }

  Outcome { selection, is_search_complete }
}

// Raising one minimum mustn't cost any that's met, or any item of those that are listed before it.
fn targets_to_raise(raised: Int, minimums: [Minimum], selection: Selection) -> List<Int> {
  List.filled_by(minimums.size, at => {
    (count, wanted) = (selection.counts[at], Int(minimums[at].items))
    if at == raised or count >= wanted { wanted } else if at < raised { count } else { 0 }
  })
}

// Returns the selection that serves the goal best. `current` has to meet its other targets.
fn Search.raise(edit self, current: Selection, goal: Goal) -> Outcome {
  var best = greedy.top_up(@shortlist, current, goal.raised, goal.targets[goal.raised])
  if @is_settled(best, goal) or @improve_by_grid(edit best, goal) {
    return Outcome { selection: best, is_search_complete: true }
  }

  // Adding to what's chosen is a much smaller search, so it may finish where the full one can't.
  if not current.chosen.is_empty() { _ = @improve(edit best, current, goal) }
  is_search_complete = @improve(edit best, @shortlist.nothing, goal)
  Outcome { selection: best, is_search_complete }
}

// Looks for a better selection among those that grow from `start`. Returns false if it gave up.
fn Search.improve(self, edit best: Selection, start: Selection, goal: Goal) -> Bool {
  if @is_settled(best, goal) { return true }

  offers = @shortlist.offers(start, goal.targets)
  var steps = @limits.for_trees()
  var planner = Planner(@all, start, offers, edit steps) catch OutOfSteps(_) { return false }
  backtrack.improve(edit best, edit planner, goal, edit steps)
}

// The same from nothing, but it plans the minimums together, and gives up at once if it can't.
fn Search.improve_by_grid(edit self, edit best: Selection, goal: Goal) -> Bool {
  offers = @shortlist.offers(@shortlist.nothing, goal.targets)
  grid = Grid.of(@all, offers) else return false
  @limits.with_grid_steps(steps => {
    var planner = Planner(@all, @shortlist.nothing, offers, edit steps, grid) catch OutOfSteps(_) {
      return false
    }

    backtrack.improve(edit best, edit planner, goal, edit steps)
  })
}

// Whether it takes no search to see that nothing serves the goal better.
fn Search.is_settled(self, best: Selection, goal: Goal) -> Bool {
  best.meets(goal.targets) or @shortlist.is_plainly_impossible(goal.to_beat(best))
}
