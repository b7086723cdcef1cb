// Searches for a selection that meets a school's subject minimums.
//
// With shared attachments and items that have several subjects, that's as hard as set cover. So the
// search is exhaustive up to a limit on its work, and says whether it reached that limit.
//
// `targets` has a count of items for each of the school's minimums, which is 0 if it's set aside.

import ./search/backtrack
import ./candidates { Candidates, are_lessons }
import ./search/grid { Grid }
import ./search/planner { Goal, OutOfSteps, Planner }
import ./school { Minimum }
import ./selection { Selection }
import ./search/greedy
import ./search/shortlist { Shortlist }
import ./search/surplus
import ./search/thrift
import ./search/ties

// A greedy pass of this many steps takes under a tenth of a second. Counting steps, and not time,
// gives the same edition on any machine.
pub const max_steps = 30_000_000

// A planner's limit is this many times that, divided by the number of the school's minimums.
const planning_factor = 8

// A library of up to this many items is searched harder, unless they have optional links.
const max_small_library = 400

// There, saving room for a school's only minimum gets this many times the steps of a greedy pass.
const thrift_factor = 64

// And the planners that have a grid share this many. Few goals are hard, so each may use half of
// what's left.
const grid_factor = 200

pub data Outcome { selection: Selection, is_search_complete: Bool }

// Meets each minimum that can be met together with those before it that were. Then each of the
// others in turn gets as many items as it can. Then they're served as well in the least room.
pub fn meet(all: Candidates, minimums: [Minimum], budget: Int, step_limit: Int) -> Outcome {
  claim if are_lessons(all) and budget >= 0 { result.selection.fits(all, budget) }

  search = Search { all, shortlist: Shortlist(all, minimums.size, budget), step_limit }
  var outcome = search.serve(minimums)

  // Pages that link to each other look smaller than they are, so a search that gives up may be left
  // with too many of them. One that counts every link as working has the opposite fault.
  if not outcome.is_search_complete and all.any(candidate => candidate.optional_bytes > 0) {
    other = search.serve_cautiously(minimums)
    if merit(other, minimums) > merit(outcome.selection, minimums) { outcome.selection = other }
  }

  // Room is saved last, so that it can't cost a minimum anything that the search has got for it.
  served = search.tidy(outcome, minimums, budget)
  selection = search.save_room(served.selection, minimums) else return served
  search.tidy(Outcome { ..served, selection }, minimums, budget)
}

type Search { all: Candidates, shortlist: Shortlist, step_limit: Int }

fn Search.tidy(self, take outcome: Outcome, minimums: [Minimum], budget: Int) -> Outcome {
  claim if are_lessons(@all) and budget >= 0 { result.selection.fits(@all, budget) }

  // Tidying frees room, which a minimum that the search gave up on may be able to use.
  loop {
    tidy = ties.settle(@all, surplus.remove(@all, outcome.selection, minimums), budget)
    outcome.selection = if outcome.is_search_complete {
      tidy
    } else {
      greedy.top_up_all(@shortlist, tidy, minimums)
    }

    if outcome.selection.counts == tidy.counts { return Outcome { ..outcome, selection: tidy } }
  }
}

// Returns a selection that serves each minimum as well at less cost, if one is found.
fn Search.save_room(self, current: Selection, minimums: [Minimum]) -> Selection? {
  if current.chosen.is_empty() { return none }

  targets = List.filled_by(minimums.size, at => min(current.counts[at], minimums[at].items))
  step_limit = if minimums.size == 1 and @is_small() {
    @step_limit * thrift_factor
  } else {
    @step_limit
  }

  thrift.cheapen(
    @all,
    current,
    @shortlist.nothing,
    targets,
    @shortlist.offers(@shortlist.nothing, targets),
    step_limit,
  )
}

fn Search.is_small(self) -> Bool {
  @all.count(it => it.item is not none) <= max_small_library and @all.all(it => it.links.is_empty())
}

// Greater is better.
fn merit(selection: Selection, minimums: [Minimum]) -> (List<Bool>, List<Int>) {
  (
    List.filled_by(minimums.size, at => selection.counts[at] >= minimums[at].items),
    List.filled_by(minimums.size, at => min(selection.counts[at], minimums[at].items)),
  )
}

fn Search.serve_cautiously(self, minimums: [Minimum]) -> Selection {
  at_most = candidates.with_every_link(@all)
  cautious = Search {
    all: at_most,
    shortlist: Shortlist(at_most, minimums.size, @shortlist.nothing.budget),
    step_limit: @step_limit,
  }

  var selection = copy @shortlist.nothing
  selection.add_all(cautious.serve(minimums).selection.chosen)

  // The links that became plain text have left some room.
  greedy.top_up_all(@shortlist, selection, minimums)
}

fn Search.serve(self, minimums: [Minimum]) -> Outcome {
  // Usually they can all be met, and a greedy pass is enough.
  if greedy.meet(@shortlist, minimums.map(minimum => Int(minimum.items)), @step_limit)
      is some(selection) {
    return Outcome { selection, is_search_complete: true }
  }

  var selection = copy @shortlist.nothing
  var is_search_complete = true
  var targets = List.filled(minimums.size, 0)
  var near_misses = List<Selection>()
  var grid_steps = if @is_small() { @step_limit * grid_factor } else { 0 }
  for at, minimum in minimums {
    targets[at] = minimum.items
    if @shortlist.is_plainly_impossible(targets) {
      targets[at] = 0
      continue
    }

    // This starts afresh, since the earlier minimums may have to be met in another way.
    if greedy.meet(@shortlist, targets, @step_limit) is some(found) {
      selection = found
      continue
    }

    goal = Goal { targets: copy targets, raised: at, least: minimum.items }
    outcome = @raise(selection, goal, edit grid_steps)
    if outcome.selection.meets(targets) {
      selection = outcome.selection
    } else {
      targets[at] = 0
      if not outcome.is_search_complete { is_search_complete = false }
      near_misses.push(outcome.selection)
    }
  }

  // A school that asks for five lessons on a subject still wants four, if five can't be had.
  for at, minimum in minimums {
    if selection.counts[at] >= minimum.items { continue }

    goal = Goal { targets: targets_to_raise(at, minimums, selection), raised: at, least: 0 }
    outcome = @raise(selection, goal, edit grid_steps)
    selection = outcome.selection
    if outcome.is_search_complete { continue }

    // An earlier search may have come closer than this one did before it gave up.
    is_search_complete = false
    for other in near_misses {
      if other.meets(goal.to_beat(selection)) { selection = copy other }
    }
  }

  Outcome { selection, is_search_complete }
}

// Raising one minimum mustn't cost any that's met, or any item of those that are listed before it.
fn targets_to_raise(raised: Int, minimums: [Minimum], selection: Selection) -> List<Int> {
  List.filled_by(minimums.size, at => {
    (count, wanted) = (selection.counts[at], Int(minimums[at].items))
    if at == raised or count >= wanted { wanted } else if at < raised { count } else { 0 }
  })
}

// Returns the selection that serves the goal best. `current` has to meet its other targets.
fn Search.raise(self, current: Selection, goal: Goal, edit grid_steps: Int) -> Outcome {
  var best = greedy.top_up(@shortlist, current, goal.raised, goal.targets[goal.raised])
  if @is_settled(best, goal) or @improve_by_grid(edit best, goal, edit grid_steps) {
    return Outcome { selection: best, is_search_complete: true }
  }

  // Adding to what's chosen is a much smaller search, so it may finish where the full one can't.
  if not current.chosen.is_empty() { _ = @improve(edit best, current, goal) }
  is_search_complete = @improve(edit best, @shortlist.nothing, goal)
  Outcome { selection: best, is_search_complete }
}

// Looks for a better selection among those that grow from `start`. Returns false if it gave up.
fn Search.improve(self, edit best: Selection, start: Selection, goal: Goal) -> Bool {
  if @is_settled(best, goal) { return true }

  offers = @shortlist.offers(start, goal.targets)
  var planner = Planner(@all, start, offers, @planning_limit()) catch OutOfSteps(_) { return false }
  backtrack.improve(edit best, edit planner, goal)
}

// The same from nothing, but it plans the minimums together, and gives up at once if it can't.
fn Search.improve_by_grid(self, edit best: Selection, goal: Goal, edit grid_steps: Int) -> Bool {
  offers = @shortlist.offers(@shortlist.nothing, goal.targets)
  grid = Grid.of(@all, offers) else return false
  step_limit = max(grid_steps / 2, @planning_limit())
  var planner = Planner(@all, @shortlist.nothing, offers, step_limit, grid) catch OutOfSteps(_) {
    return false
  }

  is_complete = backtrack.improve(edit best, edit planner, goal)
  grid_steps -= step_limit - planner.steps_left
  is_complete
}

fn Search.planning_limit(self) -> Int {
  @step_limit * planning_factor / @shortlist.nothing.counts.size
}

// Whether it takes no search to see that nothing serves the goal better.
fn Search.is_settled(self, best: Selection, goal: Goal) -> Bool {
  best.meets(goal.targets) or @shortlist.is_plainly_impossible(goal.to_beat(best))
}
