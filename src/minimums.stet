// Searches for a selection that meets a school's subject minimums.
//
// With shared attachments and items that have several subjects, that's as hard as set cover. So the
// search is exhaustive up to a limit on its work, and says whether it reached that limit.
//
// `targets` has a count of items for each of the school's minimums, which is 0 if it's set aside.

import ./search/backtrack
import ./candidates { Candidate, Candidates, are_lessons }
import ./search/grid { Grid }
import ./search/planner { Goal, OutOfSteps, Planner }
import ./school { Minimum }
import ./selection { Selection }
import ./search/surplus
import ./search/thrift
import ./search/ties

// A greedy pass of this many steps takes under a tenth of a second. Counting steps, and not time,
// gives the same edition on any machine.
pub const max_steps = 30_000_000

// A planner's limit is this many times that, divided by the number of the school's minimums.
const planning_factor = 8

// A library of up to this many items is searched harder, unless they have optional links.
const max_small_library = 400

// There, saving room for a school's only minimum gets this many times the steps of a greedy pass.
const thrift_factor = 64

// And the planners that have a grid share this many. Few goals are hard, so each may use half of
// what's left.
const grid_factor = 200

pub data Outcome { selection: Selection, is_search_complete: Bool }

// Meets each minimum that can be met together with those before it that were. Then each of the
// others in turn gets as many items as it can. Then they're served as well in the least room.
pub fn meet(all: Candidates, minimums: [Minimum], budget: Int, step_limit: Int) -> Outcome {
  claim if are_lessons(all) and budget >= 0 { result.selection.fits(all, budget) }

  search = Search(all, Selection(all, minimums.size, budget), step_limit)
  var outcome = search.serve(minimums)

  // Pages that link to each other look smaller than they are, so a search that gives up may be left
  // with too many of them. One that counts every link as working has the opposite fault.
  if not outcome.is_search_complete and all.any(candidate => candidate.optional_bytes > 0) {
    other = search.serve_cautiously(minimums)
    if merit(other, minimums) > merit(outcome.selection, minimums) { outcome.selection = other }
  }

  // Room is saved last, so that it can't cost a minimum anything that the search has got for it.
  served = search.tidy(outcome, minimums, budget)
  selection = search.save_room(served.selection, minimums) else return served
  search.tidy(Outcome { ..served, selection }, minimums, budget)
}

fn Search.tidy(self, take outcome: Outcome, minimums: [Minimum], budget: Int) -> Outcome {
  claim if are_lessons(@all) and budget >= 0 { result.selection.fits(@all, budget) }

  // Tidying frees room, which a minimum that the search gave up on may be able to use.
  loop {
    tidy = ties.settle(@all, surplus.remove(@all, outcome.selection, minimums), budget)
    outcome.selection = if outcome.is_search_complete { tidy } else { @top_up_all(tidy, minimums) }
    if outcome.selection.counts == tidy.counts { return Outcome { ..outcome, selection: tidy } }
  }
}

// Returns a selection that serves each minimum as well at less cost, if one is found.
fn Search.save_room(self, current: Selection, minimums: [Minimum]) -> Selection? {
  if current.chosen.is_empty() { return none }

  targets = List.filled_by(minimums.size, at => min(current.counts[at], minimums[at].items))
  step_limit = if minimums.size == 1 and @is_small() {
    @step_limit * thrift_factor
  } else {
    @step_limit
  }

  thrift.cheapen(@all, current, @nothing, targets, @offers(@nothing, targets), step_limit)
}

fn Search.is_small(self) -> Bool {
  @all.count(it => it.item is not none) <= max_small_library and @all.all(it => it.links.is_empty())
}

// Greater is better.
fn merit(selection: Selection, minimums: [Minimum]) -> (List<Bool>, List<Int>) {
  (
    List.filled_by(minimums.size, at => selection.counts[at] >= minimums[at].items),
    List.filled_by(minimums.size, at => min(selection.counts[at], minimums[at].items)),
  )
}

fn Search.serve_cautiously(self, minimums: [Minimum]) -> Selection {
  at_most = candidates.with_every_link(@all)
  cautious = Search(at_most, Selection(at_most, minimums.size, @nothing.budget), @step_limit)
  var selection = copy @nothing
  selection.add_all(cautious.serve(minimums).selection.chosen)

  // The links that became plain text have left some room.
  @top_up_all(selection, minimums)
}

fn Search.serve(self, minimums: [Minimum]) -> Outcome {
  // Usually they can all be met, and a greedy pass is enough.
  if @greedy(minimums.map(minimum => Int(minimum.items))) is some(selection) {
    return Outcome { selection, is_search_complete: true }
  }

  var selection = copy @nothing, is_search_complete = true, targets = List.filled(minimums.size, 0)
  var near_misses = List<Selection>()
  var grid_steps = if @is_small() { @step_limit * grid_factor } else { 0 }
  for at, minimum in minimums {
    targets[at] = minimum.items
    if @is_plainly_impossible(targets) {
      targets[at] = 0
      continue
    }

    // This starts afresh, since the earlier minimums may have to be met in another way.
    if @greedy(targets) is some(found) {
      selection = found
      continue
    }

    goal = Goal { targets: copy targets, raised: at, least: minimum.items }
    outcome = @raise(selection, goal, edit grid_steps)
    if outcome.selection.meets(targets) {
      selection = outcome.selection
    } else {
      targets[at] = 0
      if not outcome.is_search_complete { is_search_complete = false }
      near_misses.push(outcome.selection)
    }
  }

  // A school that asks for five lessons on a subject still wants four, if five can't be had.
  for at, minimum in minimums {
    if selection.counts[at] >= minimum.items { continue }

    goal = Goal { targets: targets_to_raise(at, minimums, selection), raised: at, least: 0 }
    outcome = @raise(selection, goal, edit grid_steps)
    selection = outcome.selection
    if outcome.is_search_complete { continue }

    // An earlier search may have come closer than this one did before it gave up.
    is_search_complete = false
    for other in near_misses {
      if other.meets(goal.to_beat(selection)) { selection = copy other }
    }
  }

  Outcome { selection, is_search_complete }
}

// Raising one minimum mustn't cost any that's met, or any item of those that are listed before it.
fn targets_to_raise(raised: Int, minimums: [Minimum], selection: Selection) -> List<Int> {
  List.filled_by(minimums.size, at => {
    (count, wanted) = (selection.counts[at], Int(minimums[at].items))
    if at == raised or count >= wanted { wanted } else if at < raised { count } else { 0 }
  })
}

type Search {
  all: Candidates,
  nothing: Selection,
  step_limit: Int,

  // The candidates that count toward a minimum, and whose lessons fit the budget.
  useful: List<Int>,

  // Each candidate's share of its lesson's bytes. An item's bytes are split evenly among the uses
  // that could be made of it, where a use is a candidate counting toward a minimum. So the shares
  // of the uses in any selection add up to no more than its bytes.
  shares: List<Int>,

  // For each minimum, its useful candidates, with the smallest share first.
  by_share: List<List<Int>>,
}

fn Search.new(all: Candidates, nothing: Selection, step_limit: Int) -> Search {
  useful = List.filled_by(all.size, at => at).filter(at => {
    not all[at].minimums.is_empty() and nothing.least_cost(at) is not none
  })

  use_counts = candidates.weighted_use_counts(all, useful, it => it.minimums.size)
  var shares = List.filled(all.size, 0)
  for position in useful {
    shares[position] = all[position].lesson.sum(part => all[part].bytes / use_counts[part])
  }

  var by_share = List.filled(nothing.counts.size, List<Int>())
  for position in useful.sorted_by(position => shares[position]) {
    for minimum in all[position].minimums { by_share[minimum].push(position) }
  }

  Search { all, nothing, step_limit, useful, shares, by_share }
}

// Returns the selection that serves the goal best. `current` has to meet its other targets.
fn Search.raise(self, current: Selection, goal: Goal, edit grid_steps: Int) -> Outcome {
  var best = @top_up(current, goal.raised, goal.targets[goal.raised])
  if @is_settled(best, goal) or @improve_by_grid(edit best, goal, edit grid_steps) {
    return Outcome { selection: best, is_search_complete: true }
  }

  // Adding to what's chosen is a much smaller search, so it may finish where the full one can't.
  if not current.chosen.is_empty() { _ = @improve(edit best, current, goal) }
  is_search_complete = @improve(edit best, @nothing, goal)
  Outcome { selection: best, is_search_complete }
}

fn Search.top_up_all(self, take selection: Selection, minimums: [Minimum]) -> Selection {
  for at, minimum in minimums {
    if selection.counts[at] < minimum.items { selection = @top_up(selection, at, minimum.items) }
  }

  selection
}

// Adds lessons toward one target without a search, in whichever of two orders gets further.
fn Search.top_up(self, current: Selection, minimum: Int, target: Int) -> Selection {
  offers = @by_share[minimum].filter_map(position => (try current.least_cost(position), position))
  var by_cost = copy current
  by_cost.add_toward(minimum, target, offers.sorted().map(((_, position)) => position))
  if by_cost.counts[minimum] >= target { return by_cost }

  var by_share = copy current
  by_share.add_toward(minimum, target, offers.map(((_, position)) => position))
  if by_share.counts[minimum] > by_cost.counts[minimum] { by_share } else { by_cost }
}

// Looks for a better selection among those that grow from `start`. Returns false if it gave up.
fn Search.improve(self, edit best: Selection, start: Selection, goal: Goal) -> Bool {
  if @is_settled(best, goal) { return true }

  offers = @offers(start, goal.targets)
  var planner = Planner(@all, start, offers, @planning_limit()) catch OutOfSteps(_) { return false }
  backtrack.improve(edit best, edit planner, goal)
}

// The same from nothing, but it plans the minimums together, and gives up at once if it can't.
fn Search.improve_by_grid(self, edit best: Selection, goal: Goal, edit grid_steps: Int) -> Bool {
  offers = @offers(@nothing, goal.targets)
  grid = Grid.of(@all, offers) else return false
  step_limit = max(grid_steps / 2, @planning_limit())
  var planner = Planner(@all, @nothing, offers, step_limit, grid) catch OutOfSteps(_) {
    return false
  }

  is_complete = backtrack.improve(edit best, edit planner, goal)
  grid_steps -= step_limit - planner.steps_left
  is_complete
}

fn Search.planning_limit(self) -> Int { @step_limit * planning_factor / @nothing.counts.size }

// Whether it takes no search to see that nothing serves the goal better.
fn Search.is_settled(self, best: Selection, goal: Goal) -> Bool {
  best.meets(goal.targets) or @is_plainly_impossible(goal.to_beat(best))
}

// The candidates for each target that `start` hasn't met.
fn Search.offers(self, start: Selection, targets: [Int]) -> List<List<Int>> {
  List.filled_by(targets.size, minimum => {
    if start.counts[minimum] < targets[minimum] { copy @by_share[minimum] } else { [] }
  })
}

// Tries to meet the targets without a search. If it returns none, they may still be possible.
fn Search.greedy(self, targets: [Int]) -> Selection? {
  if @is_plainly_impossible(targets) { return none }

  // Each way is weak where the other is strong, so keep the one that leaves more room.
  cheapest = @take_cheapest(targets)
  quick = @take_smallest_shares(targets) else return cheapest
  if cheapest is some(other) and other.bytes <= quick.bytes { cheapest } else { quick }
}

fn Search.is_plainly_impossible(self, targets: [Int]) -> Bool {
  var least_bytes = 0
  for minimum, target in targets {
    if @by_share[minimum].size < target { return true }
    least_bytes += @by_share[minimum][..target].sum(position => @shares[position])
    if least_bytes > @nothing.budget { return true }
  }

  false
}

// One pass, which sees that a large attachment is worth its room if many lessons share it.
fn Search.take_smallest_shares(self, targets: [Int]) -> Selection? {
  var selection = copy @nothing
  for minimum, target in targets {
    for position in @by_share[minimum] {
      if selection.counts[minimum] >= target { break }
      if not selection.add(position) { return none }
    }
  }

  if selection.meets(targets) { selection } else { none }
}

// Adds the best next candidate until the targets are met.
fn Search.take_cheapest(self, targets: [Int]) -> Selection? {
  var selection = copy @nothing, untried = copy @useful, steps = 0
  while not selection.meets(targets) {
    if steps + selection.wasted_steps >= @step_limit { return none }
    position = try @best_next(selection, untried, targets, edit steps)

    // The links among its own parts may make it too large after all.
    if not selection.add(position) { untried.retain(other => other != position) }
  }

  selection
}

data Offer { position: Int, cost: Int, targets_helped: Int }

// Returns the candidate that costs least for each target that it helps, with ties going to the
// higher priority. Returns none if some target has too few candidates left that fit.
fn Search.best_next(
  self,
  selection: Selection,
  untried: [Int],
  targets: [Int],
  edit steps: Int,
) -> Int? {
  var best: Offer? = none, within_reach = copy selection.counts
  steps += targets.size + untried.size
  for position in untried {
    if selection.has(position) { continue }

    Candidate { minimums, lesson, .. } = @all[position]
    targets_helped = minimums.count(minimum => selection.counts[minimum] < targets[minimum])
    steps += minimums.size
    if targets_helped == 0 { continue }

    steps += lesson.size
    cost = selection.least_cost(position) else continue
    for minimum in minimums { within_reach[minimum] += 1 }
    if best is some(other) and other.cost * targets_helped <= cost * other.targets_helped {
      continue
    }

    best = Offer { position, cost, targets_helped }
  }

  for minimum, target in targets {
    if within_reach[minimum] < target { return none }
  }

  best?.position
}
