// Searches for a selection that meets a school's subject minimums.
//
// With shared attachments and items that have several subjects, that's as hard as set cover. So the
// search is exhaustive up to a limit on its work, and says whether it reached that limit.
//
// `targets` has a count of items for each of the school's minimums, which is 0 if it's set aside.

import ./candidates { Candidate, Candidates }
import ./school { Minimum }
import ./selection { Selection }

// A search of this many steps takes under a tenth of a second. Counting steps, and not time, gives
// the same edition on any machine.
pub const max_steps = 30_000_000

pub data Outcome { selection: Selection, is_search_complete: Bool }

// Meets each minimum that can be met together with those before it that were. Then each of the
// others in turn gets as many items as it can.
pub fn meet(all: Candidates, minimums: [Minimum], budget: Int, step_limit: Int) -> Outcome {
  nothing = Selection(all, minimums.size, budget)
  search = Search(all, nothing, step_limit)

  // Usually they can all be met, and one search is enough.
  if search.run(minimums.map(minimum => Int(minimum.items))) is :found(selection) {
    return Outcome { selection, is_search_complete: true }
  }

  var outcome = Outcome { selection: nothing, is_search_complete: true }
  var targets = List.filled(minimums.size, 0)
  for at, minimum in minimums {
    targets[at] = minimum.items

    // This starts afresh, since the earlier minimums may have to be met in another way.
    match search.run(targets) {
      :found(selection) => outcome.selection = selection
      :impossible => targets[at] = 0
      :gave_up => {
        targets[at] = 0
        outcome.is_search_complete = false
      }
    }
  }

  // A school that asks for five lessons on a subject still wants four, if five can't be had.
  for at, minimum in minimums {
    if outcome.selection.counts[at] >= minimum.items { continue }
    closest =
      search.come_close(outcome.selection, targets_to_raise(at, minimums, outcome.selection), at)
    outcome.selection = closest.selection
    if not closest.is_search_complete { outcome.is_search_complete = false }
  }

  outcome
}

// Raising one minimum mustn't cost any that's met, or any item of those that are listed before it.
fn targets_to_raise(raised: Int, minimums: [Minimum], selection: Selection) -> List<Int> {
  List.filled_by(minimums.size, at => {
    (count, wanted) = (selection.counts[at], Int(minimums[at].items))
    if at == raised or count >= wanted { wanted } else if at < raised { count } else { 0 }
  })
}

type Answer = found(Selection) | impossible | gave_up

type Search {
  all: Candidates,
  nothing: Selection,
  step_limit: Int,

  // The candidates that count toward a minimum, and whose lessons fit the budget.
  useful: List<Int>,

  // Each candidate's share of its lesson's bytes. An item's bytes are split evenly among the uses
  // that could be made of it, where a use is a candidate counting toward a minimum. So the shares
  // of the uses in any selection add up to no more than its bytes.
  shares: List<Int>,

  // For each minimum, its useful candidates, with the smallest share first.
  by_share: List<List<Int>>,
}

fn Search.new(all: Candidates, nothing: Selection, step_limit: Int) -> Search {
  var useful = List<Int>(), use_counts = List.filled(all.size, 0)
  for position, candidate in all {
    if candidate.minimums.is_empty() or nothing.cost(position) is none { continue }
    useful.push(position)
    for part in candidate.lesson { use_counts[part] += candidate.minimums.size }
  }

  var shares = List.filled(all.size, 0)
  for position in useful {
    shares[position] = all[position].lesson.sum(part => all[part].bytes / use_counts[part])
  }

  var by_share = List.filled(nothing.counts.size, List<Int>())
  for position in useful.sorted_by(position => shares[position]) {
    for minimum in all[position].minimums { by_share[minimum].push(position) }
  }

  Search { all, nothing, step_limit, useful, shares, by_share }
}

fn Search.run(self, targets: [Int]) -> Answer {
  if @is_plainly_impossible(targets) { return :impossible }

  // Each way is weak where the other is strong, so keep the one that leaves more room.
  answer = @backtrack(targets)
  quick = @take_smallest_shares(targets) else return answer
  if answer is :found(other) and other.bytes <= quick.bytes { answer } else { :found(quick) }
}

// Gets as close as it can to one target, while meeting all the others, as `start` does.
fn Search.come_close(self, start: Selection, take targets: List<Int>, raised: Int) -> Outcome {
  var best = copy start
  wanted = targets[raised]
  loop {
    @add_cheapest(edit best, raised, wanted)
    if best.counts[raised] >= wanted { break }

    targets[raised] = best.counts[raised] + 1
    match @run(targets) {
      :found(selection) => best = selection
      :impossible => break
      :gave_up => return Outcome { selection: best, is_search_complete: false }
    }
  }

  Outcome { selection: best, is_search_complete: true }
}

fn Search.add_cheapest(self, edit selection: Selection, minimum: Int, target: Int) {
  offers = @by_share[minimum].filter_map(position => (try selection.cost(position), position))
  for (_, position) in offers.sorted() {
    if selection.counts[minimum] >= target { break }
    _ = selection.add(position)
  }
}

fn Search.is_plainly_impossible(self, targets: [Int]) -> Bool {
  var least_bytes = 0
  for minimum, target in targets {
    if @by_share[minimum].size < target { return true }
    least_bytes += @by_share[minimum][..target].sum(position => @shares[position])
    if least_bytes > @nothing.budget { return true }
  }

  false
}

// One pass, which sees that a large attachment is worth its room if many lessons share it.
fn Search.take_smallest_shares(self, targets: [Int]) -> Selection? {
  var selection = copy @nothing
  for minimum, target in targets {
    for position in @by_share[minimum] {
      if selection.counts[minimum] >= target { break }
      if not selection.add(position) { return none }
    }
  }

  if selection.meets(targets) { selection } else { none }
}

// A candidate that was added on trial, with the sizes to go back to if it leads nowhere.
data Trial { position: Int, chosen_before: Size, ruled_out_before: Size }

// Adds the best next candidate until the targets are met. At a dead end, it takes back the latest
// one and goes on without it, so in the end it tries every selection that could work.
fn Search.backtrack(self, targets: [Int]) -> Answer {
  var selection = copy @nothing, trials = List<Trial>(), ruled_out = Set<Int>(), steps = 0
  while not selection.meets(targets) {
    if steps >= @step_limit { return :gave_up }

    if @best_next(selection, targets, ruled_out, edit steps) is some(position) {
      chosen_before = selection.chosen.size
      trials.push(Trial { position, chosen_before, ruled_out_before: ruled_out.size })
      if not selection.add(position) { panic("the best next candidate fits") }
    } else {
      trial = trials.pop() else return :impossible
      selection.truncate(trial.chosen_before)
      while ruled_out.size > trial.ruled_out_before {
        ruled_out.swap_remove(copy ruled_out.key_at(ruled_out.size - 1))
      }

      ruled_out.add(trial.position)
    }
  }

  :found(selection)
}

data Offer { position: Int, cost: Int, targets_helped: Int }

// Returns the candidate that costs least for each target that it helps, with ties going to the
// higher priority. Returns none if some target has too few candidates left that fit.
fn Search.best_next(
  self,
  selection: Selection,
  targets: [Int],
  ruled_out: Set<Int>,
  edit steps: Int,
) -> Int? {
  var best: Offer? = none, within_reach = copy selection.counts
  steps += targets.size + @useful.size
  for position in @useful {
    if selection.has(position) or ruled_out.has(position) { continue }

    Candidate { minimums, lesson, .. } = @all[position]
    targets_helped = minimums.count(minimum => selection.counts[minimum] < targets[minimum])
    steps += minimums.size
    if targets_helped == 0 { continue }

    steps += lesson.size
    cost = selection.cost(position) else continue
    for minimum in minimums { within_reach[minimum] += 1 }
    if best is some(other) and other.cost * targets_helped <= cost * other.targets_helped {
      continue
    }

    best = Offer { position, cost, targets_helped }
  }

  for minimum, target in targets {
    if within_reach[minimum] < target { return none }
  }

  best?.position
}
