// Quick passes toward some targets, which add lessons and never take one back.

import ../candidates { Candidate }
import ../school { Minimum }
import ../selection { Selection }
import ./shortlist { Shortlist }

// Tries to meet the targets without a search. If it returns none, they may still be possible.
pub fn meet(shortlist: Shortlist, targets: [Int], step_limit: Int) -> Selection? {
  if shortlist.is_plainly_impossible(targets) { return none }

  // Each way is weak where the other is strong, so keep the one that leaves more room.
  cheapest = take_cheapest(shortlist, targets, step_limit)
  quick = take_smallest_shares(shortlist, targets) else return cheapest
  if cheapest is some(other) and other.bytes <= quick.bytes { cheapest } else { quick }
}

// One pass, which sees that a large attachment is worth its room if many lessons share it.
fn take_smallest_shares(shortlist: Shortlist, targets: [Int]) -> Selection? {
  var selection = copy shortlist.nothing
  for minimum, target in targets {
    for position in shortlist.by_share[minimum] {
      if selection.counts[minimum] >= target { break }
      if not selection.add(position) { return none }
    }
  }

  if selection.meets(targets) { selection } else { none }
}

// Adds the best next candidate until the targets are met.
fn take_cheapest(shortlist: Shortlist, targets: [Int], step_limit: Int) -> Selection? {
  var selection = copy shortlist.nothing, untried = copy shortlist.useful, steps = 0
  while not selection.meets(targets) {
    if steps + selection.wasted_steps >= step_limit { return none }
    position = try best_next(shortlist, selection, untried, targets, edit steps)

    // The links among its own parts may make it too large after all.
    if not selection.add(position) { untried.retain(other => other != position) }
  }

  selection
}

data Offer { position: Int, cost: Int, targets_helped: Int }

// Returns the candidate that costs least for each target that it helps, with ties going to the
// higher priority. Returns none if some target has too few candidates left that fit.
fn best_next(
  shortlist: Shortlist,
  selection: Selection,
  untried: [Int],
  targets: [Int],
  edit steps: Int,
) -> Int? {
  var best: Offer? = none, within_reach = copy selection.counts
  steps += targets.size + untried.size
  for position in untried {
    if selection.has(position) { continue }

    Candidate { minimums, lesson, .. } = shortlist.all[position]
    targets_helped = minimums.count(minimum => selection.counts[minimum] < targets[minimum])
    steps += minimums.size
    if targets_helped == 0 { continue }

    steps += lesson.size
    cost = selection.least_cost(position) else continue
    for minimum in minimums { within_reach[minimum] += 1 }
    if best is some(other) and other.cost * targets_helped <= cost * other.targets_helped {
      continue
    }

    best = Offer { position, cost, targets_helped }
  }

  for minimum, target in targets {
    if within_reach[minimum] < target { return none }
  }

  best?.position
}

// Adds lessons toward one target without a search, in whichever of two orders gets further.
pub fn top_up(shortlist: Shortlist, current: Selection, minimum: Int, target: Int) -> Selection {
  offers =
    shortlist.by_share[minimum].filter_map(position => (try current.least_cost(position), position))
  var by_cost = copy current
  by_cost.add_toward(minimum, target, offers.sorted().map(((_, position)) => position))
  if by_cost.counts[minimum] >= target { return by_cost }

  var by_share = copy current
  by_share.add_toward(minimum, target, offers.map(((_, position)) => position))
  if by_share.counts[minimum] > by_cost.counts[minimum] { by_share } else { by_cost }
}

pub fn top_up_all(
  shortlist: Shortlist,
  take selection: Selection,
  minimums: [Minimum],
) -> Selection {
  for at, minimum in minimums {
    if selection.counts[at] < minimum.items {
      selection = top_up(shortlist, selection, at, minimum.items)
    }
  }

  selection
}
