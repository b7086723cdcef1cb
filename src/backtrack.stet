// The exhaustive search for a selection that serves a goal, by branch and bound.

import ./planner { Goal, Plan, Planner }
import ./selection { Selection }

// Each plan corrects the prices for the next, which often saves a trial.
const plans_per_trial = 5

// An item that was included on trial, with the sizes to go back to afterward.
data Trial { position: Int, chosen_before: Size, ruled_out_before: Size }

// Replaces `best` with each selection that's found to serve the goal better. If this returns, then
// nothing that grows from the planner's start is better still. Otherwise it fails with OutOfSteps.
//
// Where each textbook serves one subject, the first plan fits and ends the search. If a plan
// doesn't fit, this tries the selections that have the item that it underpaid, and then the rest.
pub fn improve(edit best: Selection, take planner: Planner, take goal: Goal) {
  var included = copy planner.start, trials = List<Trial>(), ruled_out = Set<Int>(), misfits = 0
  while not best.meets(goal.targets) {
    goal.least = max(goal.least, best.counts[goal.raised] + 1)
    if planner.plan(goal, included, ruled_out) is some(plan) {
      if follow(plan, copy planner.start, goal) is some(found) {
        if found.counts[goal.raised] > best.counts[goal.raised] { best = found }
      }

      if best.counts[goal.raised] < plan.count {
        misfits += 1
        if misfits % plans_per_trial != 0 { continue }

        position = plan.underpaid else panic("a plan that pays in full fits")
        chosen_before = included.chosen.size
        trials.push(Trial { position, chosen_before, ruled_out_before: ruled_out.size })
        if included.add(position) { continue }
      }
    }

    trial = trials.pop() else return
    included.truncate(trial.chosen_before)
    while ruled_out.size > trial.ruled_out_before {
      ruled_out.swap_remove(copy ruled_out.key_at(ruled_out.size - 1))
    }

    ruled_out.add(trial.position)
  }
}

// Adds as much of the plan as fits. Returns none if a target other than the raised one isn't met.
fn follow(plan: Plan, take selection: Selection, goal: Goal) -> Selection? {
  for minimum, target in goal.targets {
    if minimum == goal.raised { continue }
    selection.add_toward(minimum, target, plan.lessons[minimum])
    if selection.counts[minimum] < target { return none }
  }

  selection.add_toward(goal.raised, goal.targets[goal.raised], plan.lessons[goal.raised])
  selection
}
