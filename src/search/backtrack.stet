// The exhaustive search for a selection that serves a goal, by branch and bound.

import ./branch { walk }
import ./planner { Goal, Plan, Planner }
import ../selection { Selection }
import ../work { Allowance, OutOfSteps }

// Replaces `best` with each selection that's found to serve the goal better. If this returns true,
// then nothing that grows from the planner's start is better still. Otherwise it ran out of steps.
//
// Where each textbook serves one subject, the first plan fits and ends the search. If a plan
// doesn't fit, this tries the selections that have the item that it underpaid, and then the rest.
pub fn improve(
  edit best: Selection,
  edit planner: Planner,
  take goal: Goal,
  edit steps: Allowance,
) -> Bool {
  walk(copy planner.start, planner.plans_per_split(), branch => {
    if best.meets(goal.targets) { return none }

    goal.least = max(goal.least, best.counts[goal.raised] + 1)
    plan = try planner.plan(goal, branch.included, branch.ruled_out, edit steps)
    if follow(plan, copy planner.start, goal) is some(found) {
      if found.counts[goal.raised] > best.counts[goal.raised] { best = found }
    }

    if best.counts[goal.raised] >= plan.count { return none }
    plan.underpaid else panic("a plan that pays in full fits")
  }) catch OutOfSteps(_) {
    return false
  }

  true
}

// Adds as much of the plan as fits. Returns none if a target other than the raised one isn't met.
pub fn follow(plan: Plan, take selection: Selection, goal: Goal) -> Selection? {
  for minimum, target in goal.targets {
    if minimum == goal.raised { continue }
    selection.add_toward(minimum, target, plan.lessons[minimum])
    if selection.counts[minimum] < target { return none }
  }

  selection.add_toward(goal.raised, goal.targets[goal.raised], plan.lessons[goal.raised])
  selection
}
