// The exhaustive search for more items toward one minimum, while the others keep their targets.

import ../selection { Selection }
import ../work { Allowance, Limits, OutOfSteps }
import ./branch { walk }
import ./greedy
import ./grid { Grid }
import ./grid_planner { GridPlanner }
import ./planner { Goal, Planner, Reach }
import ./shortlist { Shortlist }
import ./tree_planner { TreePlanner }
import ./trees { Trees }

pub data Outcome { selection: Selection, is_search_complete: Bool }

// One of these serves all of a school's goals, since their searches by grid share a limit.
pub data Raiser { shortlist: read Shortlist, limits: Limits }

// Returns the selection that serves the goal best. `current` has to meet its other targets.
pub fn Raiser.raise(edit self, current: Selection, goal: Goal) -> Outcome {
  var best = greedy.top_up(@shortlist, current, goal.raised, goal.targets[goal.raised])
  if @is_settled(best, goal) or @search_by_grid(edit best, goal) {
    return Outcome { selection: best, is_search_complete: true }
  }

  // Adding to what's chosen is a much smaller search, so it may finish where the full one can't.
  if not current.chosen.is_empty() { _ = @search_by_trees(edit best, current, goal) }
  is_search_complete = @search_by_trees(edit best, @shortlist.nothing, goal)
  Outcome { selection: best, is_search_complete }
}

// Whether it takes no search to see that nothing serves the goal better.
fn Raiser.is_settled(self, best: Selection, goal: Goal) -> Bool {
  best.meets(goal.targets) or @shortlist.is_plainly_impossible(goal.to_beat(best))
}

// Returns false at once if the library isn't laid out as a grid.
fn Raiser.search_by_grid(edit self, edit best: Selection, goal: Goal) -> Bool {
  shortlist = @shortlist
  grid = Grid.of(shortlist.all, shortlist.offers(shortlist.nothing, goal.targets)) else return false
  @limits.with_grid_steps(steps => {
    improve(edit best, shortlist, shortlist.nothing, goal, edit steps, it => GridPlanner(grid, it))
  })
}

fn Raiser.search_by_trees(self, edit best: Selection, start: Selection, goal: Goal) -> Bool {
  if @is_settled(best, goal) { return true }

  var steps = @limits.for_trees()
  improve(edit best, @shortlist, start, goal, edit steps, it => TreePlanner(it))
}

// Replaces `best` with each selection that's found to serve the goal better. If this returns true,
// then nothing that grows from `start` is better still. Otherwise it ran out of steps.
//
// Where each textbook serves one subject, the first plan fits and ends the search.
fn improve<P: Planner>(
  edit best: Selection,
  shortlist: Shortlist,
  start: Selection,
  take goal: Goal,
  edit steps: Allowance,
  new_planner: fn(take Trees) -> P,
) -> Bool {
  offers = shortlist.offers(start, goal.targets)
  trees = Trees(shortlist.all, start, offers, edit steps) catch OutOfSteps(_) { return false }
  var planner = new_planner(trees)
  walk(start, planner.plans_per_split(), branch => {
    if best.meets(goal.targets) { return none }

    goal.least = max(goal.least, best.counts[goal.raised] + 1)
    Reach { count, plan } = try planner.raise(goal, branch, edit steps)
    if plan.follow(start, goal.targets, last: goal.raised) is some(found) {
      if found.counts[goal.raised] > best.counts[goal.raised] { best = found }
    }

    if best.counts[goal.raised] >= count { return none }
    plan.underpaid else panic("a plan that pays in full fits")
  }) catch OutOfSteps(_) {
    return false
  }

  true
}
