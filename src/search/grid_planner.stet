// Plans all the minimums together, by a grid. Where most lessons serve two minimums, plans that are
// made for each one apart seldom agree on any.
//
// A grid's flow can take part of a textbook, and a tree can't. So the trees often show that
// something is out of reach where the flow doesn't, and they're used here just for that. It depends
// on how they split the bytes, so they're asked once for each way that the grid suggests.

import ../work { Allowance }
import ./branch { Branch }
import ./costs { Cost, byte_cost, over_budget }
import ./grid { Cover, Grid }
import ./planner { Goal, Plan, Planner, Reach }
import ./trees { Trees }

pub type GridPlanner { grid: Grid, trees: Trees }

// The two have to be made of the same offers.
pub fn GridPlanner.new(take grid: Grid, take trees: Trees) -> GridPlanner {
  require trees.start.chosen.is_empty()

  GridPlanner { grid, trees }
}

pub GridPlanner is Planner {
  fn raise(edit self, goal: Goal, branch: Branch, edit steps: Allowance) -> Reach? {
    ceiling = over_budget(branch.included)
    var count = goal.least
    var cover = try @cover(goal.targets_with(count), ceiling, branch, edit steps)

    var most = goal.targets[goal.raised]
    for weighting in cover.weightings {
      weights = @trees.weights_by_minimum(weighting)
      (closest, _) = try @trees.closest(goal, weights, branch, edit steps)
      most = min(most, closest)
    }

    while count < most {
      cover = @cover(goal.targets_with(count + 1), ceiling, branch, edit steps) else break
      count += 1
    }

    Reach { count, plan: @plan_of(cover, branch) }
  }

  fn undercut(
    edit self,
    targets: [Int],
    ceiling: Cost,
    branch: Branch,
    edit steps: Allowance,
  ) -> Plan? {
    cover = try @cover(targets, ceiling, branch, edit steps)
    for weighting in cover.weightings {
      weights = @trees.weights_by_minimum(weighting)
      if @trees.cheapest(targets, ceiling, weights, branch, edit steps) is none { return none }
    }

    @plan_of(cover, branch)
  }

  // A second plan for a branch would be the same as the first.
  fn plans_per_split(self) -> Int { 1 }
}

// The grid's cheapest way to meet the targets, if that's under the ceiling with what's included.
fn GridPlanner.cover(
  self,
  targets: [Int],
  ceiling: Cost,
  branch: Branch,
  edit steps: Allowance,
) -> Cover? {
  found = try @grid.cover(targets, branch.included, branch.ruled_out, edit steps)
  if byte_cost(branch.included.bytes) + found.cost < ceiling { found } else { none }
}

fn GridPlanner.plan_of(self, cover: Cover, branch: Branch) -> Plan {
  lessons = List.filled_by(branch.included.counts.size, minimum => {
    cover.lessons.filter(it => @trees.all[it].minimums.has(minimum))
  })

  payments = cover.shares.map(it => (it.part, it.bytes))
  Plan { lessons, underpaid: planner.most_underpaid(@trees.all, payments, branch.included) }
}
