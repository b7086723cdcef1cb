// Plans each minimum by its own tree, which works for any library.

import ../work { Allowance }
import ./branch { Branch }
import ./costs { Cost }
import ./planner { Goal, Plan, Planner, Reach }
import ./trees { Pick, Trees, Weights }

pub type TreePlanner { trees: Trees, weights: Weights }

pub fn TreePlanner.new(take trees: Trees) -> TreePlanner {
  TreePlanner { weights: trees.weights_by_use(), trees }
}

pub TreePlanner is Planner {
  fn raise(edit self, goal: Goal, branch: Branch, edit steps: Allowance) -> Reach? {
    (count, pick) = try @trees.closest(goal, @weights, branch, edit steps)
    Reach { count, plan: @adopt(pick, branch) }
  }

  fn undercut(
    edit self,
    targets: [Int],
    ceiling: Cost,
    branch: Branch,
    edit steps: Allowance,
  ) -> Plan? {
    pick = try @trees.cheapest(targets, ceiling, @weights, branch, edit steps)
    @adopt(pick, branch)
  }

  // Each plan corrects the weights for the next, which often saves a split.
  fn plans_per_split(self) -> Int { 5 }
}

// Returns the pick's plan, and moves some of each item's bytes to the nodes that it took, so that
// later plans underpay less.
fn TreePlanner.adopt(edit self, take pick: Pick, branch: Branch) -> Plan {
  for at, price in pick.prices { @weights[at] = price + 1 }
  for at in pick.nodes { @weights[at] += pick.prices[at] / 6 }

  underpaid = planner.most_underpaid(@trees.all, @trees.payments(pick), branch.included)
  Plan { lessons: pick.lessons, underpaid }
}
