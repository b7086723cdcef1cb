// What an exhaustive search asks of a planner. tree_planner.stet and grid_planner.stet are the two.
//
// A planner splits each shared item's bytes among the lessons that could use it, which leaves a
// problem that it can solve exactly. So no selection that fits is better than its plan, but the
// plan itself may not fit, if it pays for only part of an item.

import ../candidates { Candidates }
import ../selection { Selection }
import ../work { Allowance, OutOfSteps }
import ./branch { Branch }
import ./costs { Cost }

pub trait Planner {
  // Plans to get as close to the goal as it can. Returns none only if nothing on the branch serves
  // it.
  raise(edit self, goal: Goal, branch: Branch, edit steps: Allowance) -> Reach? fails OutOfSteps

  // Plans to meet the targets at the least cost. Returns none only if nothing on the branch meets
  // them for less than the ceiling.
  undercut(edit self, targets: [Int], ceiling: Cost, branch: Branch, edit steps: Allowance) -> Plan?
    fails OutOfSteps

  // How many plans that don't fit are worth making for each split of a branch.
  plans_per_split(self) -> Int
}

// Asks for a selection that meets every target but the raised one, and gets as close to that as it
// can. One that has fewer than `least` items toward it is of no use.
pub data Goal { targets: List<Int>, raised: Int, least: Int }

// Its targets, with this count in place of the raised one.
pub fn Goal.targets_with(self, count: Int) -> List<Int> {
  var targets = copy @targets
  targets[@raised] = count
  targets
}

// The targets that a selection has to meet to be better than this one.
pub fn Goal.to_beat(self, selection: Selection) -> List<Int> {
  @targets_with(selection.counts[@raised] + 1)
}

// A plan that has `count` items toward a raised target. No selection on its branch gets closer.
pub data Reach { count: Int, plan: Plan }

pub data Plan {
  // The candidates to add for each minimum.
  lessons: List<List<Int>>,

  // The item with the most bytes that the plan hasn't paid for. If there's none, the plan fits.
  underpaid: Int?,
}

// Adds as much of the plan as fits, a minimum at a time, and leaves `last` until the end. Returns
// none if any other target isn't met.
pub fn Plan.follow(self, take selection: Selection, targets: [Int], last: Int) -> Selection? {
  for minimum, target in targets {
    if minimum == last { continue }
    selection.add_toward(minimum, target, @lessons[minimum])
    if selection.counts[minimum] < target { return none }
  }

  selection.add_toward(last, targets[last], @lessons[last])
  selection
}

// Each payment has an item's position, and some bytes that a plan paid toward it.
pub fn most_underpaid(all: Candidates, payments: [(Int, Int)], included: Selection) -> Int? {
  var unpaid = Map<Int, Int>()
  for (position, bytes) in payments {
    if not included.has(position) {
      unpaid.get_or_insert(position, included.prices[position]) -= bytes
    }
  }

  debts = unpaid.map((position, bytes) => {
    within_plan = all[position].links.filter(link => unpaid.has(link.other))
    (position, bytes + within_plan.sum(link => Int(link.bytes)))
  })

  debts.filter(((_, bytes)) => bytes > 0).max_by(((_, bytes)) => bytes)?.0
}
