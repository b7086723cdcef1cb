// Plans each subject's lessons apart from the others, which is a knapsack problem that can be
// solved exactly.
//
// A subject's lessons form a tree. Each is a path through its parts, with the most widely required
// first, so lessons that share a textbook branch from its node and pay for it once.
//
// An item has several nodes if it serves several subjects, or lessons on different branches. Their
// prices then add up to no more than its bytes. So no selection that fits is better than the plan,
// but the plan itself may not fit, if it takes only some of an item's nodes. Nor does it pay for an
// optional link until one of its ends is included.
//
// Where most lessons serve two minimums, such plans seldom agree on any. So given a grid, it takes
// the grid's plan, and uses its own only to tell that there's no better.

import ../candidates { Candidates, part_count }
import ./costs { Cost, byte_cost, rank_cost }
import ./grid { Cover, Grid }
import ../selection { Selection }
import ../work { Allowance }

// Asks for a selection that meets every target but the raised one, and gets as close to that as it
// can. One that has fewer than `least` items toward it is of no use, and nor is one that costs as
// much as a `ceiling`.
pub data Goal { targets: List<Int>, raised: Int, least: Int, ceiling: Cost? = none }

// The targets that a selection has to meet to be better than this one.
pub fn Goal.to_beat(self, selection: Selection) -> List<Int> {
  var targets = copy @targets
  targets[@raised] = selection.counts[@raised] + 1
  targets
}

// What's added to this selection has to cost less than this.
fn Goal.too_much_after(self, included: Selection) -> Cost {
  (@ceiling else byte_cost(included.budget + 1)) - byte_cost(included.bytes)
}

pub data Plan {
  // The candidates to add for each minimum.
  lessons: List<List<Int>>,

  // No selection that fits gets closer than this to the raised target.
  count: Int,

  // The item with the most bytes that the plan hasn't paid for. If there's none, the plan fits.
  underpaid: Int?,
}

data Node {
  minimum: Int,
  parent: Int?,
  position: Int,

  // The candidates whose paths end here. There are several if they require each other.
  lessons: List<Int> = [],

  // An item's bytes are split among its nodes in proportion to their weights.
  weight: Int = 0,
}

pub type Planner {
  all: Candidates,
  pub readonly start: Selection,

  grid: Grid?,

  // A parent comes before its children.
  nodes: List<Node> = [],
}

// `offers` has the candidates that may be added to `start` for each minimum. A `grid` has to be
// made of the same ones.
pub fn Planner.new(
  all: Candidates,
  start: Selection,
  offers: [List<Int>],
  edit steps: Allowance,
  take grid: Grid? = none,
) -> Planner {
  require grid is none or start.chosen.is_empty()

  var planner = Planner { all, start, grid }
  steps.spend(part_count(all, offers) * work.steps_per_node)
  for minimum, positions in offers {
    addable = positions.filter(it => not start.has(it) and start.least_cost(it) is not none)
    planner.add_tree(minimum, addable)
  }

  planner
}

fn Planner.add_tree(edit self, minimum: Int, positions: [Int]) {
  if positions.is_empty() { return }

  use_counts = candidates.use_counts(@all, positions)
  var children = Map<(Int?, u16), Int>()
  for position in positions {
    var path = @all[position].lesson.filter(part => not @start.has(part)), parent: Int? = none
    path.sort_by_int(part => -@precedence(part, use_counts[part], positions.size))
    for part in path {
      at = children.get_or_insert((parent, part), @nodes.size)
      if at == @nodes.size { @nodes.push(Node { minimum, parent, position: part }) }
      @nodes[at].weight += 1
      parent = at
    }

    @nodes[parent else panic("a lesson includes its own candidate")].lessons.push(position)
  }
}

// Where a part comes in a path, highest first. A page for some other subject comes after the shared
// items, so that it doesn't split a textbook's lessons among branches, each of which would
// underpay.
fn Planner.precedence(self, part: u16, use_count: Int, lesson_count: Int) -> Int {
  is_shared_item = use_count > 1 and @all[part].item is not none
  if is_shared_item or use_count == lesson_count { lesson_count + use_count } else { use_count }
}

// Each plan corrects the prices for the next, which often saves a split. A grid's wouldn't change.
pub fn Planner.plans_per_split(self) -> Int {
  if @grid is none { 5 } else { 1 }
}

// Plans for the selections that have all that's `included`, which grew from the start, and nothing
// that's ruled out. Returns none only if none of them serves the goal.
pub fn Planner.plan(
  edit self,
  goal: Goal,
  included: Selection,
  ruled_out: Set<Int>,
  edit steps: Allowance,
) -> Plan? {
  if @grid is none { return @plan_apart(goal, included, ruled_out, edit steps) }

  var count = goal.least, cover = try @cover(goal, count, included, ruled_out, edit steps)

  // A flow can take part of a textbook, and a tree can't. So the trees often show that a goal is
  // out of reach where the flow doesn't, though that depends on how they split the bytes.
  var most = goal.targets[goal.raised]
  for weights in cover.splits {
    for edit node in @nodes { node.weight = weights[node.minimum] }
    most = min(most, (try @plan_apart(goal, included, ruled_out, edit steps)).count)
  }

  while count < most {
    cover = @cover(goal, count + 1, included, ruled_out, edit steps) else break
    count += 1
  }

  Plan {
    lessons: List.filled_by(
      goal.targets.size,
      at => cover.lessons.filter(it => @all[it].minimums.has(at)),
    ),
    count,
    underpaid: @most_underpaid(cover.shares.map(it => (it.part, it.bytes)), included),
  }
}

// The grid's plan for having `count` items toward the raised target, unless that costs too much.
fn Planner.cover(
  self,
  goal: Goal,
  count: Int,
  included: Selection,
  ruled_out: Set<Int>,
  edit steps: Allowance,
) -> Cover? {
  var targets = copy goal.targets
  targets[goal.raised] = count
  found = (try @grid).cover(targets, included, ruled_out, edit steps)
  if (try found).cost < goal.too_much_after(included) { found } else { none }
}

fn Planner.plan_apart(
  edit self,
  goal: Goal,
  included: Selection,
  ruled_out: Set<Int>,
  edit steps: Allowance,
) -> Plan? {
  steps.spend(@nodes.size * work.steps_per_node + @all.size)
  prices = @prices(included)
  too_much = goal.too_much_after(included)
  if too_much <= 0 { return none }

  var needs = List.filled_by(goal.targets.size, at => max(goal.targets[at] - @start.counts[at], 0))
  tables = @tabulate(prices, ruled_out, needs, too_much, edit steps)

  var spare = too_much
  for minimum, need in needs {
    if minimum != goal.raised { spare -= try tables.costs[minimum].get(need) }
  }

  needs[goal.raised] = try tables.costs[goal.raised].find_last_where(it => it < spare)
  count = @start.counts[goal.raised] + needs[goal.raised]
  if count < goal.least { return none }

  taken = @nodes_taken(tables, needs)
  var lessons = List.filled(needs.size, List<Int>())
  for at in taken { lessons[@nodes[at].minimum].extend(@nodes[at].lessons) }

  // This is the work of trying the plan.
  steps.spend(part_count(@all, lessons))
  steps.spend(taken.sum(at => @all[@nodes[at].position].links.size) * work.steps_per_link_check)
  @shift_weights(taken, prices)
  payments = taken.map(at => (@nodes[at].position, prices[at]))
  Plan { lessons, count, underpaid: @most_underpaid(payments, included) }
}

// What each node costs, in bytes. What's included has been paid for.
fn Planner.prices(self, included: Selection) -> List<Int> {
  var weights = List.filled(@all.size, 0)
  for node in @nodes { weights[node.position] += node.weight }
  @nodes.map(node => {
    if included.has(node.position) { return 0 }
    Int(i128(included.prices[node.position]) * node.weight / weights[node.position])
  })
}

// Moves some of each item's bytes to the nodes that were taken, so that later plans underpay less.
fn Planner.shift_weights(edit self, taken: [Int], prices: [Int]) {
  for at, edit node in @nodes { node.weight = prices[at] + 1 }
  for at in taken { @nodes[at].weight += prices[at] / 6 }
}

// Each payment has an item's position, and some bytes that a plan paid toward it.
fn Planner.most_underpaid(self, payments: [(Int, Int)], included: Selection) -> Int? {
  var unpaid = Map<Int, Int>()
  for (position, bytes) in payments {
    if not included.has(position) {
      unpaid.get_or_insert(position, included.prices[position]) -= bytes
    }
  }

  debts = unpaid.map((position, bytes) => {
    within_plan = @all[position].links.filter(link => unpaid.has(link.other))
    (position, bytes + within_plan.sum(link => Int(link.bytes)))
  })

  debts.filter(((_, bytes)) => bytes > 0).max_by(((_, bytes)) => bytes)?.0
}

// The least cost of having at least 0, 1, 2 … lessons, for as many as are needed and fit.
type Costs = List<Cost>

data Tables {
  // For each minimum.
  costs: List<Costs>,

  // For each node, and each count of lessons from it and its later siblings, how many are its own.
  splits: List<List<u16>>,
}

// Works from the leaves up, merging each node's costs into its parent's.
fn Planner.tabulate(
  self,
  prices: [Int],
  ruled_out: Set<Int>,
  needs: [Int],
  too_much: Cost,
  edit steps: Allowance,
) -> Tables {
  no_lessons: Costs = [0]
  var costs = List.filled(needs.size, no_lessons), below = List.filled(@nodes.size, no_lessons)
  var splits = List.filled(@nodes.size, List<u16>())
  for at in reverse 0..@nodes.size {
    node = @nodes[at]
    of_children = replace(edit below[at], [])
    var own = copy no_lessons
    if not ruled_out.has(node.position) {
      price = byte_cost(prices[at]) + node.lessons.sum(it => rank_cost(@all, it))
      own.grow_by(node.lessons.size, price)
      for cost in of_children[1..] { own.push(price + cost) }
    }

    edit siblings = if node.parent is some(parent) { below[parent] } else { costs[node.minimum] }
    steps.spend(siblings.size * own.size)
    splits[at] = merge(edit siblings, own, needs[node.minimum], too_much)
  }

  Tables { costs, splits }
}

// Adds a branch's lessons to those that `costs` can choose from. Returns how many the branch gives
// toward each count.
fn merge(edit costs: Costs, branch: Costs, need: Int, too_much: Cost) -> List<u16> {
  others = copy costs
  costs.grow_to(min(others.size + branch.size - 1, need + 1), too_much)
  var split = List.filled(costs.size, u16(0))
  for given in 1..min(branch.size, costs.size) {
    for count in given..min(given + others.size, costs.size) {
      cost = branch[given] + others[count - given]
      if cost < costs[count] {
        costs[count] = cost
        split[count] = u16(given)
      }
    }
  }

  costs.truncate(costs.partition_point(cost => cost < too_much))
  split
}

// Works from the roots down, to find the nodes that give each minimum its need at the least cost.
fn Planner.nodes_taken(self, tables: Tables, take needs: List<Int>) -> List<Int> {
  var taken = List<Int>(), below = List.filled(@nodes.size, 0)
  for at, node in @nodes {
    edit need = if node.parent is some(parent) { below[parent] } else { needs[node.minimum] }
    given = Int(tables.splits[at][need])
    if given == 0 { continue }

    need -= given
    below[at] = max(given - node.lessons.size, 0)
    taken.push(at)
  }

  taken
}
