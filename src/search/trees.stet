// The cheapest lessons for each minimum apart from the others, which is a knapsack problem that can
// be solved exactly.
//
// A minimum's lessons form a tree. Each is a path through its parts, with the most widely required
// first, so lessons that share a textbook fork from its node and pay for it once.
//
// An item has several nodes if it serves several minimums, or lessons on different paths. Their
// prices then add up to no more than its bytes. An optional link isn't paid for until one of its
// ends is included.

import ../candidates { Candidates, part_count }
import ../selection { Selection }
import ../work { Allowance }
import ./branch { Branch }
import ./costs { Cost, byte_cost, over_budget, rank_cost }
import ./planner { Goal }

pub type Trees {
  pub readonly all: Candidates,
  pub readonly start: Selection,

  // A parent comes before its children.
  nodes: List<Node> = [],
}

data Node {
  minimum: Int,
  parent: Int?,
  position: Int,

  // The candidates whose paths end here. There are several if they require each other.
  lessons: List<Int> = [],

  // How many lessons' paths have this node.
  use_count: Int = 0,
}

// Making the trees

// `offers` has the candidates that may be added to `start` for each minimum.
pub fn Trees.new(
  all: Candidates,
  start: Selection,
  offers: [List<Int>],
  edit steps: Allowance,
) -> Trees {
  // This comes first, so that the limit on steps bounds the memory too.
  steps.spend(part_count(all, offers) * work.steps_per_node)
  var trees = Trees { all, start }
  for minimum, positions in offers {
    addable = positions.filter(it => not start.has(it) and start.least_cost(it) is not none)
    trees.add_tree(minimum, addable)
  }

  trees
}

fn Trees.add_tree(edit self, minimum: Int, positions: [Int]) {
  if positions.is_empty() { return }

  use_counts = candidates.use_counts(@all, positions)
  var children = Map<(Int?, u16), Int>()
  for position in positions {
    var path = @all[position].lesson.filter(part => not @start.has(part)), parent: Int? = none
    path.sort_by_int(part => -@precedence(part, use_counts[part], positions.size))
    for part in path {
      at = children.get_or_insert((parent, part), @nodes.size)
      if at == @nodes.size { @nodes.push(Node { minimum, parent, position: part }) }
      @nodes[at].use_count += 1
      parent = at
    }

    @nodes[parent else panic("a lesson includes its own candidate")].lessons.push(position)
  }
}

// Where a part comes in a path, highest first. A page for some other subject comes after the shared
// items, so that it doesn't split a textbook's lessons among subtrees, each of which would
// underpay.
fn Trees.precedence(self, part: u16, use_count: Int, lesson_count: Int) -> Int {
  is_shared_item = use_count > 1 and @all[part].item is not none
  if is_shared_item or use_count == lesson_count { lesson_count + use_count } else { use_count }
}

// Prices

// One for each node. An item's bytes are split among its nodes in proportion to these.
pub type Weights = List<Int>

pub fn Trees.weights_by_use(self) -> Weights { @nodes.map(node => node.use_count) }

// `weighting` has a weight for each minimum.
pub fn Trees.weights_by_minimum(self, weighting: [Int]) -> Weights {
  @nodes.map(node => weighting[node.minimum])
}

// What each node costs, in bytes. What's included has been paid for.
fn Trees.prices(self, weights: Weights, included: Selection) -> List<Int> {
  var totals = List.filled(@all.size, 0)
  for at, node in @nodes { totals[node.position] += weights[at] }
  List.filled_by(@nodes.size, at => {
    position = @nodes[at].position
    if included.has(position) { return 0 }
    Int(i128(included.prices[position]) * weights[at] / totals[position])
  })
}

// Picking lessons, on a branch that grew from the start

pub data Pick {
  // The nodes that are taken, and the candidates that they add for each minimum.
  nodes: List<Int>,
  lessons: List<List<Int>>,

  // What every node cost, whether or not it's taken.
  prices: List<Int>,
}

// The most items toward the goal that fit, and the cheapest pick that has them. Returns none if
// that's too few to be of use.
pub fn Trees.closest(
  self,
  goal: Goal,
  weights: Weights,
  branch: Branch,
  edit steps: Allowance,
) -> (Int, Pick)? {
  var needs = @needs(goal.targets)
  tables = try @tabulate(needs, over_budget(branch.included), weights, branch, edit steps)

  // The raised target gets whatever the others leave.
  needs[goal.raised] = 0
  spare = try tables.spare_after(needs)
  needs[goal.raised] = try tables.costs[goal.raised].find_last_where(it => it < spare)

  count = @start.counts[goal.raised] + needs[goal.raised]
  if count < goal.least { return none }
  (count, @pick(tables, needs, edit steps))
}

// The cheapest pick that meets the targets, if that's under the ceiling with what's included.
pub fn Trees.cheapest(
  self,
  targets: [Int],
  ceiling: Cost,
  weights: Weights,
  branch: Branch,
  edit steps: Allowance,
) -> Pick? {
  needs = @needs(targets)
  tables = try @tabulate(needs, ceiling, weights, branch, edit steps)
  if (try tables.spare_after(needs)) <= 0 { return none }
  @pick(tables, needs, edit steps)
}

// For each node that's taken, its item's position and the bytes that it pays.
pub fn Trees.payments(self, pick: Pick) -> List<(Int, Int)> {
  pick.nodes.map(at => (@nodes[at].position, pick.prices[at]))
}

// How many lessons each target needs, beyond those of the start.
fn Trees.needs(self, targets: [Int]) -> List<Int> {
  List.filled_by(targets.size, at => max(targets[at] - @start.counts[at], 0))
}

fn Trees.pick(self, take tables: Tables, needs: [Int], edit steps: Allowance) -> Pick {
  nodes = @nodes_taken(tables, needs)
  var lessons = List.filled(needs.size, List<Int>())
  for at in nodes { lessons[@nodes[at].minimum].extend(@nodes[at].lessons) }

  // This is the work of trying it.
  steps.spend(part_count(@all, lessons))
  steps.spend(nodes.sum(at => @all[@nodes[at].position].links.size) * work.steps_per_link_check)
  Pick { nodes, lessons, prices: tables.prices }
}

// The knapsack

// The least cost of having at least 0, 1, 2 … lessons, for as many as are needed and fit.
type Costs = List<Cost>

data Tables {
  // What each node costs, in bytes.
  prices: List<Int>,

  // What's added to the branch has to cost less than this.
  too_much: Cost,

  // For each minimum.
  costs: List<Costs>,

  // For each node, and each count of lessons from it and its later siblings, how many are its own.
  own_counts: List<List<u16>>,
}

// How far the cheapest way to meet these needs is below `too_much`, or none if one can't be met.
fn Tables.spare_after(self, needs: [Int]) -> Cost? {
  var spare = @too_much
  for minimum, need in needs { spare -= try @costs[minimum].get(need) }

  spare
}

// Works from the leaves up, merging each node's costs into its parent's. Returns none if what's
// included has already reached the ceiling.
fn Trees.tabulate(
  self,
  needs: [Int],
  ceiling: Cost,
  weights: Weights,
  branch: Branch,
  edit steps: Allowance,
) -> Tables? {
  steps.spend(@nodes.size * work.steps_per_node + @all.size)
  too_much = ceiling - byte_cost(branch.included.bytes)
  if too_much <= 0 { return none }

  prices = @prices(weights, branch.included)
  no_lessons: Costs = [0]
  var costs = List.filled(needs.size, no_lessons), below = List.filled(@nodes.size, no_lessons)
  var own_counts = List.filled(@nodes.size, List<u16>())
  for at in reverse 0..@nodes.size {
    node = @nodes[at]
    of_children = replace(edit below[at], [])
    var own = copy no_lessons
    if not branch.ruled_out.has(node.position) {
      price = byte_cost(prices[at]) + node.lessons.sum(it => rank_cost(@all, it))
      own.grow_by(node.lessons.size, price)
      for cost in of_children[1..] { own.push(price + cost) }
    }

    edit siblings = if node.parent is some(parent) { below[parent] } else { costs[node.minimum] }
    steps.spend(siblings.size * own.size)
    own_counts[at] = merge(edit siblings, own, needs[node.minimum], too_much)
  }

  Tables { prices, too_much, costs, own_counts }
}

// Adds a subtree's lessons to those that `costs` can choose from. Returns how many the subtree
// gives toward each count.
fn merge(edit costs: Costs, subtree: Costs, need: Int, too_much: Cost) -> List<u16> {
  others = copy costs
  costs.grow_to(min(others.size + subtree.size - 1, need + 1), too_much)
  var own_counts = List.filled(costs.size, u16(0))
  for given in 1..min(subtree.size, costs.size) {
    for count in given..min(given + others.size, costs.size) {
      cost = subtree[given] + others[count - given]
      if cost < costs[count] {
        costs[count] = cost
        own_counts[count] = u16(given)
      }
    }
  }

  costs.truncate(costs.partition_point(cost => cost < too_much))
  own_counts
}

// Works from the roots down, to find the nodes that give each minimum its need at the least cost.
fn Trees.nodes_taken(self, tables: Tables, take needs: List<Int>) -> List<Int> {
  var taken = List<Int>(), below = List.filled(@nodes.size, 0)
  for at, node in @nodes {
    edit need = if node.parent is some(parent) { below[parent] } else { needs[node.minimum] }
    given = Int(tables.own_counts[at][need])
    if given == 0 { continue }

    need -= given
    below[at] = max(given - node.lessons.size, 0)
    taken.push(at)
  }

  taken
}
