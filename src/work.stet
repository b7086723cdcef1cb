// How the chooser counts its work, and every limit on it.
//
// Work is counted in steps, and not in time, so that any machine gives the same edition. A step is
// one turn of an innermost loop, such as counting one link or comparing two costs. These have
// nothing to do with README.md's four numbered steps.

import ./candidates { Candidates }

// About how many steps each larger job takes

// Taking a part back out of a selection, apart from its links.
pub const steps_per_removal = 10

// Making or visiting a node of a tree.
pub const steps_per_node = 100

// Checking whether a plan has both ends of an optional link.
pub const steps_per_link_check = 10

// Working out one lesson's share of one part, in a grid.
pub const steps_per_share = 70

// Looking at an arc of a grid's network.
pub const steps_per_arc = 3

// Limits on the steps that are wasted on lessons that seem to fit, until their links are counted

// The search makes hundreds of passes toward the minimums, so each may waste only a little.
pub const max_waste_toward_minimum = 1_000_000

// This is about a second's work.
pub const max_waste_by_priority = 500_000_000

// Limits on the search for the minimums

// A greedy pass of this many steps takes under a tenth of a second. The other limits are multiples
// of that one, so a test can lower them all at once.
pub const max_steps = 30_000_000

const tree_factor = 8
const grid_factor = 200
const thrift_factor = 64

// A library of up to this many items is searched harder, unless they have optional links.
const max_small_library = 400

pub type Limits {
  pub readonly greedy_steps: Int,
  minimum_count: Int,
  is_small_library: Bool,

  // What's left of the steps that the searches by grid share.
  grid_steps: Int,
}

pub fn Limits.new(all: Candidates, minimum_count: Int, greedy_steps: Int) -> Limits {
  is_small_library =
    all.count(it => it.item is not none) <= max_small_library and all.all(it => it.links.is_empty())
  grid_steps = if is_small_library { greedy_steps * grid_factor } else { 0 }
  Limits { greedy_steps, minimum_count, is_small_library, grid_steps }
}

// For one search by trees. A school with more minimums has more of those, so each gets less.
pub fn Limits.for_trees(self) -> Allowance {
  Allowance { left: @greedy_steps * tree_factor / @minimum_count }
}

// Runs one search by grid. Few goals are hard, so each may use half of what's left.
pub fn Limits.with_grid_steps(edit self, search: fn(edit Allowance) -> Bool) -> Bool {
  granted = max(@grid_steps / 2, @for_trees().left)
  var steps = Allowance { left: granted }
  is_complete = search(edit steps)
  @grid_steps -= granted - steps.left
  is_complete
}

// For the search for the least room, which tries harder where the school has only one minimum.
pub fn Limits.for_thrift(self) -> Allowance {
  factor = if @minimum_count == 1 and @is_small_library { thrift_factor } else { 1 }
  Allowance { left: @greedy_steps * factor }
}

// The steps that one search may still take.
pub data Allowance { left: Int }

pub data OutOfSteps {}

pub fn Allowance.spend(edit self, steps: Int) {
  if steps > @left { fail OutOfSteps {} }
  @left -= steps
}
