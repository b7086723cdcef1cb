// What a search keeps low: the room that lessons take, and then their rank, which breaks ties.

import ../candidates { Candidates }
import ../selection { Selection }

// A price in bytes. Below that is the sum of what the lessons lack of the highest priority, and
// below that the sum of their positions. A lesson adds to those once for each minimum that it
// serves.
pub type Cost = i128

const cost_per_byte: Cost = 1 << 64
const cost_per_priority: Cost = 1 << 32

pub fn byte_cost(bytes: Int) -> Cost { cost_per_byte * bytes }
pub fn bytes_in(cost: Cost) -> Int { Int(cost / cost_per_byte) }

// The least cost that doesn't fit this selection's budget.
pub fn over_budget(selection: Selection) -> Cost { byte_cost(selection.budget + 1) }

pub fn rank_cost(all: Candidates, position: Int) -> Cost {
  it = all[position].item else return 0
  cost_per_priority * (100 - it.draft.priority) + position
}

pub fn selection_cost(all: Candidates, selection: Selection) -> Cost {
  byte_cost(selection.bytes)
    + selection.chosen.sum(position => rank_cost(all, position) * all[position].minimums.size)
}
