// The candidates that could serve each of a school's minimums, with the most promising first.

import ../candidates { Candidates }
import ../selection { Selection }

pub type Shortlist {
  pub readonly all: Candidates,

  // The empty selection, which has the budget.
  pub readonly nothing: Selection,

  // The candidates that count toward a minimum, and whose lessons fit the budget.
  pub readonly useful: List<Int>,

  // Each candidate's share of its lesson's bytes. An item's bytes are split evenly among the uses
  // that could be made of it, where a use is a candidate counting toward a minimum. So the shares
  // of the uses in any selection add up to no more than its bytes.
  shares: List<Int>,

  // For each minimum, its useful candidates, with the smallest share first.
  pub readonly by_share: List<List<Int>>,
}

pub fn Shortlist.new(all: Candidates, minimum_count: Size, budget: Int) -> Shortlist {
  nothing = Selection(all, minimum_count, budget)
  useful = List.filled_by(all.size, at => at).filter(at => {
    not all[at].minimums.is_empty() and nothing.least_cost(at) is not none
  })

  use_counts = candidates.weighted_use_counts(all, useful, it => it.minimums.size)
  var shares = List.filled(all.size, 0)
  for position in useful {
    shares[position] = all[position].lesson.sum(part => all[part].bytes / use_counts[part])
  }

  var by_share = List.filled(nothing.counts.size, List<Int>())
  for position in useful.sorted_by(position => shares[position]) {
    for minimum in all[position].minimums { by_share[minimum].push(position) }
  }

  Shortlist { all, nothing, useful, shares, by_share }
}

// The candidates for each target that `start` hasn't met.
pub fn Shortlist.offers(self, start: Selection, targets: [Int]) -> List<List<Int>> {
  List.filled_by(targets.size, minimum => {
    if start.counts[minimum] < targets[minimum] { copy @by_share[minimum] } else { [] }
  })
}

// Whether the targets need more candidates than there are, or even the smallest shares won't fit.
pub fn Shortlist.is_plainly_impossible(self, targets: [Int]) -> Bool {
  var least_bytes = 0
  for minimum, target in targets {
    if @by_share[minimum].size < target { return true }
    least_bytes += @by_share[minimum][..target].sum(position => @shares[position])
    if least_bytes > @nothing.budget { return true }
  }

  false
}
