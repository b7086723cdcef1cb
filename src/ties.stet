// Gives each tie between equal lessons to the higher priority.
//
// The search splits an item's bytes among the subjects and lessons that could use it. So it may
// price two lessons that are just alike differently, and take the lower.

import ./candidates { Candidate, Candidates, are_lessons }
import ./selection { Selection }

// Lessons of one kind take the same room and serve a school equally well.
data Kind { bytes: Int, minimums: List<Int>, requires: List<Int> }

fn kind_of(candidate: Candidate) -> Kind {
  Kind {
    bytes: candidate.bytes,
    minimums: candidate.minimums.sorted(),
    requires: candidate.requires.sorted(),
  }
}

// Returns a selection with as many lessons of each kind as `found` has, and the highest of each.
// An item that a chosen lesson requires can't be exchanged.
pub fn settle(all: Candidates, found: Selection, budget: Int) -> Selection {
  claim if are_lessons(all) and budget >= 0 { result.fits(all, budget) }

  var is_required = List.filled(all.size, false)
  for position in found.chosen {
    for required in all[position].requires { is_required[required] = true }
  }

  var settled = Selection(all, found.counts.size, budget), places = Map<Kind, Int>()
  for position in found.chosen {
    if not is_required[position] { places.increment(kind_of(all[position])) }
  }

  for position, candidate in all {
    if not is_required[position] {
      edit left = places.get(kind_of(candidate)) else continue
      if left == 0 { continue }
      left -= 1
    }

    if not settled.has(position) and not settled.add(position) {
      panic("lessons of one kind take the same room")
    }
  }

  settled
}
