// Gives each tie between equal lessons to the higher priority.
//
// The search splits an item's bytes among the subjects and lessons that could use it. So it may
// price two lessons that are just alike differently, and take the lower.

import ../candidates { Candidate, Candidates, are_lessons }
import ../selection { Selection }

// Lessons of one kind take the same room, apart from their optional links, and serve a school
// equally well.
data Kind { bytes: Int, minimums: List<Int>, requires: List<Int> }

fn kind_of(candidate: Candidate) -> Kind {
  Kind {
    bytes: candidate.bytes,
    minimums: candidate.minimums.sorted(),
    requires: candidate.requires.sorted(),
  }
}

// Returns a selection with as many lessons of each kind as `found` has, and the highest of each.
// An item that a chosen lesson requires can't be exchanged, and nor is one exchanged for a lesson
// whose links would take more room.
pub fn settle(all: Candidates, found: Selection, budget: Int) -> Selection {
  claim if are_lessons(all) and budget >= 0 { result.fits(all, budget) }

  var is_required = List.filled(all.size, false)
  for position in found.chosen {
    for required in all[position].requires { is_required[required] = true }
  }

  var settled = copy found
  for _, alike in List.filled_by(all.size, at => u16(at)).group_by(at => kind_of(all[at])) {
    for position in alike {
      if not found.has(position) or is_required[position] { continue }

      settled.remove(position)
      highest = alike.first_where(other => {
        not settled.has(other) and settled.prices[other] <= settled.prices[position]
      })

      settled.add_all([highest else panic("a lesson ties with itself")])
    }
  }

  // Only `add` is proved, so the answer is built by that alone.
  var rebuilt = Selection(all, found.counts.size, budget)
  rebuilt.add_all(settled.chosen)
  rebuilt
}
