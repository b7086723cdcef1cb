// Takes out the lessons that no minimum needs, so that they wait their turn by priority.
//
// The search only adds, so a lesson that it took early may have been made needless by later ones.

import ../candidates { Candidates }
import ../school { Minimum }
import ../selection { Selection }

pub fn remove(all: Candidates, take selection: Selection, minimums: [Minimum]) -> Selection {
  var use_counts = candidates.use_counts(all, selection.chosen.map(at => Int(at)))

  // An item is tried before those that it requires, and otherwise the larger goes first.
  order = selection.chosen.sorted_by(at => (all[at].lesson.size, selection.prices[at], at))
  for position in reverse order {
    // Items that require each other have the same lesson, and are tried together, just once.
    lesson = all[position].lesson
    together = lesson.filter(part => all[part].lesson.size == lesson.size)
    if position != together[0] or use_counts[position] > together.size { continue }
    if is_needed(all, selection, together, minimums) { continue }

    for part in together { selection.remove(part) }
    for part in lesson { use_counts[part] -= together.size }
  }

  selection
}

fn is_needed(all: Candidates, selection: Selection, parts: [u16], minimums: [Minimum]) -> Bool {
  var counts = copy selection.counts
  for part in parts {
    for minimum in all[part].minimums {
      counts[minimum] -= 1
      if counts[minimum] < minimums[minimum].items { return true }
    }
  }

  false
}
