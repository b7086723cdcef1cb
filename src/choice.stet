// Chooses the items of an edition.

import ./candidates
import ./item { Library }
import ./selection { Selection }

pub fn choose(library: Library, school_id: Str, budget: Int) -> Set<Text> {
  all = candidates.for_school(library, school_id)
  var chosen = Selection(all, budget)

  // One pass is enough, since a lesson that doesn't fit now never will.
  for position in 0..all.size { _ = chosen.add(position) }

  chosen.ids()
}
