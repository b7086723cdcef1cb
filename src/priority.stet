// Fills the room that the minimums leave, by priority.

import ./candidates { Candidates, are_lessons }
import ./other_material { OtherMaterial }
import ./selection { Selection }
import ./work

// Adds the highest candidate that fits, until none does.
//
// A lesson that doesn't fit can only come to if a later one saves room on Other material. So this
// keeps a running total of the most that can have been saved, and goes back to a lesson only once
// that would cover what it lacked.
pub fn fill(all: Candidates, take selection: Selection, has_start_page: Bool) -> Selection {
  claim if are_lessons(all) and (old selection).fits(all, (old selection).budget) {
    result.fits(all, (old selection).budget)
  }

  var other: OtherMaterial? = if has_start_page { OtherMaterial(all, selection) } else { none }

  // What `saved` has to reach for each candidate to be tried, or none if it never will be.
  var due_at: List<Int?> = all.map(it => if it.item is none { none } else { some(0) })
  var saved = 0, next = 0
  waste_limit = selection.wasted_steps + work.max_waste_by_priority
  while next < all.size {
    position = next
    next += 1
    if selection.has(position) or not (due_at[position] is some(due) and due <= saved) { continue }

    lines = other?.lines_with(selection, position) else 0
    reserved = other_material.size_with(lines)
    is_hurried = selection.wasted_steps > waste_limit
    match selection.add_leaving(reserved, position, is_hurried) {
      :too_large => due_at[position] = none
      :lacks(bytes) => due_at[position] = saved + bytes
      :added => if edit other is some(page) {
        // Any lesson that this helps has to make room for it too.
        gain = page.note_added(position, lines) - all[position].bytes
        if gain > 0 {
          saved += gain
          next = 0
        }
      }
    }
  }

  selection
}
