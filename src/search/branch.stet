// The walk that both exhaustive searches make through the selections, by branch and bound.

import ../selection { Selection }
import ../work { OutOfSteps }

// The selections that have all that's `included`, and nothing that's ruled out.
pub type Branch {
  pub readonly included: Selection,
  pub readonly ruled_out: Set<Int> = Set(),
  trials: List<Trial> = [],
}

// An item that was included on trial, with the sizes to go back to afterward.
data Trial { position: Int, chosen_before: Size, ruled_out_before: Size }

// All the selections that grow from `start`.
pub fn Branch.new(start: Selection) -> Branch { Branch { included: start } }

// Covers the selections that grow from `start`. `try_plan` makes one plan for a branch, and returns
// none if that settles it, or else an item that the plan underpaid.
//
// Planning the same branch again may settle it, so only one in every `plans_per_split` of those
// items splits it. The selections that have the item come first, and then the rest.
pub fn walk(start: Selection, plans_per_split: Int, try_plan: fn(Branch) -> Int? fails OutOfSteps) {
  var branch = Branch(start), misfits = 0
  loop {
    if try_plan(branch) is some(underpaid) {
      misfits += 1
      if misfits % plans_per_split != 0 { continue }
      if branch.include(underpaid) { continue }
    }

    if not branch.advance() { return }
  }
}

// Narrows it to the selections that have this item. Returns false if there's no room for that.
fn Branch.include(edit self, position: Int) -> Bool {
  @trials.push(Trial {
    position,
    chosen_before: @included.chosen.size,
    ruled_out_before: @ruled_out.size,
  })

  @included.add(position)
}

// Goes on to the selections that lack the latest item on trial. Returns false if there's none.
fn Branch.advance(edit self) -> Bool {
  trial = @trials.pop() else return false
  @included.truncate(trial.chosen_before)
  while @ruled_out.size > trial.ruled_out_before {
    @ruled_out.swap_remove(copy @ruled_out.key_at(@ruled_out.size - 1))
  }

  @ruled_out.add(trial.position)
  true
}
