// Where a search has got to: the items that it has included on trial, and those it has ruled out.

import ./planner { Planner }
import ../selection { Selection }

// An item that was included on trial, with the sizes to go back to afterward.
data Trial { position: Int, chosen_before: Size, ruled_out_before: Size }

pub type Branch {
  pub readonly included: Selection,
  pub readonly ruled_out: Set<Int> = Set(),
  trials: List<Trial> = [],
  plans_per_trial: Int,
  misfits: Int = 0,
}

pub fn Branch.new(planner: Planner) -> Branch {
  Branch { included: planner.start, plans_per_trial: planner.plans_per_trial() }
}

// Call this when a plan has underpaid an item. Returns false if there's no room to try that item.
pub fn Branch.narrow(edit self, underpaid: Int) -> Bool {
  @misfits += 1
  if @misfits % @plans_per_trial != 0 { return true }

  @trials.push(Trial {
    position: underpaid,
    chosen_before: @included.chosen.size,
    ruled_out_before: @ruled_out.size,
  })

  @included.add(underpaid)
}

// Goes on to the selections that lack the latest item on trial. Returns false if there's none.
pub fn Branch.advance(edit self) -> Bool {
  trial = @trials.pop() else return false
  @included.truncate(trial.chosen_before)
  while @ruled_out.size > trial.ruled_out_before {
    @ruled_out.swap_remove(copy @ruled_out.key_at(@ruled_out.size - 1))
  }

  @ruled_out.add(trial.position)
  true
}
