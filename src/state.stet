// The stored data, and the rules that every change to it has to follow.

import server/saved_state { Tx }
import server/store
import ./access { Role }
import ./school { School }

pub type State { pub schools: store.Table<Text, School> = store.Table() }
pub State is store.Tables

pub const database = saved_state.Database<State>.new()

pub State is saved_state.Stored {
  keeps_members = true

  fn rules(before: State, after: State, edit tx: Tx) {
    State { schools } = after  // A new table won't compile until it's listed here.

    is_coordinator = tx.role >= Role.coordinator.rank
    tx.guard_rule(
      "only a coordinator changes a school",
      schools.all_changes(before.schools, (_, _, _) => is_coordinator),
    )
  }
}
