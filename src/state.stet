// The stored data, and the rules that every change to it has to follow.

import server/saved_state { Tx }
import server/store
import ./access { Role }
import ./item { Draft, Item }
import ./names { Slug }
import ./school { School }

pub type State {
  pub schools: store.Table<Text, School> = store.Table(),

  // Each item's current revision.
  pub readonly items: store.Table<Text, Int> = store.Table(),

  // Every revision of every item, numbered from 1. Old ones stay, since editions refer to them.
  revisions: store.Table<Int, Frozen<Item>> = store.Table(),
}

pub State is store.Tables

pub const database = saved_state.Database<State>.new()

// Items

pub fn State.revision(self, number: Int) -> Frozen<Item> {
  @revisions.get(number) else panic("a revision is never removed")
}

pub fn State.item(self, id: Str) -> Frozen<Item>? { @revision(try @items.get(id)) }

pub fn State.save_item(edit self, id: Slug, draft: Draft) -> Frozen<Item> {
  saved = Frozen.of(Item(id, @revisions.size() + 1, draft))
  @revisions.insert(saved.revision, saved)
  @items.put(id, saved.revision)
  saved
}

pub fn State.remove_item(edit self, id: Str) { @items.remove(id) }

// Rules

pub State is saved_state.Stored {
  keeps_members = true

  fn rules(before: State, after: State, edit tx: Tx) {
    // A new table won't compile until it's listed here.
    State { schools, items, revisions } = after

    is_coordinator = tx.role >= Role.coordinator.rank
    tx.guard_rule(
      "only a coordinator changes a school",
      schools.all_changes(before.schools, (_, _, _) => is_coordinator),
    )

    tx.guard_rule(
      "only a curator changes an item",
      items.all_changes(before.items, (_, _, _) => tx.role >= Role.curator.rank),
    )

    tx.guard_rule(
      "a saved revision never changes",
      revisions.all_old_rows(before.revisions, _ => false),
    )
  }
}
