// The stored data, and the rules that every change to it has to follow.

import server/saved_state { Tx }
import server/store
import ./access { Role }
import ./collection { Collection }
import ./edition { Assembly, Edition }
import ./item { Draft, Item, Library }
import ./names { Slug }
import ./school { School }

pub type State {
  pub schools: store.Table<Text, School> = store.Table(),

  // Each item's current revision.
  pub readonly items: store.Table<Text, Int> = store.Table(),

  // Every revision of every item, numbered from 1. Old ones stay, since editions refer to them.
  revisions: store.Table<Int, Frozen<Item>> = store.Table(),

  // These two have the same keys.
  pub readonly editions: store.Table<Text, Edition> = store.Table(),
  assemblies: store.Table<Text, Frozen<Assembly>> = store.Table(),
}

pub State is store.Tables

pub const database = saved_state.Database<State>.new()

// Items

pub fn State.revision(self, number: Int) -> Frozen<Item> {
  @revisions.get(number) else panic("a revision is never removed")
}

pub fn State.item(self, id: Str) -> Frozen<Item>? { @revision(try @items.get(id)) }

pub fn State.library(self) -> Library {
  Map.of(@items.all().to_list(), ((id, number)) => (copy id, @revision(number)))
}

// Recalls each edition that has the item, and whose school may no longer copy it.
pub fn State.save_item(edit self, id: Slug, draft: Draft) -> Frozen<Item> {
  saved = Frozen.of(Item(id, @revisions.size() + 1, draft))
  @revisions.insert(saved.revision, saved)
  @items.put(id, saved.revision)

  for (edition_id, found) in @editions_with(id) {
    if not draft.sharing.allows(found.school) {
      @update_edition(edition_id, it => { it.recalled_for = id })
    }
  }

  saved
}

pub fn State.remove_item(edit self, id: Str) { @items.remove(id) }

// Editions

pub fn State.assembly(self, edition_id: Str) -> Frozen<Assembly> {
  @assemblies.get(edition_id) else panic("every edition has an assembly")
}

// The editions that have this item, and haven't been recalled.
pub fn State.editions_with(self, item_id: Str) -> List<(Text, Edition)> {
  @editions.all().to_list().filter(((id, found)) => {
    found.recalled_for is none and @assembly(id).collection.ids.has(item_id)
  })
}

// Whether none of the collection's items has been replaced or removed.
pub fn State.is_current(self, collection: Collection) -> Bool {
  collection.entries.all(entry => @items.get(entry.id) == entry.revision)
}

pub fn State.add_edition(
  edit self,
  id: Str,
  school_id: Str,
  now: Moment,
  assembly: Frozen<Assembly>,
) {
  @editions.insert(id, Edition { school: school_id, assembled_at: now })
  @assemblies.insert(id, assembly)
}

pub fn State.release_edition(edit self, id: Str, now: Moment) {
  @update_edition(id, it => { it.released_at = now })
}

fn State.update_edition(edit self, id: Str, change: fn(edit Edition)) {
  if not @editions.update(id, change) { panic("the caller has found the edition") }
}

pub fn State.remove_edition(edit self, id: Str) {
  @editions.remove(id)
  @assemblies.remove(id)
}

// Rules

fn State.may_copy(self, item_id: Str, school_id: Str) -> Bool {
  @item(item_id) is some(found) and found.draft.sharing.allows(school_id)
}

pub State is saved_state.Stored {
  keeps_members = true

  fn rules(before: State, after: State, edit tx: Tx) {
    // A new table won't compile until it's listed here.
    State { schools, items, revisions, editions, assemblies } = after

    is_coordinator = tx.role >= Role.coordinator.rank
    tx.guard_rule(
      "only a coordinator changes a school",
      schools.all_changes(before.schools, (_, _, _) => is_coordinator),
    )

    tx.guard_rule(
      "only a curator changes an item",
      items.all_changes(before.items, (_, _, _) => tx.role >= Role.curator.rank),
    )

    revisions_fixed = tx.keeps_rule(
      "a saved revision never changes",
      revisions.all_old_rows(before.revisions, _ => false),
    )
    proved require revisions_fixed

    tx.guard_rule(
      "only a coordinator adds or removes an edition",
      editions.all_changes(before.editions, (_, was, now) => {
        is_coordinator or (was is not none and now is not none)
      }),
    )

    tx.guard_rule(
      "only a coordinator releases an edition",
      editions.all_new_values(
        before.editions,
        it => it.released_at,
        at => at is none or is_coordinator,
      ),
    )

    stays_released = tx.keeps_rule(
      "a released edition stays released, and for the same school",
      editions.all_changes(before.editions, (_, was, now) => {
        was?.released_at is none
          or (now?.released_at == was?.released_at and now?.school == was?.school)
      }),
    )
    proved require stays_released

    tx.guard_rule("a recall is final", editions.all_changes(before.editions, (_, was, now) => {
      was?.recalled_for is none or now is none or now == was
    }))

    // This can be broken by changing an edition, or by changing an item.
    editions_permitted = editions.all_changes(before.editions, (id, _, now) => {
      if now is some(found) and found.recalled_for is none {
        after.assembly(id).collection.ids.all(item_id => after.may_copy(item_id, found.school))
      } else {
        true
      }
    })

    items_permitted = items.all_changes(before.items, (id, _, _) => {
      after.editions_with(id).all(((_, found)) => after.may_copy(id, found.school))
    })

    tx.guard_rule(
      "an edition is recalled unless its school may copy all of it",
      editions_permitted and items_permitted,
    )

    contents_fixed = tx.keeps_rule(
      "an edition keeps the contents that it was assembled with",
      assemblies.all_changes(before.assemblies, (id, _, _) => {
        not (before.editions.has(id) and editions.has(id))
      }),
    )
    proved require contents_fixed
  }
}
