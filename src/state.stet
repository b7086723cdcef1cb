// The stored data. The tables are here, and what's done with them is in these parts:
//
//   items      reads and saves items, and says who may copy them
//   editions   assembles, stores and releases editions
//   recalls    finds and recalls the editions that a save affects
//   labels     names the attachments on an edition's pages
//   rules      checks every change
//   validity   says what those changes are proved to keep true
part state/items, state/editions, state/recalls, state/labels, state/rules, state/validity

import server/saved_state { Tx }
import server/store
import ./access { Role }
import ./collection { Collection }
import ./edition { Assembly, Edition, Packed, RecallReason }
import ./item { ByteCount, Current, Draft, File, Item, Library, Sharing, SharingChange }
import ./names { Slug }
import ./pages
import ./school { Minimum, School }

pub type State {
  pub schools: store.Table<Text, School> = store.Table(),

  // Each item's current revision.
  pub readonly items: store.Table<Text, Int> = store.Table(),

  // Every revision of every item is in one of these two, which share one numbering from 1. Old ones
  // stay. An edition refers only to whole ones.
  revisions: store.Table<Int, Frozen<Item>> = store.Table(),
  sharing_changes: store.Table<Int, Frozen<SharingChange>> = store.Table(),

  // These two have the same keys.
  pub readonly editions: store.Table<Text, Edition> = store.Table(),
  assemblies: store.Table<Text, Packed> = store.Table(),
}

pub State is store.Tables

pub const database = saved_state.Database<State>.new()
