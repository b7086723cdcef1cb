// The stored data, and the rules that every change to it has to follow.

import server/saved_state { Tx }
import server/store
import ./access { Role }
import ./collection { Collection }
import ./edition { Assembly, Edition, Packed, RecallReason }
import ./item { ByteCount, Current, Draft, File, Item, Library, Sharing, SharingChange }
import ./names { Slug }
import ./pages
import ./school { Minimum, School }

pub type State {
  pub schools: store.Table<Text, School> = store.Table(),

  // Each item's current revision.
  pub readonly items: store.Table<Text, Int> = store.Table(),

  // Every revision of every item is in one of these two, which share one numbering from 1. Old ones
  // stay. An edition refers only to whole ones.
  revisions: store.Table<Int, Frozen<Item>> = store.Table(),
  sharing_changes: store.Table<Int, Frozen<SharingChange>> = store.Table(),

  // These two have the same keys.
  pub readonly editions: store.Table<Text, Edition> = store.Table(),
  assemblies: store.Table<Text, Packed> = store.Table(),
}

pub State is store.Tables

pub const database = saved_state.Database<State>.new()

// Items

pub fn State.revision(self, number: Int) -> Frozen<Item> {
  claim identical(@revisions.row(number), some(result))

  @revisions.get(number) else panic("a revision is never removed")
}

// The item as it stood at a revision of either kind.
pub fn State.item_at(self, number: Int) -> Current {
  change = @sharing_changes.get(number)
  Current { saved: @revision(change?.base else number), change }
}

pub fn State.item(self, id: Str) -> Current? { @item_at(try @items.get(id)) }

pub fn State.library(self) -> Library {
  claim if @is_valid() {
    every id, it in result {
      identical(@revisions.row(it.saved.revision), some(it.saved))
        and @sharing_of(id) == it.sharing()
    }
  }

  Map.of(@items.all().to_list(), ((id, number)) => (copy id, @item_at(number)))
}

fn State.next_revision(self) -> Int {
  number = @revisions.size() + @sharing_changes.size() + 1
  if @revisions.has(number) or @sharing_changes.has(number) { panic("a revision is never removed") }
  number
}

// Recalls each edition that has the item, if its school may no longer copy it or its file has
// grown. If any of those is released, it fails with `WouldRecall` unless `may_recall`.
pub fn State.save_item(edit self, id: Slug, draft: Draft, may_recall: Bool = false) {
  claim if (old self).is_valid() { @is_valid() }
  claim may_recall or @spares_released(old self)
  claim if succeeds { @sharing_of(id) == draft.sharing } else { identical(self, old self) }

  // It recalls just those editions, and changes no other.
  claim every other: Text {
    @editions.row(other)
      == if succeeds {
        (old self).after_saving(Terms.of(id, draft), other)
      } else {
        (old @editions).row(other)
      }
  }

  saved = Frozen.of(Item(id, @next_revision(), draft))
  _ = @recall_editions(Terms.of(id, draft), may_recall)
  @revisions.insert(saved.revision, saved)
  @items.put(id, saved.revision)
}

// Like saving the item again with this sharing, but it doesn't store the rest a second time.
pub fn State.share_item(edit self, id: Slug, sharing: Sharing, may_recall: Bool = false) {
  claim if (old self).is_valid() { @is_valid() }
  claim may_recall or @spares_released(old self)
  claim if succeeds { @sharing_of(id) == sharing } else { identical(self, old self) }
  claim @base_of(id) == (old self).base_of(id)
  claim every other: Text {
    @editions.row(other)
      == if succeeds {
        (old self).after_saving((old self).terms_with(id, sharing), other)
      } else {
        (old @editions).row(other)
      }
  }

  base = @base_of(id) else panic("the caller has found the item")
  number = @next_revision()
  _ = @recall_editions(@terms_with(id, sharing), may_recall)
  @sharing_changes.insert(number, Frozen.of(SharingChange { base, sharing }))
  @items.put(id, number)
}

// Makes at most `limit` of the recalls that `share_item` would, and returns how many.
pub fn State.recall_ahead(
  edit self,
  id: Slug,
  sharing: Sharing,
  may_recall: Bool,
  limit: Size,
) -> Int {
  claim may_recall or @spares_released(old self)
  claim every other: Text {
    @editions.row(other) == (old @editions).row(other)
      or @editions.row(other) == (old self).after_saving((old self).terms_with(id, sharing), other)
  }

  @recall_editions(@terms_with(id, sharing), may_recall, limit)
}

pub fn State.remove_item(edit self, id: Str) {
  claim if (old self).is_valid()
      and every edition_id: Text { not (old self).relies_on(edition_id, id) } {
    @is_valid()
  }

  @items.remove(id)
}

// Recalls

// The parts of a save that can recall an edition.
pub data Terms { item_id: Slug, sharing: Sharing, file: File? }

pub fn Terms.of(item_id: Slug, draft: Draft) -> Terms {
  Terms { item_id, sharing: draft.sharing, file: draft.file }
}

pub fn State.terms_with(self, item_id: Slug, sharing: Sharing) -> Terms {
  Terms { item_id, sharing, file: @item(item_id)?.saved.draft.file }
}

// What a save should make of an edition.
pub spec fn State.after_saving(self, terms: Terms, edition_id: Str) -> Edition? {
  found = try @editions.row(edition_id)
  if not @relies_on(edition_id, terms.item_id) { return found }
  if not terms.sharing.allows(found.school) {
    return Edition { ..found, recalled_for: terms.item_id, recall_reason: :permission }
  }

  if @lists_as_smaller(edition_id, terms.item_id, terms.file) {
    return Edition { ..found, recalled_for: terms.item_id, recall_reason: :size }
  }

  found
}

pub spec fn State.lists_as_smaller(self, edition_id: Str, item_id: Str, file: File?) -> Bool {
  file is some(now)
    and @collection_of(edition_id) is some(collection)
    and any entry in collection.entries {
      entry.id == item_id
        and @revisions.row(entry.revision)?.draft.file is some(listed)
        and listed.source == now.source
        and listed.bytes < now.bytes
    }
}

// Whether the edition lists the item with this file's source, and fewer bytes.
fn State.is_outgrown(self, edition_id: Str, item_id: Str, file: File?) -> Bool {
  claim result == @lists_as_smaller(edition_id, item_id, file)

  now = file else return false
  entry = @assembly(edition_id).collection.entry(item_id) else return false
  @revision(entry.revision).draft.file is some(listed)
    and listed.source == now.source
    and listed.bytes < now.bytes
}

// The editions that a save recalls, each as it's then to be stored.
fn State.recalls_by(self, terms: Terms) -> List<(Text, Edition)> {
  claim every pair in result {
    @after_saving(terms, pair.0) == pair.1 and @editions.row(pair.0) != pair.1
  }

  claim every id: Text {
    @after_saving(terms, id) == @editions.row(id) or any pair in result { pair.0 == id }
  }

  @editions_with(terms.item_id).filter_map(((id, found)) => {
    recall_reason: RecallReason = if not terms.sharing.allows(found.school) {
      :permission
    } else if @is_outgrown(id, terms.item_id, terms.file) {
      :size
    } else {
      return none
    }

    (id, Edition { ..found, recalled_for: terms.item_id, recall_reason })
  })
}

// Whether every edition that was released is just as it was.
pub spec fn State.spares_released(self, before: State) -> Bool {
  every id: Text {
    before.editions.row(id)?.released_at is none or @editions.row(id) == before.editions.row(id)
  }
}

pub data WouldRecall { released: Int }

// Every recall is made here. Returns how many there were.
fn State.recall_editions(edit self, terms: Terms, may_recall: Bool, limit: Size? = none) -> Int {
  claim may_recall or @spares_released(old self)
  claim if fails { identical(self, old self) }

  // It asks for a confirmation only where a released edition is at stake.
  claim if fails {
    not may_recall and any id: Text {
      @editions.row(id)?.released_at is not none and @after_saving(terms, id) != @editions.row(id)
    }
  }

  claim if succeeds {
    every other: Text {
      @editions.row(other) == (old self).after_saving(terms, other)
        or (result == limit and @editions.row(other) == (old @editions).row(other))
    }
  }

  var recalls = @recalls_by(terms)
  released = recalls.count(((_, it)) => it.released_at is not none)
  if released > 0 and not may_recall { fail WouldRecall { released } }

  if limit is some(most) { recalls.truncate(most) }
  for (id, recalled) in recalls { @editions.put(id, recalled) }

  recalls.size
}

// Editions

// Chooses a collection from the library as it is now.
pub fn State.assemble(
  self,
  school_id: Str,
  minimums: [Minimum],
  budget: ByteCount,
  start_page: Str?,
) -> Assembly {
  claim result.collection.budget == budget and result.collection.has_attachment_titles
  claim result.minimums is some(kept) and kept == minimums
  claim if @is_valid() { @backs(result.collection) }
  claim if @is_valid() {
    every entry in result.collection.entries { @is_shared_with(entry.id, school_id) }
  }

  library = @library()
  assembly = edition.assemble(library, school_id, minimums, budget, start_page)

  // The labels that were counted are those that will be sent.
  spec chosen = assembly.collection
  prove if @is_valid() {
    every id in chosen.ids { @label_in(chosen, id) == item.label_in(library, id) }
  }

  prove if @is_valid() {
    every entry in chosen.entries {
      library.get(entry.id) is some(it)
        and @growth_in(chosen, it.saved) == it.saved.growth_in(library)
    }
  }

  assembly
}

// Whether each of the collection's entries describes the stored revision that it names.
pub spec fn State.backs(self, collection: Collection) -> Bool {
  opaque
  every entry in collection.entries {
    @revisions.row(entry.revision) is some(it)
      and entry.describes(it, collection.ids, @growth_in(collection, it))
  }
}

// What the Attachments on this collection's pages call one of its items. The title is that of the
// revision which the collection has, so later edits don't reach it.
pub fn State.label(self, collection: Collection, item_id: Str) -> Text {
  claim result == @label_in(collection, item_id)

  if not collection.has_attachment_titles { return item_id }
  entry = collection.entry(item_id) else panic("an attachment is included with its lesson")
  @revision(entry.revision).label()
}

pub spec fn State.label_in(self, collection: Collection, item_id: Str) -> Text {
  if collection.has_attachment_titles
      and collection.entry(item_id) is some(entry)
      and @revisions.row(entry.revision) is some(it) {
    pages.escaped(it.draft.title)
  } else {
    item_id
  }
}

pub spec fn State.growth_in(self, collection: Collection, it: Item) -> Int {
  it.draft.requires.sum(id => @label_in(collection, id).size - id.size)
}

// Whether every revision that was stored is just as it was.
spec fn State.keeps_revisions(self, before: State) -> Bool {
  // Then no label has changed, so each collection that was backed still is.
  claim every collection: Collection {
    if result and before.backs(collection) { @backs(collection) }
  } by {
    prove every id: Text { @label_in(collection, id) == before.label_in(collection, id) }
    prove every it: Item {
      @growth_in(collection, it) == before.growth_in(collection, it)
    }
  }

  every number: Int {
    before.revisions.row(number) is none
      or identical(@revisions.row(number), before.revisions.row(number))
  }
}

pub fn State.assembly(self, edition_id: Str) -> Frozen<Assembly> {
  @assemblies.get(edition_id)?.assembly else panic("every edition has an assembly")
}

pub spec fn State.collection_of(self, edition_id: Str) -> Collection? {
  @assemblies.row(edition_id)?.assembly.collection
}

// The editions that have this item, and haven't been recalled.
pub fn State.editions_with(self, item_id: Str) -> List<(Text, Edition)> {
  claim every pair in result {
    @editions.row(pair.0) == pair.1 and @relies_on(pair.0, item_id)
  }

  claim every id: Text {
    if @relies_on(id, item_id) {
      any pair in result { pair.0 == id }
    }
  }

  all = @editions.all().to_list()
  var relying = List<(Text, Edition)>()
  for at, (id, found) in all {
    invariant every i in 0..at {
      if @relies_on(all[i].0, item_id) {
        any pair in relying { pair.0 == all[i].0 }
      }
    }

    if found.recalled_for is none and @assembly(id).collection.ids.has(item_id) {
      relying.push((id, found))
    }
  }

  relying
}

pub spec fn State.relies_on(self, edition_id: Str, item_id: Str) -> Bool {
  @editions.row(edition_id) is some(found)
    and found.recalled_for is none
    and @assemblies.row(edition_id)?.assembly is some(assembly)
    and assembly.collection.ids.has(item_id)
}

// Whether none of the collection's items has been saved whole or removed since it was chosen, and
// the school may still copy them.
pub fn State.is_current(self, collection: Collection, school_id: Str) -> Bool {
  collection.entries.all(entry => @base_of(entry.id) == entry.revision)
    and collection.ids.all(id => @may_copy(id, school_id))
}

// The number of the item's last whole revision.
pub fn State.base_of(self, item_id: Str) -> Int? {
  number = try @items.get(item_id)
  @sharing_changes.get(number)?.base else number
}

pub fn State.add_edition(edit self, id: Str, school_id: Str, now: Moment, packed: Packed) {
  // Otherwise it could have a revision that was replaced while it was being chosen.
  proved require every entry in packed.assembly.collection.entries {
    @base_of(entry.id) == entry.revision
  }

  @editions.insert(id, Edition { school: school_id, assembled_at: now })
  @assemblies.insert(id, packed)
}

// Whether the edition is known to have been assembled with other minimums than the school has now.
pub fn State.is_stale(self, id: Str, school_id: Str) -> Bool {
  @assembly(id).minimums is some(kept) and @schools.get(school_id)?.minimums != kept
}

pub fn State.release_edition(edit self, id: Str, now: Moment) {
  is_found = @editions.update(id, it => { it.released_at = now })
  if not is_found { panic("the caller has found the edition") }
}

pub fn State.remove_edition(edit self, id: Str) {
  @editions.remove(id)
  @assemblies.remove(id)
}

// Rules

fn State.may_copy(self, item_id: Str, school_id: Str) -> Bool {
  @item(item_id) is some(found) and found.sharing().allows(school_id)
}

// What's true of the data after any series of changes.
pub spec fn State.is_valid(self) -> Bool {
  every id: Text { @is_filed(id) } and every id: Text { @is_permitted(id) }
}

// An item's last whole revision is stored under its number, and is that item's.
spec fn State.is_filed(self, item_id: Str) -> Bool {
  number = @base_of(item_id) else return true
  @revisions.row(number) is some(it) and it.id == item_id and it.revision == number
}

// An edition and its assembly go together. It has been recalled, unless its school may copy each of
// its items today.
spec fn State.is_permitted(self, edition_id: Str) -> Bool {
  found = @editions.row(edition_id) else return @assemblies.row(edition_id) is none
  assembly = @assemblies.row(edition_id)?.assembly else return false
  found.recalled_for is not none
    or every id in assembly.collection.ids { @is_shared_with(id, found.school) }
}

pub spec fn State.is_shared_with(self, item_id: Str, school_id: Str) -> Bool {
  @sharing_of(item_id) is some(sharing) and sharing.allows(school_id)
}

// The sharing that was saved last for the item, by either route.
pub spec fn State.sharing_of(self, item_id: Str) -> Sharing? {
  number = try @items.row(item_id)
  @sharing_changes.row(number)?.sharing else @revisions.row(number)?.draft.sharing
}

pub proof fn new_state_is_valid() { claim State {}.is_valid() }

pub State is saved_state.Stored {
  keeps_members = true

  fn rules(before: State, after: State, edit tx: Tx) {
    // A new table won't compile until it's listed here.
    State { schools, items, revisions, sharing_changes, editions, assemblies } = after

    is_coordinator = tx.role >= Role.coordinator.rank
    tx.guard_rule(
      "only a coordinator changes a school",
      schools.all_changes(before.schools, (_, _, _) => is_coordinator),
    )

    tx.guard_rule(
      "only a curator changes an item",
      items.all_changes(before.items, (_, _, _) => tx.role >= Role.curator.rank),
    )

    revisions_fixed = tx.keeps_rule(
      "a saved revision never changes",
      revisions.all_old_rows(before.revisions, _ => false)
        and sharing_changes.all_old_rows(before.sharing_changes, _ => false),
    )
    proved require revisions_fixed

    tx.guard_rule(
      "only a coordinator adds or removes an edition",
      editions.all_changes(before.editions, (_, was, now) => {
        is_coordinator or (was is not none and now is not none)
      }),
    )

    tx.guard_rule(
      "only a coordinator releases an edition",
      editions.all_new_values(
        before.editions,
        it => it.released_at,
        at => at is none or is_coordinator,
      ),
    )

    stays_released = tx.keeps_rule(
      "a released edition stays released, and for the same school",
      editions.all_changes(before.editions, (_, was, now) => {
        was?.released_at is none
          or (now?.released_at == was?.released_at and now?.school == was?.school)
      }),
    )
    proved require stays_released

    released_as_asked = tx.keeps_rule(
      "a draft is released only against the minimums that its school has now",
      editions.all_changes(before.editions, (id, was, now) => {
        if now is some(found) and found.released_at is not none and was?.released_at is none {
          kept = assemblies.get(id)?.assembly.minimums
          kept is none or kept == schools.get(found.school)?.minimums
        } else {
          true
        }
      }),
    )
    proved require released_as_asked

    tx.guard_rule(
      "a new edition keeps the minimums that it was assembled with",
      assemblies.all_changes(before.assemblies, (_, _, now) => {
        now is none or now?.assembly.minimums is not none
      }),
    )

    recall_is_final = tx.keeps_rule(
      "a recall is final",
      editions.all_changes(before.editions, (_, was, now) => {
        was?.recalled_for is none or now is none or now == was
      }),
    )
    proved require recall_is_final

    // This can be broken by changing an edition, or by changing an item.
    editions_permitted = editions.all_changes(before.editions, (id, _, now) => {
      if now is some(found) and found.recalled_for is none {
        after.assembly(id).collection.ids.all(item_id => after.may_copy(item_id, found.school))
      } else {
        true
      }
    })

    items_permitted = items.all_changes(before.items, (id, _, _) => {
      after.editions_with(id).all(((_, found)) => after.may_copy(id, found.school))
    })

    tx.guard_rule(
      "an edition is recalled unless its school may copy all of it",
      editions_permitted and items_permitted,
    )

    // A new edition has current sizes. One from before this rule may not, until its item is saved.
    sizes_hold = items.all_changes(before.items, (id, _, _) => {
      file = after.item(id)?.saved.draft.file
      after.editions_with(id).all(((edition_id, _)) => not after.is_outgrown(edition_id, id, file))
    })

    tx.guard_rule("a save recalls each edition that lists its file as smaller", sizes_hold)

    contents_fixed = tx.keeps_rule(
      "an edition keeps the contents that it was assembled with",
      assemblies.all_changes(before.assemblies, (id, _, _) => {
        not (before.editions.has(id) and editions.has(id))
      }),
    )
    proved require contents_fixed

    if not tx.skips_proof {
      // So whatever was backed still is. That covers a collection that's still to be stored, as
      // well as those of the editions.
      proved require after.keeps_revisions(before)

      proved require if before.is_valid() { after.is_valid() }
      proved require if before.is_valid() { editions_permitted and items_permitted }
      proved require if before.is_valid() { sizes_hold }
    }
  }
}
