// An edition: one collection, for one school and one size of disk.

import server/store
import ./choice
import ./collection { Collection }
import ./index
import ./item { ByteCount, Library }
import ./school { Minimum }

// The part that changes. It's small, so it's stored apart from the Assembly.
pub data Edition {
  school: Text,
  assembled_at: Moment,
  released_at: Moment? = none,

  // The item whose permission was withdrawn, or whose file grew. That's final, since a permission
  // that's given again may be for a rewritten item, and not for the revision that's in this
  // edition.
  recalled_for: Text? = none,

  // This only counts once it's recalled. Recalls that were saved without it were all for a
  // permission.
  recall_reason: RecallReason = :permission,
}

pub type RecallReason = permission | size

pub type Status = draft | released | recalled

pub fn Edition.status(self) -> Status {
  if @recalled_for is not none {
    :recalled
  } else if @released_at is not none {
    :released
  } else {
    :draft
  }
}

// The part that never changes.
pub data Assembly {
  collection: Collection,
  is_search_complete: Bool,

  // The items that no disk could have taken, because they or something that they require is
  // missing or not permitted.
  unavailable: List<Text>,

  // The school's minimums when it was assembled. This is none for one from before they were kept.
  minimums: List<Minimum>? = none,
}

// An assembly as the store keeps it, with no spare capacity in its lists. Reading one back at a
// restart leaves it up to 40% larger, and a server that was full would then have no memory for a
// withdrawal. A copy drops what's spare, so it takes the same memory before and after.
pub type Packed { pub readonly assembly: Frozen<Assembly> }

pub fn Packed.new(assembly: Assembly) -> Packed { Packed { assembly: Frozen.of(copy assembly) } }

pub Packed is store.Row

pub Packed is StandIn {
  fn stand_in(self) -> Frozen<Assembly> { @assembly }
  fn from_stand_in(take saved: Frozen<Assembly>) -> Packed? { Packed(saved.value) }
}

// If the edition has a start page, `start_page` is the school's name, and the budget has to hold
// it.
pub fn assemble(
  library: Library,
  school_id: Str,
  minimums: [Minimum],
  budget: ByteCount,
  start_page: Str? = none,
) -> Assembly {
  // The check never refuses the items that the chooser found.
  claim Collection.new never failed

  claim result.collection.budget == budget and result.collection.has_attachment_titles
  claim result.minimums is some(kept) and kept == minimums
  claim every entry in result.collection.entries {
    library.get(entry.id) is some(it)
      and entry.describes(it.saved, result.collection.ids, it.saved.growth_in(library))
      and it.sharing().allows(school_id)
  }

  // It has a start page just if one was asked for, and that leads to all of its items and no
  // others.
  claim result.collection.index_pages.is_empty() == (start_page is none)
  claim index.are_live(result.collection.index_pages, result.collection.ids)
  claim start_page is none
    or index.lead_to_all(result.collection.index_pages, library, result.collection.ids)

  // It stores what the chooser found, so it never calls a search complete that gave up.
  spec found = choice.choose(library, school_id, minimums, budget, start_page: start_page)
  claim identical(result.collection.ids, found.ids)
  claim result.is_search_complete == found.is_search_complete
  claim result.unavailable == found.unavailable

  chosen = choice.choose(library, school_id, minimums, budget, start_page: start_page)
  collection = {
    items = Collection(library, chosen.ids, school_id, minimums, budget)
    if start_page is some(name) { items.with_index(library, name, minimums) } else { items }
  } catch reason {
    panic("the chosen collection is {reason}")
  }

  Assembly {
    collection,
    is_search_complete: chosen.is_search_complete,
    unavailable: chosen.unavailable,
    minimums: copy minimums,
  }
}
