// What an edition holds. The code that chooses the items isn't trusted, so `Collection.new` checks
// its answer, and there's no other way to make one.

import json { Json }
import server/store
import ./index { IndexPages }
import ./item { ByteCount, Item, Library }
import ./pages
import ./school { Minimum }

// `page_bytes` is the size of the item's page as it's rewritten for this collection.
pub data Entry { id: Text, revision: Int, page_bytes: ByteCount, file_bytes: ByteCount }

// Whether this is the right entry for that revision, in a collection of these items, where its
// attachments' labels add `growth` to its page.
pub spec fn Entry.describes(self, it: Item, ids: Set<Text>, growth: Int) -> Bool {
  @id == it.id
    and @revision == it.revision
    and @page_bytes == it.page.bytes_in(ids) + growth
    and @file_bytes == (it.draft.file?.bytes else 0)
    and every required in it.draft.requires { ids.has(required) }
}

pub data Shortfall is Json { subject: Text, minimum: Int, included: Int }

pub type Collection {
  pub readonly budget: ByteCount,
  pub readonly bytes: Int,
  pub readonly ids: Set<Text>,
  pub readonly entries: List<Entry>,
  pub readonly shortfalls: List<Shortfall>,

  // This is empty if the edition has no start page.
  pub readonly index_pages: IndexPages = Map(),

  // This is false for one that was counted before attachments were named by their titles. Its pages
  // go on showing ids.
  pub readonly has_attachment_titles: Bool = false,
}
  claim @bytes
    == @entries.sum(entry => entry.page_bytes + entry.file_bytes)
      + @index_pages.values().sum(page => page.bytes)
  claim @bytes <= @budget
  // Each item has one entry, so a shared attachment is counted once.
  claim @entries.map(entry => entry.id) == @ids.keys()
  // No item's page hides an index page.
  claim @index_pages.keys().all(path => pages.id_in(path) is none)

pub Collection is store.Row

pub type Unsound = not_permitted | incomplete | over_budget

// Whether these items may go on a disk for this school: each is permitted and has all that it
// requires, and together they fit.
pub spec fn is_sound(library: Library, ids: Set<Text>, school_id: Str, budget: Int) -> Bool {
  every id in ids { is_usable(library, ids, school_id, id) }
    and ids.keys().sum(id => room_taken(library, ids, id)) <= budget
}

pub spec fn is_usable(library: Library, ids: Set<Text>, school_id: Str, id: Str) -> Bool {
  library.get(id) is some(it)
    and it.sharing().allows(school_id)
    and every required in it.saved.draft.requires { ids.has(required) }
}

pub spec fn room_taken(library: Library, ids: Set<Text>, id: Str) -> Int {
  it = library.get(id)?.saved else return 0
  it.page_bytes(ids, library) + (it.draft.file?.bytes else 0)
}

pub fn Collection.new(
  library: Library,
  ids: Set<Text>,
  school_id: Str,
  minimums: [Minimum],
  budget: ByteCount,
) -> Collection {
  // It refuses every choice that breaks a rule, and no other.
  claim succeeds == is_sound(library, ids, school_id, budget)
  claim if succeeds { result.budget == budget and identical(result.ids, ids) }
  claim if succeeds {
    every entry in result.entries {
      library.get(entry.id) is some(it)
        and entry.describes(it.saved, ids, it.saved.growth_in(library))
    }
  }

  claim if succeeds {
    result.index_pages.is_empty() and result.has_attachment_titles
  }

  claim if succeeds { result.shortfalls == shortfalls(library, ids, minimums) }

  growths = item.growths(library)
  entries = ids.keys().map(id => checked_entry(library, growths, ids, school_id, id))
  bytes = entries.sum(entry => entry.page_bytes + entry.file_bytes)

  // Each entry is counted at the room that its item takes.
  prove every at, id in ids.keys() {
    entries[at].page_bytes + entries[at].file_bytes == room_taken(library, ids, id)
  }

  prove bytes == ids.keys().sum(id => room_taken(library, ids, id))
  prove every id in ids { is_usable(library, ids, school_id, id) }
  if bytes > budget { fail Unsound.over_budget }
  Collection {
    budget,
    bytes,
    ids,
    entries,
    shortfalls: shortfalls(library, ids, minimums),
    has_attachment_titles: true,
  }
}

// The same collection, with a start page and the lists that it leads to. `library` has to be the
// one that it was chosen from.
pub fn Collection.with_index(
  self,
  library: Library,
  school_name: Str,
  minimums: [Minimum],
) -> Collection {
  require @index_pages.is_empty()
  claim if succeeds {
    result.budget == @budget
      and identical(result.ids, @ids)
      and result.entries == @entries
      and result.shortfalls == @shortfalls
      and result.has_attachment_titles == @has_attachment_titles
  }

  claim if succeeds {
    result.has_page(index.start_path)
      and index.are_live(result.index_pages, @ids)
      and index.lead_to_all(result.index_pages, library, @ids)
  }

  index_pages = index.lay_out(library, @ids, school_name, minimums)
  bytes = @bytes + index_pages.values().sum(page => page.bytes)
  if bytes > @budget { fail Unsound.over_budget }
  Collection { ..self, bytes, index_pages }
}

// Whether a disk that's loaded with this collection has a page at this path.
pub spec fn Collection.has_page(self, path: Str) -> Bool {
  if pages.id_in(path) is some(id) { @ids.has(id) } else { @index_pages.has(path) }
}

pub fn Collection.entry(self, id: Str) -> Entry? {
  claim (result is not none) == @ids.has(id)
  claim if result is some(found) { found.id == id and @entries.has(found) }
  claim every entry in @entries { entry.id != id or result == entry }

  @entries[try @ids.position(id)]
}

fn checked_entry(
  library: Library,
  growths: Map<Text, Int>,
  ids: Set<Text>,
  school_id: Str,
  id: Str,
) -> Entry {
  current = library.get(id) else fail Unsound.incomplete
  it = current.saved
  if not it.draft.requires.all(required => ids.has(required)) { fail Unsound.incomplete }
  if not current.sharing().allows(school_id) { fail Unsound.not_permitted }
  page_bytes = ByteCount.of(it.page.size(ids) + growths[id]) else fail Unsound.over_budget
  Entry { id, revision: it.revision, page_bytes, file_bytes: it.file_bytes() }
}

fn shortfalls(library: Library, ids: Set<Text>, minimums: [Minimum]) -> List<Shortfall> {
  // Every unmet minimum is reported, and nothing else is.
  claim every minimum in minimums {
    if items_about(library, ids, minimum.subject) < minimum.items {
      any it in result {
        it.subject == minimum.subject and it.minimum == minimum.items
      }
    }
  }

  claim every it in result {
    it.included == items_about(library, ids, it.subject)
      and it.included < it.minimum
      and any minimum in minimums {
        it.subject == minimum.subject and it.minimum == minimum.items
      }
  }

  minimums.filter_map(minimum => {
    included = count_on(library, ids, minimum.subject)
    if included >= minimum.items { return none }
    Shortfall { subject: minimum.subject, minimum: minimum.items, included }
  })
}

fn count_on(library: Library, ids: Set<Text>, subject: Str) -> Int {
  ids.count(
    id => library.get(id) is some(it) and it.saved.draft.subjects.any(each => each == subject)
  )
}

spec fn items_about(library: Library, ids: Set<Text>, subject: Str) -> Int {
  ids.count(
    id => library.get(id) is some(it) and any own in it.saved.draft.subjects { own == subject }
  )
}
