// An item in the library. It's an article, or if it has a file, the record of a resource.

import json { Json }
import server/store
import ./names { Slug, Title }
import ./pages { Page }

pub const max_items = 10_000

pub type ByteCount = Int where 0 <= it <= 10_000_000_000_000
pub type Priority = Int where 0 <= it <= 100
pub type Body = Text where it.size <= 100_000

pub type Slugs = List<Slug> where not names.has_repeats(it), "can't have the same name twice"
pub type Subjects = Slugs where it.size <= 10
pub type Attachments = Slugs where it.size <= 100
pub type Schools = Slugs where it.size <= 1_000

// Whose computers an item may be copied to.
pub type Sharing = any_school | schools(Schools) | nobody

pub fn Sharing.allows(self, school: Str) -> Bool {
  claim result
    == (self is :any_school or (self is :schools(ids) and any id in ids { id == school }))

  match self {
    :any_school => true
    :schools(ids) => ids.any(id => id == school)
    :nobody => false
  }
}

pub type Source = Text
  where not it.is_blank() and it.size <= 1_000, "must be 1 to 1,000 bytes of text"

pub type Extension = Slug where it.size <= 10

// The service doesn't hold the file. `source` tells a technician where to find it.
pub data File { source: Source, extension: Extension, bytes: ByteCount }

// Where the file goes on the disk.
pub fn File.path(self, id: Str) -> Text { "files/item-{id}.{@extension}" }

// No item's file overwrites another's.
pub proof fn paths_differ(a: File, a_id: Slug, b: File, b_id: Slug) {
  claim a_id == b_id or a.path(a_id) != b.path(b_id)
}

// What a curator writes. `sharing` has no default, so that nothing is shared by an oversight.
pub data Draft is Json {
  title: Title,
  sharing: Sharing,
  body: Body = "",
  subjects: Subjects = [],
  priority: Priority = 0,
  requires: Attachments = [],
  file: File? = none,
}

// A revision that was saved whole, and never changes. A later one may replace just its sharing, so
// ask a `Current` who may copy the item today, and not this `draft`.
pub type Item {
  pub readonly id: Slug,
  pub readonly revision: Int,
  pub readonly draft: Draft,
  pub readonly page: Page,
}
  claim @page.ends_with(@draft.requires)

pub Item is store.Row

pub fn Item.new(id: Slug, revision: Int, take draft: Draft) -> Item {
  page = Page(draft.title, draft.body, draft.file.map(file => file.path(id)), draft.requires)
  Item { id, revision, draft, page }
}

pub fn Item.file_bytes(self) -> ByteCount { @draft.file?.bytes else 0 }

// The room that the item itself takes with all of its links working, and its attachments named by
// their ids. So it doesn't depend on any other item.
pub fn Item.bytes(self) -> Int { @page.full_size() + @file_bytes() }

// What a lesson's Attachments call this item.
pub fn Item.label(self) -> Text { pages.escaped(@draft.title) }

// The size of its page in an edition of these items of the library.
pub spec fn Item.page_bytes(self, ids: Set<Text>, library: Library) -> Int {
  claim result >= 0 by {
    pages.ids_are_counted(@page, @draft.requires, ids, @draft.requires.size)
  }

  @page.bytes_in(ids) + @growth_in(library)
}

// How much its page grows when its attachments are named by their titles. It may shrink.
pub spec fn Item.growth_in(self, library: Library) -> Int {
  opaque
  @draft.requires.sum(id => label_in(library, id).size - id.size)
}

// The targets of the links that work in some of its editions, and may be plain text in others.
pub fn Item.optional_links(self) -> List<Slug> {
  claim never panics
  claim every target in result { target != @id }

  // Each of them that becomes plain text saves its room.
  claim every included: Set<Text> {
    @page.most_bytes() - @page.bytes_in(included)
      >= result.sum(target => if included.has(target) { 0 } else { pages.anchor_size(target) })
  }

  required = Set.of(@draft.requires)
  @page.targets().filter(target => target != @id and not required.has(target))
}

// A revision that's the same as revision `base`, apart from its sharing. It holds none of the text,
// so it can be saved when there's hardly any memory.
pub data SharingChange { base: Int, sharing: Sharing }

// An item as it is now: its last whole revision, and the latest change of sharing since then.
pub data Current { saved: Frozen<Item>, change: Frozen<SharingChange>? = none }

pub fn Current.sharing(self) -> read Sharing {
  if @change is some(change) { change.sharing } else { @saved.draft.sharing }
}

// Each item, by its id.
pub type Library = Map<Text, Current> where it.all((id, found) => found.saved.id == id)

// An attachment that doesn't exist yet has only its id.
pub spec fn label_in(library: Library, id: Str) -> Text {
  if library.get(id) is some(it) { it.saved.label() } else { id }
}

// How much each item's page grows when its attachments are named by their titles.
pub fn growths(library: Library) -> Map<Text, Int> {
  claim every id, it in library { result.get(id) == it.saved.growth_in(library) }

  // A library may have a million links to attachments, so each title is escaped just once.
  per_link = Map.of(library.keys(), id => (copy id, library[id].saved.label().size - id.size))
  prove every id: Text {
    (per_link.get(id) else 0) == label_in(library, id).size - id.size
  }

  var all = Map<Text, Int>()
  for id, it in library {
    growth = it.saved.draft.requires.sum(required => per_link.get(required) else 0)
    prove growth == it.saved.growth_in(library)
    all[id] = growth
  }

  all
}
