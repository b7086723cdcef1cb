// What goes on a disk: an edition's contents list and its pages.

import error
import json { Json }
import ./access { Role, may_fetch }
import ./collection { Collection, Entry }
import ./edition { Assembly }
import ./index { IndexPage }
import ./pages
import ./state { State }

// Each `path` is relative to the edition's folder on the disk.
data PageView { path: Text, bytes: Int }
data FileView { path: Text, bytes: Int, source: Text }
data EntryView { id: Text, title: Text, subjects: List<Text>, page: PageView, file: FileView? }
pub data Contents is Json { total_bytes: Int, items: List<EntryView>, index_pages: List<PageView> }

pub fn contents(state: State, role: Role, id: Str) -> Contents {
  claim succeeds == may_fetch(state.editions.row(id), role)
  claim if is_backed(state, id) { mismatch never called }

  // It lists each of the edition's items once, and what it lists fits the budget.
  claim if succeeds {
    state.collection_of(id) is some(collection)
      and is_permutation(result.items.map(it => it.id), collection.ids.keys())
      and result.items.sum(it => it.page.bytes + (it.file?.bytes else 0))
          + result.index_pages.sum(it => it.bytes)
        == result.total_bytes
      and result.total_bytes <= collection.budget
  }

  claim if succeeds {
    every listed in result.items {
      state.collection_of(id) is some(collection)
        and any entry in collection.entries {
          entry.id == listed.id
            and entry.page_bytes == listed.page.bytes
            and entry.file_bytes == (listed.file?.bytes else 0)
        }
        and listed.page.path == pages.path_of(listed.id)
    }
  }

  // It lists each index page, in order and with its size.
  claim if succeeds {
    state.collection_of(id) is some(collection)
      and result.index_pages.map(it => it.path) == collection.index_pages.keys()
      and every listed in result.index_pages {
        collection.index_pages.get(listed.path)?.bytes == listed.bytes
      }
  }

  assembly = assembly_for(state, role, id)
  items = assembly.collection.entries.map(entry => view_of(state, entry))

  // They start in the collection's order, so sorting them gives a permutation of its ids.
  prove items.map(it => it.id) == assembly.collection.ids.keys()
  Contents {
    total_bytes: assembly.collection.bytes,
    items: items.sorted_by(it => it.id[..]),
    index_pages: assembly.collection.index_pages.map((path, it) => PageView {
      path,
      bytes: it.bytes,
    }),
  }
}

pub fn page(state: State, role: Role, id: Str, path: Str) -> Text {
  claim succeeds
    == (may_fetch(state.editions.row(id), role)
      and state.collection_of(id) is some(collection)
      and collection.has_page(path))
  claim if is_backed(state, id) { mismatch never called }

  // It's the revision that was chosen, with working links to just the edition's items, and with
  // its attachments named as they are in the edition.
  claim if succeeds {
    state.collection_of(id) is some(collection) and every entry in collection.entries {
      if pages.id_in(path) == entry.id {
        saved = state.revision(entry.revision)
        labels = saved.draft.requires.map(required => state.label_in(collection, required))
        result == saved.page.with_labels(saved.draft.requires, labels).rewritten(collection.ids)
          and result.size == entry.page_bytes
          // An edition from before attachments had titles is sent just as it always was.
          and (collection.has_attachment_titles or result == saved.page.rewritten(collection.ids))
      }
    }
  }

  claim if succeeds and pages.id_in(path) is none {
    state.collection_of(id)?.index_pages.get(path)?.bytes == result.size
  }

  assembly = assembly_for(state, role, id)
  item_id = pages.id_in(path) else return index_page(state, assembly.collection, path)
  entry = error.found(assembly.collection.entry(item_id))
  saved = state.revision(entry.revision)
  labels = saved.draft.requires.map(required => state.label(assembly.collection, required))
  prove labels.sum(label => label.size)
    == saved.draft.requires.sum(it => state.label_in(assembly.collection, it).size)
  prove labels.sum(label => label.size) - saved.draft.requires.sum(it => it.size)
    == state.growth_in(assembly.collection, saved)
  html = saved.page.with_labels(saved.draft.requires, labels).rewritten(assembly.collection.ids)
  if html.size != entry.page_bytes { mismatch() }
  html
}

// Its titles come from the revisions that the edition names, so later edits don't reach it.
fn index_page(state: State, collection: Collection, path: Str) -> Text {
  IndexPage { heading, links, bytes } = error.found(collection.index_pages.get(path))
  html = index.html(heading, links, collection.index_pages, item_id => {
    entry = collection.entry(item_id) else panic("an index page links only to what's included")
    state.revision(entry.revision).draft.title
  })

  if html.size != bytes { panic("an index page has the size that was counted") }
  html
}

// Each page in the contents list can be fetched, and has just the size that's listed. Nothing calls
// this, since it's only here to be proved.
pub fn listed_page_is_served(state: State, role: Role, id: Str, at: Int) -> Bool fails nothing {
  claim result

  list = contents(state, role, id) catch _ { return true }
  listed = list.items.get(at) else return true
  html = page(state, role, id, listed.page.path) catch _ { return false }
  html.size == listed.page.bytes
}

// The same for its index pages.
pub fn listed_index_page_is_served(state: State, role: Role, id: Str, at: Int) -> Bool
    fails nothing {
  claim result

  list = contents(state, role, id) catch _ { return true }
  listed = list.index_pages.get(at) else return true
  html = page(state, role, id, listed.path) catch _ { return false }
  html.size == listed.bytes
}

fn assembly_for(state: State, role: Role, id: Str) -> Frozen<Assembly> {
  access.permit_copying(state.editions.get(id), role)
  state.assembly(id)
}

fn view_of(state: State, entry: Entry) -> EntryView {
  saved = state.revision(entry.revision)
  if saved.file_bytes() != entry.file_bytes { mismatch() }
  EntryView {
    id: entry.id,
    title: saved.draft.title,
    subjects: saved.draft.subjects,
    page: PageView { path: pages.path_of(entry.id), bytes: entry.page_bytes },
    file: saved.draft.file.map(file => {
      FileView { path: file.path(entry.id), bytes: file.bytes, source: file.source }
    }),
  }
}

// A collection is chosen in one transaction and stored in another, and no proof spans the two. So
// each size is tested again as it's sent.
fn mismatch() -> never {
  panic("an entry has the sizes of the revision that it names")
}

spec fn is_backed(state: State, id: Str) -> Bool {
  state.collection_of(id) is some(collection) and state.backs(collection)
}
