// Assembling editions, and storing them.
part of state

// Reading

pub fn State.assembly(self, edition_id: Str) -> Frozen<Assembly> {
  @assemblies.get(edition_id)?.assembly else panic("every edition has an assembly")
}

pub spec fn State.collection_of(self, edition_id: Str) -> Collection? {
  @assemblies.row(edition_id)?.assembly.collection
}

// Assembling

// Chooses a collection from the library as it is now.
pub fn State.assemble(
  self,
  school_id: Str,
  minimums: [Minimum],
  budget: ByteCount,
  start_page: Str?,
) -> Assembly {
  claim result.collection.budget == budget and result.collection.has_attachment_titles
  claim result.minimums is some(kept) and kept == minimums
  claim if @is_valid() { @backs(result.collection) }
  claim if @is_valid() {
    every entry in result.collection.entries { @is_shared_with(entry.id, school_id) }
  }

  library = @library()
  assembly = edition.assemble(library, school_id, minimums, budget, start_page)

  // The labels that were counted are those that will be sent.
  spec chosen = assembly.collection
  prove if @is_valid() {
    every id in chosen.ids { @label_in(chosen, id) == item.label_in(library, id) }
  }

  prove if @is_valid() {
    every entry in chosen.entries {
      library.get(entry.id) is some(it)
        and @growth_in(chosen, it.saved) == it.saved.growth_in(library)
    }
  }

  assembly
}

// Whether each of the collection's entries describes the stored revision that it names.
pub spec fn State.backs(self, collection: Collection) -> Bool {
  opaque
  every entry in collection.entries {
    @revisions.row(entry.revision) is some(it)
      and entry.describes(it, collection.ids, @growth_in(collection, it))
  }
}

// Whether none of the collection's items has been saved whole or removed since it was chosen, and
// the school may still copy them.
pub fn State.is_current(self, collection: Collection, school_id: Str) -> Bool {
  collection.entries.all(entry => @base_of(entry.id) == entry.revision)
    and collection.ids.all(id => @may_copy(id, school_id))
}

// Changing

pub fn State.add_edition(edit self, id: Str, school_id: Str, now: Moment, packed: Packed) {
  // Otherwise it could have a revision that was replaced while it was being chosen.
  proved require every entry in packed.assembly.collection.entries {
    @base_of(entry.id) == entry.revision
  }

  @editions.insert(id, Edition { school: school_id, assembled_at: now })
  @assemblies.insert(id, packed)
}

// Whether the edition is known to have been assembled with other minimums than the school has now.
pub fn State.has_school_changed(self, id: Str, school_id: Str) -> Bool {
  @assembly(id).minimums is some(kept) and @schools.get(school_id)?.minimums != kept
}

pub fn State.release_edition(edit self, id: Str, now: Moment) {
  is_found = @editions.update(id, it => { it.released_at = now })
  if not is_found { panic("the caller has found the edition") }
}

pub fn State.remove_edition(edit self, id: Str) {
  @editions.remove(id)
  @assemblies.remove(id)
}
