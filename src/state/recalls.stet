// Which editions a save recalls, and recalling them.
part of state

// Which editions

// The parts of a save that can recall an edition.
pub data Terms { item_id: Slug, sharing: Sharing, file: File? }

pub fn Terms.of(item_id: Slug, draft: Draft) -> Terms {
  Terms { item_id, sharing: draft.sharing, file: draft.file }
}

pub fn State.terms_with(self, item_id: Slug, sharing: Sharing) -> Terms {
  Terms { item_id, sharing, file: @item(item_id)?.saved.draft.file }
}

// The editions that have this item, and haven't been recalled.
pub fn State.editions_with(self, item_id: Str) -> List<(Text, Edition)> {
  claim every pair in result {
    @editions.row(pair.0) == pair.1 and @relies_on(pair.0, item_id)
  }

  claim every id: Text {
    if @relies_on(id, item_id) {
      any pair in result { pair.0 == id }
    }
  }

  all = @editions.all().to_list()
  var relying = List<(Text, Edition)>()
  for at, (id, found) in all {
    invariant every i in 0..at {
      if @relies_on(all[i].0, item_id) {
        any pair in relying { pair.0 == all[i].0 }
      }
    }

    if found.recalled_for is none and @assembly(id).collection.ids.has(item_id) {
      relying.push((id, found))
    }
  }

  relying
}

pub spec fn State.relies_on(self, edition_id: Str, item_id: Str) -> Bool {
  @editions.row(edition_id) is some(found)
    and found.recalled_for is none
    and @assemblies.row(edition_id)?.assembly is some(assembly)
    and assembly.collection.ids.has(item_id)
}

// What a save should make of an edition.
pub spec fn State.after_saving(self, terms: Terms, edition_id: Str) -> Edition? {
  found = try @editions.row(edition_id)
  if not @relies_on(edition_id, terms.item_id) { return found }
  if not terms.sharing.allows(found.school) {
    return Edition { ..found, recalled_for: terms.item_id, recall_reason: :permission }
  }

  if @lists_as_smaller(edition_id, terms.item_id, terms.file) {
    return Edition { ..found, recalled_for: terms.item_id, recall_reason: :size }
  }

  found
}

pub spec fn State.lists_as_smaller(self, edition_id: Str, item_id: Str, file: File?) -> Bool {
  file is some(now)
    and @collection_of(edition_id) is some(collection)
    and any entry in collection.entries {
      entry.id == item_id
        and @revisions.row(entry.revision)?.draft.file is some(listed)
        and listed.source == now.source
        and listed.bytes < now.bytes
    }
}

// Whether the edition lists the item with this file's source, and fewer bytes.
fn State.is_outgrown(self, edition_id: Str, item_id: Str, file: File?) -> Bool {
  claim result == @lists_as_smaller(edition_id, item_id, file)

  now = file else return false
  entry = @assembly(edition_id).collection.entry(item_id) else return false
  @revision(entry.revision).draft.file is some(listed)
    and listed.source == now.source
    and listed.bytes < now.bytes
}

// The editions that a save recalls, each as it's then to be stored.
fn State.recalls_by(self, terms: Terms) -> List<(Text, Edition)> {
  claim every pair in result {
    @after_saving(terms, pair.0) == pair.1 and @editions.row(pair.0) != pair.1
  }

  claim every id: Text {
    @after_saving(terms, id) == @editions.row(id) or any pair in result { pair.0 == id }
  }

  @editions_with(terms.item_id).filter_map(((id, found)) => {
    recall_reason: RecallReason = if not terms.sharing.allows(found.school) {
      :permission
    } else if @is_outgrown(id, terms.item_id, terms.file) {
      :size
    } else {
      return none
    }

    (id, Edition { ..found, recalled_for: terms.item_id, recall_reason })
  })
}

// Recalling them

// Whether every edition that was released is just as it was.
pub spec fn State.spares_released(self, before: State) -> Bool {
  every id: Text {
    before.editions.row(id)?.released_at is none or @editions.row(id) == before.editions.row(id)
  }
}

pub data WouldRecall { released: Int }

// Every recall is made here. Returns how many there were.
fn State.recall_editions(edit self, terms: Terms, may_recall: Bool, limit: Size? = none) -> Int {
  claim may_recall or @spares_released(old self)
  claim if fails { identical(self, old self) }

  // It asks for a confirmation only where a released edition is at stake.
  claim if fails {
    not may_recall and any id: Text {
      @editions.row(id)?.released_at is not none and @after_saving(terms, id) != @editions.row(id)
    }
  }

  claim if succeeds {
    every other: Text {
      @editions.row(other) == (old self).after_saving(terms, other)
        or (result == limit and @editions.row(other) == (old @editions).row(other))
    }
  }

  var recalls = @recalls_by(terms)
  released = recalls.count(((_, it)) => it.released_at is not none)
  if released > 0 and not may_recall { fail WouldRecall { released } }

  if limit is some(most) { recalls.truncate(most) }
  for (id, recalled) in recalls { @editions.put(id, recalled) }

  recalls.size
}
