// What a collection's pages call their attachments, and the room that those labels take.
part of state

// What the Attachments on this collection's pages call one of its items. The title is that of the
// revision which the collection has, so later edits don't reach it.
pub fn State.label(self, collection: Collection, item_id: Str) -> Text {
  claim result == @label_in(collection, item_id)

  if not collection.has_attachment_titles { return item_id }
  entry = collection.entry(item_id) else panic("an attachment is included with its lesson")
  @revision(entry.revision).label()
}

pub spec fn State.label_in(self, collection: Collection, item_id: Str) -> Text {
  if collection.has_attachment_titles
      and collection.entry(item_id) is some(entry)
      and @revisions.row(entry.revision) is some(it) {
    pages.escaped(it.draft.title)
  } else {
    item_id
  }
}

pub spec fn State.growth_in(self, collection: Collection, it: Item) -> Int {
  it.draft.requires.sum(id => @label_in(collection, id).size - id.size)
}
