// Items, their revisions, and who may copy them.
part of state

// Reading

pub fn State.revision(self, number: Int) -> Frozen<Item> {
  claim identical(@revisions.row(number), some(result))

  @revisions.get(number) else panic("a revision is never removed")
}

// The item as it stood at a revision of either kind.
pub fn State.item_at(self, number: Int) -> Current {
  change = @sharing_changes.get(number)
  Current { saved: @revision(change?.base else number), change }
}

pub fn State.item(self, id: Str) -> Current? { @item_at(try @items.get(id)) }

pub fn State.library(self) -> Library {
  claim if @is_valid() {
    every id, it in result {
      identical(@revisions.row(it.saved.revision), some(it.saved))
        and @sharing_of(id) == it.sharing()
    }
  }

  Map.of(@items.all().to_list(), ((id, number)) => (copy id, @item_at(number)))
}

// The number of the item's last whole revision.
pub fn State.base_of(self, item_id: Str) -> Int? {
  number = try @items.get(item_id)
  @sharing_changes.get(number)?.base else number
}

// Permissions

fn State.may_copy(self, item_id: Str, school_id: Str) -> Bool {
  @item(item_id) is some(found) and found.sharing().allows(school_id)
}

pub spec fn State.is_shared_with(self, item_id: Str, school_id: Str) -> Bool {
  @sharing_of(item_id) is some(sharing) and sharing.allows(school_id)
}

// The sharing that was saved last for the item, by either route.
pub spec fn State.sharing_of(self, item_id: Str) -> Sharing? {
  number = try @items.row(item_id)
  @sharing_changes.row(number)?.sharing else @revisions.row(number)?.draft.sharing
}

// Changing

fn State.next_revision(self) -> Int {
  number = @revisions.size() + @sharing_changes.size() + 1
  if @revisions.has(number) or @sharing_changes.has(number) { panic("a revision is never removed") }
  number
}

// Recalls each edition that has the item, if its school may no longer copy it or its file has
// grown. If any of those is released, it fails with `WouldRecall` unless `may_recall`.
pub fn State.save_item(edit self, id: Slug, draft: Draft, may_recall: Bool = false) {
  claim if (old self).is_valid() { @is_valid() }
  claim may_recall or @spares_released(old self)
  claim if succeeds { @sharing_of(id) == draft.sharing } else { identical(self, old self) }

  // It recalls just those editions, and changes no other.
  claim every other: Text {
    @editions.row(other)
      == if succeeds {
        (old self).after_saving(Terms.of(id, draft), other)
      } else {
        (old @editions).row(other)
      }
  }

  saved = Frozen.of(Item(id, @next_revision(), draft))
  _ = @recall_editions(Terms.of(id, draft), may_recall)
  @revisions.insert(saved.revision, saved)
  @items.put(id, saved.revision)
}

// Like saving the item again with this sharing, but it doesn't store the rest a second time.
pub fn State.share_item(edit self, id: Slug, sharing: Sharing, may_recall: Bool = false) {
  claim if (old self).is_valid() { @is_valid() }
  claim may_recall or @spares_released(old self)
  claim if succeeds { @sharing_of(id) == sharing } else { identical(self, old self) }
  claim @base_of(id) == (old self).base_of(id)
  claim every other: Text {
    @editions.row(other)
      == if succeeds {
        (old self).after_saving((old self).terms_with(id, sharing), other)
      } else {
        (old @editions).row(other)
      }
  }

  base = @base_of(id) else panic("the caller has found the item")
  number = @next_revision()
  _ = @recall_editions(@terms_with(id, sharing), may_recall)
  @sharing_changes.insert(number, Frozen.of(SharingChange { base, sharing }))
  @items.put(id, number)
}

// Makes at most `limit` of the recalls that `share_item` would, and returns how many.
pub fn State.recall_ahead(
  edit self,
  id: Slug,
  sharing: Sharing,
  may_recall: Bool,
  limit: Size,
) -> Int {
  claim may_recall or @spares_released(old self)
  claim every other: Text {
    @editions.row(other) == (old @editions).row(other)
      or @editions.row(other) == (old self).after_saving((old self).terms_with(id, sharing), other)
  }

  @recall_editions(@terms_with(id, sharing), may_recall, limit)
}

pub fn State.remove_item(edit self, id: Str) {
  claim if (old self).is_valid()
      and every edition_id: Text { not (old self).relies_on(edition_id, id) } {
    @is_valid()
  }

  @items.remove(id)
}
