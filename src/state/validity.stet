// What every route is proved to keep true. `State.rules` asks for that, and none of this runs.
part of state

// What's true of the data after any series of changes.
pub spec fn State.is_valid(self) -> Bool {
  every id: Text { @is_filed(id) } and every id: Text { @is_permitted(id) }
}

// An item's last whole revision is stored under its number, and is that item's.
spec fn State.is_filed(self, item_id: Str) -> Bool {
  number = @base_of(item_id) else return true
  @revisions.row(number) is some(it) and it.id == item_id and it.revision == number
}

// An edition and its assembly go together. It has been recalled, unless its school may copy each of
// its items today.
spec fn State.is_permitted(self, edition_id: Str) -> Bool {
  found = @editions.row(edition_id) else return @assemblies.row(edition_id) is none
  assembly = @assemblies.row(edition_id)?.assembly else return false
  found.recalled_for is not none
    or every id in assembly.collection.ids { @is_shared_with(id, found.school) }
}

pub proof fn new_state_is_valid() { claim State {}.is_valid() }

// Whether every revision that was stored is just as it was.
spec fn State.keeps_revisions(self, before: State) -> Bool {
  // Then no label has changed, so each collection that was backed still is.
  claim every collection: Collection {
    if result and before.backs(collection) { @backs(collection) }
  } by {
    prove every id: Text { @label_in(collection, id) == before.label_in(collection, id) }
    prove every it: Item {
      @growth_in(collection, it) == before.growth_in(collection, it)
    }
  }

  every number: Int {
    before.revisions.row(number) is none
      or identical(@revisions.row(number), before.revisions.row(number))
  }
}
