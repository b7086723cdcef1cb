// A plain model of a disk: the room that some items take on it, and how well they serve a school.
// Don't have it call the chooser's code, or one slip would change both.

import /src/item { Item }
import /src/names { Slug }
import /src/school { Minimum }

// Room

fn text_bytes(text: Str) -> Int { text.size + 4 * text.count("&") }

// The room that these items take on a disk that has no others.
pub fn disk_bytes(items: [Item]) -> Int {
  ids = Set.of(items.map(it => "{it.id}"))
  items.sum(it => it.page.size(ids) + it.file_bytes() + title_bytes(it, items))
}

// How much more room the titles of its attachments take than their ids would.
pub fn title_bytes(it: Item, items: [Item]) -> Int {
  items
    .filter(other => it.draft.requires.has(other.id))
    .sum(other => text_bytes(other.draft.title) - other.id.size)
}

// Every subset of a small library

pub fn is_sound(subset: [Item], budget: Int) -> Bool {
  disk_bytes(subset) <= budget and subset.all(it => {
    it.draft.sharing is :any_school
      and it.draft.requires.all(id => subset.any(other => other.id == id))
  })
}

pub fn sound_subsets(items: [Item], budget: Int) -> List<List<Item>> {
  var subsets: List<List<Item>> = [[]]
  for it in items { subsets += subsets.map(subset => subset + [it]) }
  subsets.filter(subset => is_sound(subset, budget))
}

// How well a subset serves a school, where greater is better. First comes which minimums it meets,
// and then how close it gets to each, both in the school's order.
pub fn merit(subset: [Item], wanted: [Minimum]) -> (List<Bool>, List<Int>) {
  (
    wanted.map(minimum => counted(subset, minimum) == minimum.items),
    wanted.map(minimum => counted(subset, minimum)),
  )
}

pub fn counted(subset: [Item], minimum: Minimum) -> Int {
  min(subset.count(it => it.draft.subjects.has(minimum.subject)), minimum.items)
}

pub fn by_rank(items: [Item]) -> List<Item> {
  items.sorted_by(it => (-it.draft.priority, it.id[..]))
}

// Which of the items a subset has, so that having an earlier one outweighs all the later ones.
pub fn marks(subset: [Item], ranked: [Item]) -> List<Bool> {
  ranked.map(it => subset.any(other => other.id == it.id))
}

pub fn having(subsets: [List<Item>], ids: Set<Text>) -> List<List<Item>> {
  subsets.filter(subset => subset.count(it => ids.has(it.id)) == ids.size)
}

// How many of these items another of them requires.
pub fn required_among(items: [Item], ids: Set<Text>) -> Int {
  ids.count(id => items.any(it => ids.has(it.id) and it.id != id and it.draft.requires.has(id)))
}

pub fn total_priority(subset: [Item], subject: Slug) -> Int {
  subset.filter(it => it.draft.subjects.has(subject)).sum(it => it.draft.priority)
}

// A disk with a start page. These sizes are worked out here, and not taken from index.stet.

pub fn head_bytes(heading: Str) -> Int { 65 + 2 * text_bytes(heading) }
pub fn line_bytes(path: Str, label: Str) -> Int { 23 + path.size + text_bytes(label) }

// These items, and all among `items` that they require, directly or not.
fn with_required(take some_items: List<Item>, items: [Item]) -> List<Item> {
  loop {
    more =
      items.filter(it => some_items.any(own => own.id == it.id or own.draft.requires.has(it.id)))
    if more.size == some_items.size { return more }
    some_items = more
  }
}

pub fn list_bytes(path: Str, heading: Str, listed: [Item]) -> Int {
  if listed.is_empty() { return 0 }
  head_bytes(heading)
    + line_bytes(path, heading)
    + listed.sum(it => line_bytes("item-{it.id}.html", it.draft.title))
}

pub fn indexed_bytes(items: [Item]) -> Int {
  reached = with_required(items.filter(it => not it.draft.subjects.is_empty()), items)
  others = items.filter(it => not reached.any(other => other.id == it.id))
  carried = Set.of(items.flat_map(it => it.draft.subjects)).keys()
  disk_bytes(items)
    + head_bytes("Gulu")
    + list_bytes("other.html", "Other material", others)
    + carried.sum(subject => {
      list_bytes(
        "subject-{subject}.html",
        subject,
        items.filter(it => it.draft.subjects.has(subject)),
      )
    })
}

// Adds the highest lesson with which the whole edition fits, until there's none.
pub fn filled(take taken: List<Item>, items: [Item], budget: Int) -> List<Item> {
  loop {
    offers = by_rank(items).map(it => with_required(taken + [it], items))
    taken = offers.first_where(offer => {
      offer.size > taken.size and is_sound(offer, budget) and indexed_bytes(offer) <= budget
    }) else return taken
  }
}
