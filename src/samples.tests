// Items and libraries for the tests.

import ./item { Current, Draft, File, Item, Library, Sharing }
import ./names { Slug }

// A resource whose file takes this many megabytes. Its page adds a few hundred bytes.
pub fn sample(
  id: Str,
  megabytes: Int,
  priority: Int = 0,
  subjects: List<Slug> = [],
  requires: List<Slug> = [],
  sharing: Sharing = :any_school,
  body: Str = "",
) -> Item {
  file = File { source: "shelf", extension: "pdf", bytes: megabytes * 1_000_000 }
  Item(id, 1, Draft { title: "T", sharing, body, subjects, priority, requires, file })
}

pub fn library_of(items: [Item]) -> Library {
  Map.of(items, it => (copy it.id, Current { saved: Frozen.of(it) }))
}

// A budget for this many megabytes of files, and their pages.
pub fn room_for(megabytes: Int) -> Int { megabytes * 1_000_000 + 999_999 }

// An item with no file and no body.
pub fn article(
  id: Str,
  title: Str,
  subjects: List<Slug> = [],
  requires: List<Slug> = [],
  priority: Int = 0,
) -> Item {
  Item(id, 1, Draft { title, sharing: :any_school, subjects, priority, requires })
}
