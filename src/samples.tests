// Items, libraries and minimums for the tests.

import ./item { Current, Draft, File, Item, Library, Sharing }
import ./names { Slug }
import ./school { Minimum }

// An item with no file and no body.
pub fn article(
  id: Str,
  title: Str,
  subjects: List<Slug> = [],
  requires: List<Slug> = [],
  priority: Int = 0,
) -> Item {
  Item(id, 1, Draft { title, sharing: :any_school, subjects, priority, requires })
}

// An item whose file has this many bytes. Its page adds a few hundred.
pub fn resource(
  id: Str,
  bytes: Int,
  priority: Int = 0,
  subjects: List<Slug> = [],
  requires: List<Slug> = [],
  sharing: Sharing = :any_school,
  body: Str = "",
) -> Item {
  file = File { source: "shelf", extension: "pdf", bytes }
  Item(id, 1, Draft { title: "T", sharing, body, subjects, priority, requires, file })
}

// The same, with its file's size in megabytes.
pub fn sample(
  id: Str,
  megabytes: Int,
  priority: Int = 0,
  subjects: List<Slug> = [],
  requires: List<Slug> = [],
  sharing: Sharing = :any_school,
  body: Str = "",
) -> Item {
  resource(id, megabytes * 1_000_000, priority, subjects, requires, sharing, body)
}

pub fn library_of(items: [Item]) -> Library {
  Map.of(items, it => (copy it.id, Current { saved: Frozen.of(it) }))
}

// A budget for this many megabytes of files, and their pages.
pub fn room_for(megabytes: Int) -> Int { megabytes * 1_000_000 + 999_999 }

pub fn at_least(items: Int, subject: Str) -> Minimum { Minimum { subject, items } }
