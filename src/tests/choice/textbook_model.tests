// Plain models for libraries that are too large to try every subset, but have few textbooks.

import /src/item { Item }
import /src/samples { room_for }
import /src/school { Minimum }
import ./disk_model { head_bytes, line_bytes, title_bytes }

// The best collection with a given set of textbooks

// Once the books are settled nothing else is shared, so each subject takes its smallest lessons.
pub fn best_with(books: [Item], lessons: [Item], wanted: [Minimum], budget: Int) -> List<Item> {
  usable = lessons
    .filter(it => it.draft.requires.all(id => books.any(book => book.id == id)))
    .sorted_by(it => it.bytes() + title_bytes(it, books))
  var taken = copy books, spare = List<Item>(), room = budget - books.sum(it => it.bytes())
  for minimum in wanted {
    smallest =
      copy usable.filter(it => it.draft.subjects.has(minimum.subject)).first_items(minimum.items)
    bytes = smallest.sum(it => it.bytes() + title_bytes(it, books))
    if smallest.size == minimum.items and bytes <= room {
      taken += smallest
      room -= bytes
    } else {
      spare += smallest
    }
  }

  for it in spare {
    bytes = it.bytes() + title_bytes(it, books)
    if bytes > room { continue }
    taken.push(it)
    room -= bytes
  }

  taken
}

// The least room for one minimum, by trying every set of textbooks

// `lessons` are on maths, and each may have one of `topics` too.
pub data Shelf { books: List<Item>, lessons: List<Item> }

// The room that a subject's page takes apart from its lines, with its link on the start page.
fn page_bytes_for(subject: Str) -> Int {
  head_bytes(subject) + line_bytes("subject-{subject}.html", subject)
}

pub fn Shelf.least_room(self, count: Int, has_start_page: Bool) -> Int {
  // Each topic's page, and the size and book of each of its lessons, from the smallest up.
  topics = @lessons.group_by(it => it.draft.subjects[1..].join("")).map((topic, lessons) => {
    page = if has_start_page and topic != "" { page_bytes_for(topic) } else { 0 }
    (
      page,
      lessons
        .map(it => {
          lines = if has_start_page { it.draft.subjects.size } else { 0 }
          bytes =
            it.bytes() + title_bytes(it, @books) + lines * line_bytes("item-{it.id}.html", "T")
          (bytes, @books.find_where(book => it.draft.requires.has(book.id)))
        })
        .sorted_by(it => it.0),
    )
  })

  never_met = room_for(1_000_000)
  book_bytes = @books.map(it => it.bytes())
  var best = never_met
  for set in 0..1 << @books.size {
    var least = List.filled(count + 1, never_met)
    least[0] = List.filled_by(book_bytes.size, at => book_bytes[at] * ((set >> at) & 1)).sum()
    if least[0] >= best { continue }

    for (page, lessons) in topics {
      before = copy least
      usable = lessons.filter(((_, book)) => not (book is some(at) and (set >> at) & 1 == 0))
      var bytes = page
      for at, (size, _) in usable.first_items(count) {
        bytes += size
        for n in at + 1..=count { least[n] = min(least[n], before[n - at - 1] + bytes) }
      }
    }

    best = min(best, least[count])
  }

  best + if has_start_page { head_bytes("Gulu") + page_bytes_for("maths") } else { 0 }
}
