// A plain model of a library with a textbook for each subject and class. It keeps the least room
// for each count of each subject.

import /src/item { Item }
import /src/names { Slug }
import /src/samples { at_least }
import /src/school { Minimum }
import ./disk_model { title_bytes }

pub const school_subjects: List<Slug> = ["maths", "english", "science", "health"]

// One subject in one class. Its lessons require the book, and its sheets don't.
pub data Cell { book: Item, lessons: List<Item>, sheets: List<Item> }

// The least room for 0, 1, 2 … of its items.
fn Cell.least_room(self) -> List<Int> {
  sheets = @sheets.map(it => it.bytes()).sorted()
  all = (sheets + @lessons.map(it => it.bytes() + title_bytes(it, [@book]))).sorted()
  List.filled_by(all.size + 1, count => {
    with_book = @book.bytes() + all[..count].sum()
    if count <= sheets.size { min(with_book, sheets[..count].sum()) } else { with_book }
  })
}

pub fn least_room_in(classes: [List<Cell>], wanted: [Minimum]) -> Int? {
  target_of = Map.of(wanted, it => (copy it.subject, Int(it.items)))

  // A state has each subject's count so far in one byte, and the class's in the byte after those.
  class_shift = 8 * classes[0].size
  var least = Map.of_pairs([(0, 0)])
  for at, cells in classes {
    class_target = target_of.get("p{at + 1}") else 0
    for row, cell in cells {
      (sizes, target) = (cell.least_room(), target_of.get(school_subjects[row]) else 0)
      var next = Map<Int, Int>()
      for state, bytes in least {
        (lacks, class_lacks) =
          (target - ((state >> (8 * row)) & 255), class_target - (state >> class_shift))
        for count, size in sizes.first_items(max(lacks, class_lacks) + 1) {
          key = state + (min(count, lacks) << (8 * row)) + (min(count, class_lacks) << class_shift)
          next[key] = min(next.get(key) else bytes + size, bytes + size)
        }
      }

      least = next
    }

    least = Map.of_pairs(least.filter_map((state, bytes) => {
      if state >> class_shift == class_target { (state % (1 << class_shift), bytes) } else { none }
    }))
  }

  least.get(
    List
      .filled_by(classes[0].size, row => (target_of.get(school_subjects[row]) else 0) << (8 * row))
      .sum()
  )
}

// For each way of serving the minimums better than these counts do, the least that it takes.
pub fn next_best(wanted: [Minimum], counts: [Int]) -> List<List<Minimum>> {
  is_met = List.filled_by(wanted.size, at => counts[at] == wanted[at].items)
  var asks = List<List<Minimum>>()
  for at, minimum in wanted {
    if is_met[at] { continue }

    var to_meet: List<Minimum> = [minimum]
    var to_raise: List<Minimum> = [at_least(counts[at] + 1, minimum.subject)]
    for other, it in wanted {
      if is_met[other] and other < at { to_meet.push(it) }
      if (is_met[other] or other < at) and counts[other] > 0 {
        to_raise.push(at_least(counts[other], it.subject))
      }
    }

    asks += [to_meet, to_raise]
  }

  asks
}
