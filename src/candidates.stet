// The items that a school can be given, numbered so that choosing among them is fast.
//
// If the edition has a start page, they're followed by the subjects' pages that they share, which
// they require as they do their attachments.

import bitset { BitSet }
import graph { Graph }
import ./item { Item, Library }
import ./names { Slug }
import ./pages
import ./school { Minimum }
import ./subject_pages { SubjectPages }

// One end of an optional link, which takes `bytes` more if the other end is chosen too.
pub data Link { other: u16, bytes: u8 }

pub data Candidate {
  // This is none for a subject's page.
  item: Frozen<Item>?,

  // Its size when its optional links are plain text, and how much more if they all work. The first
  // includes its attachments' titles, and what it alone adds to the subjects' lists.
  bytes: Int,
  optional_bytes: Int = 0,

  // The optional links both from it and to it.
  links: List<Link> = [],

  // The positions of the other candidates that it requires directly.
  requires: List<Int> = [],

  // The positions of this candidate and of all that it requires, directly or not.
  lesson: List<u16>,

  // The positions of the school's minimums that it counts toward.
  minimums: List<Int> = [],
}

pub fn Candidate.id(self) -> Text? { @item.map(it => "{it.id}") }

pub type Candidates = Frozen<List<Candidate>>

// Each candidate that's an item is one of the library's that the school may copy, and has its
// requirements and no less than its least size.
pub spec fn are_from(all: [Candidate], library: Library, school_id: Str) -> Bool {
  every candidate in all {
    if candidate.item is some(it) {
      is_permitted(it, library, school_id)
        and candidate.bytes >= least_bytes(it, library)
        and every id in it.draft.requires {
          id == it.id or any at in candidate.requires { all.get(at)?.item?.id == id }
        }
    } else {
      candidate.bytes >= 0
    }
  }
}

pub spec fn least_bytes(it: Item, library: Library) -> Int {
  it.page.most_bytes()
    + it.growth_in(library)
    + it.file_bytes()
    - it.optional_links().sum(target => pages.anchor_size(target))
}

// Each pair of candidates lists all the optional links between them, at both ends.
pub spec fn are_linked(all: [Candidate]) -> Bool {
  every one in all {
    every at, other in all {
      bytes_to(one.links, at) == one.bytes_linking(other) + other.bytes_linking(one)
    }
  }
}

pub spec fn Candidate.bytes_linking(self, other: Candidate) -> Int {
  if @item is some(from) and other.item is some(to) { link_bytes(from, to) } else { 0 }
}

pub spec fn link_bytes(from: Item, to: Item) -> Int { anchors_to(from.optional_links(), to.id) }

pub spec fn anchors_to(targets: [Slug], id: Str) -> Int {
  targets.sum(target => if target == id { pages.anchor_size(target) } else { 0 })
}

pub spec fn bytes_to(links: [Link], other: Int) -> Int {
  links.sum(link => if link.other == other { Int(link.bytes) } else { 0 })
}

pub spec fn is_permitted(it: Frozen<Item>, library: Library, school_id: Str) -> Bool {
  library.get(it.id) is some(current)
    and identical(current.saved, it)
    and current.sharing().allows(school_id)
}

pub spec fn are_lessons(all: [Candidate]) -> Bool {
  every candidate in all { is_whole(all, candidate.lesson) }
}

// Whatever one of these parts requires is among them.
pub spec fn is_whole(all: [Candidate], parts: [u16]) -> Bool {
  every part in parts {
    part < all.size and every required in all[part].requires {
      any other in parts { other == required }
    }
  }
}

// Returns each item that may be copied for the school along with all that it requires. They're in
// order of priority, highest first, and then of id.
pub fn for_school(
  library: Library,
  school_id: Str,
  minimums: [Minimum],
  has_start_page: Bool = false,
) -> Candidates {
  claim are_from(result, library, school_id)
  claim has_start_page or every candidate in result {
    candidate.item is some(it) and candidate.bytes == least_bytes(it, library)
  }

  claim are_lessons(result)
  claim are_linked(result)
  claim every at in 1..result.size {
    if result[at].item is some(it) {
      result[at - 1].item is some(before) and before.draft.priority >= it.draft.priority
    }
  }

  var items = available(library, school_id)
  items.sort_by(it => (-it.draft.priority, it.id[..]))

  SubjectPages { needs, shared } = if has_start_page {
    SubjectPages(items)
  } else {
    SubjectPages.left_out(items)
  }

  attachments = requirements(items)
  requires = List.filled_by(items.size + shared.size, at => {
    if at < items.size { attachments[at] + needs[at].pages } else { [] }
  })

  components = Graph.of_lists(requires).strongly_connected_components()
  lessons = lessons_by_component(requires, components)
  links = links_among(items)
  growths = growths_of(items, library)
  optional_bytes = items.map(it => it.optional_links().sum(target => pages.anchor_size(target)))
  all = List.filled_by(requires.size, at => {
    it = items.get(at)
      else return Candidate { item: none, bytes: shared[at - items.size], lesson: [u16(at)] }
    Candidate {
      item: it,
      bytes: it.bytes() + growths[at] - optional_bytes[at] + needs[at].bytes,
      optional_bytes: optional_bytes[at],
      links: links[at],
      requires: requires[at].filter(other => other != at),
      lesson: positions_in(lessons[components.labels[at]]),
      minimums: it.draft.subjects.filter_map(subject => {
        minimums.find_where(minimum => minimum.subject == subject)
      }),
    }
  })

  prove every at, candidate in all {
    every required in candidate.requires { requires[at].has(required) }
  }

  prove every at in 0..items.size { is_whole(all, all[at].lesson) }
  Frozen.of(all)
}

// How much each of these items' pages grows when its attachments are named by their titles.
fn growths_of(items: [Frozen<Item>], library: Library) -> List<Int> {
  proved require every it in items { identical(library.get(it.id)?.saved, some(it)) }
  claim result.size == items.size and every at, it in items { result[at] == it.growth_in(library) }

  by_id = item.growths(library)
  items.map(it => by_id[it.id])
}

// How many parts these lessons have, counting each as often as it's used.
pub fn part_count(all: Candidates, lessons: [List<Int>]) -> Int {
  lessons.sum(positions => positions.sum(position => all[position].lesson.size))
}

// For each candidate, how many of these lessons it's part of.
pub fn use_counts(all: Candidates, lessons: [Int]) -> List<Int> {
  weighted_use_counts(all, lessons, _ => 1)
}

// The same, where a lesson may count as several uses.
pub fn weighted_use_counts(
  all: Candidates,
  lessons: [Int],
  weight_of: fn(Candidate) -> Int,
) -> List<Int> {
  var counts = List.filled(all.size, 0)
  for position in lessons {
    weight = weight_of(all[position])
    for part in all[position].lesson { counts[part] += weight }
  }

  counts
}

// The same candidates, at the sizes that they'd have if all of their links worked.
pub fn with_every_link(all: Candidates) -> Candidates {
  Frozen.of(all.map(it => {
    Candidate { ..it, bytes: it.bytes + it.optional_bytes, optional_bytes: 0, links: [] }
  }))
}

fn positions_in(lesson: BitSet) -> List<u16> {
  claim every position in result { lesson.has(position) }
  claim every n: Int {
    if lesson.has(n) {
      any position in result { position == n }
    }
  }

  lesson.list().map(position => u16(position))
}

fn available(library: Library, school_id: Str) -> List<Frozen<Item>> {
  claim result.all_distinct(it => it.id)
  claim every it in result { is_permitted(it, library, school_id) }
  claim every it in result {
    every id in it.draft.requires {
      any other in result { other.id == id }
    }
  }

  current = library.values()
  items = current.map(it => it.saved)
  is_barred = current.map(it => {
    not it.sharing().allows(school_id) or it.saved.draft.requires.any(id => not library.has(id))
  })

  requires = requirements(items)
  needs_barred = spread(requires, is_barred)
  prove every at, it in items {
    needs_barred[at] or every id in it.draft.requires {
      any position in 0..items.size { items[position].id == id and not needs_barred[position] }
    }
  }

  var found = List<Frozen<Item>>()
  for at, it in items {
    invariant every earlier in 0..at {
      needs_barred[earlier] or any other in found { other.id == items[earlier].id }
    }

    invariant every other in found {
      any earlier in 0..at {
        not needs_barred[earlier] and identical(other, items[earlier])
      }
    }

    if not needs_barred[at] { found.push(it) }
  }

  found
}

// For each item, the positions of those among them that it requires.
fn requirements(items: [Frozen<Item>]) -> List<List<Int>> {
  claim result.size == items.size
  claim every positions in result {
    every position in positions { 0 <= position < items.size }
  }

  claim every at, it in items {
    every id in it.draft.requires {
      if any other in items { other.id == id } {
        any position in result[at] { items[position].id == id }
      }
    }
  }

  positions = positions_by_id(items)
  items.map(it => it.draft.requires.filter_map(id => positions.get(id)))
}

// For each item, its optional links to and from the others.
fn links_among(items: [Frozen<Item>]) -> List<List<Link>> {
  proved require items.all_distinct(it => it.id)
  claim result.size == items.size
  claim every a, one in items {
    every b, other in items {
      bytes_to(result[a], b) == link_bytes(one, other) + link_bytes(other, one)
    }
  }

  claim every own in result {
    every link in own { link.other < items.size }
  }

  positions = positions_by_id(items)
  var links = List.filled(items.size, List<Link>())
  for from, it in items {
    invariant every a, one in items {
      every b, other in items {
        bytes_to(links[a], b)
          == (if a < from { link_bytes(one, other) } else { 0 })
            + (if b < from { link_bytes(other, one) } else { 0 })
      }
    }

    spec before = links
    targets = it.optional_links()
    for done, target in targets {
      invariant every a, one in items {
        every b, other in items {
          bytes_to(links[a], b)
            == bytes_to(before[a], b)
              + (if a == from { anchors_to(targets[..done], other.id) } else { 0 })
              + (if b == from { anchors_to(targets[..done], one.id) } else { 0 })
        }
      }

      to = positions.get(target) else continue
      bytes = u8(pages.anchor_size(target))
      links[from].push(Link { other: u16(to), bytes })
      links[to].push(Link { other: u16(from), bytes })
    }
  }

  links
}

fn positions_by_id(items: [Frozen<Item>]) -> Map<Text, Int> {
  claim every id, position in result { 0 <= position < items.size and items[position].id == id }
  claim every it in items { result.has(it.id) }

  var positions = Map<Text, Int>()
  for at, it in items { positions[it.id] = at }

  positions
}

// Bars each item that requires a barred one, directly or not.
fn spread(requires: [List<Int>], take is_barred: List<Bool>) -> List<Bool> {
  require is_barred.size == requires.size
  claim result.size == requires.size
  claim every at, was_barred in old is_barred { result[at] or not was_barred }
  claim every at, positions in requires {
    every position in positions { result[at] or result.get(position) == false }
  }

  required_by = reversed(requires)
  var pending = List<Int>()
  for at in 0..requires.size {
    invariant every earlier in 0..at { pending.has(earlier) or not is_barred[earlier] }

    if is_barred[at] { pending.push(at) }
  }

  while pending.pop() is some(barred) {
    // So once nothing is pending, no item that's left requires a barred one.
    invariant has_spread(required_by, is_barred, pending)

    for done, at in required_by[barred] {
      invariant has_spread(required_by, is_barred, pending + [barred])
      invariant every earlier in 0..done { is_barred.get(required_by[barred][earlier]) == true }

      if is_barred[at] { continue }
      is_barred[at] = true
      pending.push(at)
    }
  }

  is_barred
}

// Whatever requires a barred item is barred too, unless that item is pending.
spec fn has_spread(required_by: [List<Int>], is_barred: [Bool], pending: [Int]) -> Bool {
  every barred, positions in required_by {
    if is_barred.get(barred) == true and not pending.has(barred) {
      every at in positions { is_barred.get(at) == true }
    }
  }
}

fn reversed(requires: [List<Int>]) -> List<List<Int>> {
  claim result.size == requires.size
  claim every at, positions in requires {
    every position in positions { 0 <= position < result.size and result[position].has(at) }
  }

  var required_by = List.filled(requires.size, List<Int>())
  for at, positions in requires {
    for position in positions { required_by[position].push(at) }
  }

  required_by
}

// Items that require each other form one component, and so have the same lesson. A component comes
// after all those that it requires, so their lessons are there to be reused.
fn lessons_by_component(requires: [List<Int>], components: graph.Components) -> List<BitSet> {
  claim every lesson in result { is_closed(requires, lesson, []) }

  var lessons = List<BitSet>()
  for component in 0..components.count {
    var lesson = BitSet(), pending = components.members(component).map(member => Int(member))
    while pending.pop() is some(part) {
      invariant is_closed(requires, lesson, pending)

      if lesson.has(part) { continue }
      if lessons.get(components.labels[part]) is some(known) and known.has(part) {
        lesson.add_all(known)
      } else {
        lesson.add(part)
        pending.extend(requires[part])
      }
    }

    lessons.push(lesson)
  }

  lessons
}

// Whatever the lesson's parts require is in it, or is pending.
spec fn is_closed(requires: [List<Int>], lesson: BitSet, pending: [Int]) -> Bool {
  every part: Int {
    if lesson.has(part) {
      0 <= part < requires.size
        and every required in requires[part] { lesson.has(required) or pending.has(required) }
    }
  }
}
