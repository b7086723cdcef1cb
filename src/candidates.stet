// The items that a school can be given, numbered so that choosing among them is fast.

import bitset { BitSet }
import graph { Graph }
import ./item { Item, Library }
import ./school { Minimum }

pub data Candidate {
  item: Frozen<Item>,
  bytes: Int,

  // The positions of the other candidates that it requires directly.
  requires: List<Int>,

  // The positions of this candidate and of all that it requires, directly or not.
  lesson: List<u16>,

  // The positions of the school's minimums that it counts toward.
  minimums: List<Int>,
}

pub type Candidates = Frozen<List<Candidate>>

// Returns each item that may be copied for the school along with all that it requires. They're in
// order of priority, highest first, and then of id.
pub fn for_school(library: Library, school_id: Str, minimums: [Minimum]) -> Candidates {
  var items = available(library, school_id)
  items.sort_by(it => (-it.draft.priority, it.id[..]))

  requires = requirements(items)
  components = requires.strongly_connected_components()
  lessons = lessons_by_component(requires, components)
  Frozen.of(List.filled_by(items.size, at => Candidate {
    item: items[at],
    bytes: items[at].bytes(),
    requires: requires.successors(at).map(other => Int(other)).filter(other => other != at),
    lesson: lessons[components.labels[at]].iter().map(position => u16(position)),
    minimums: items[at].draft.subjects.filter_map(subject => {
      minimums.find_where(minimum => minimum.subject == subject)
    }),
  }))
}

fn available(library: Library, school_id: Str) -> List<Frozen<Item>> {
  items = library.values()
  is_barred = items.map(it => {
    not it.draft.sharing.allows(school_id) or it.draft.requires.any(id => not library.has(id))
  })

  needs_barred = requirements(items).ancestors(is_barred)
  var found = List<Frozen<Item>>()
  for at, it in items {
    if not needs_barred[at] { found.push(it) }
  }

  found
}

// Has an edge from each item to each of the others that it requires.
fn requirements(items: [Frozen<Item>]) -> Graph {
  ids = Set.of(items.map(it => copy it.id))
  Graph.of(
    items,
    (edges, it) => edges.add_all(it.draft.requires.filter_map(id => ids.position(id))),
  )
}

// Items that require each other form one component, and so have the same lesson. A component comes
// after all those that it requires, so one pass is enough.
fn lessons_by_component(requires: Graph, components: graph.Components) -> List<BitSet> {
  var lessons = List<BitSet>()
  for component in 0..components.count {
    var lesson = BitSet()
    for member in components.members(component) {
      lesson.add(member)
      for required in requires.successors(member) {
        other = components.labels[required]
        if other != component { lesson.add_all(lessons[other]) }
      }
    }

    lessons.push(lesson)
  }

  lessons
}
