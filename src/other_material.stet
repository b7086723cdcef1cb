// The room that Other material takes, as lessons are added to a selection.
//
// It's the one cost that a lesson can lower, by requiring an item that was listed there. The search
// for the minimums can ignore it, since all that it takes has a subject or is required by an item
// that has.

import bitset { BitSet }
import graph { Graph }
import ./candidates { Candidates }
import ./index
import ./selection { Selection }

pub type OtherMaterial {
  all: Candidates,

  // The size of each candidate's line, or 0 if it has a subject or a chosen item that has one
  // requires it. So the page lists the chosen ones that have a line.
  lines: List<Int>,
  listed_bytes: Int = 0,

  // For each candidate, the parts of its lesson that the lesson itself keeps off the page.
  reached: List<Frozen<BitSet>>,
}

// `start` has to be what was taken for the minimums.
pub fn OtherMaterial.new(all: Candidates, start: Selection) -> OtherMaterial {
  lines = List.filled_by(all.size, at => {
    it = all[at].item else return 0
    if start.has(at) or has_subject(all, at) { 0 } else { index.line_size(it) }
  })

  OtherMaterial { all, lines, reached: reached_in_lessons(all, lines) }
}

fn has_subject(all: Candidates, position: Int) -> Bool {
  all[position].item is some(it) and not it.draft.subjects.is_empty()
}

// Items that require each other form one component, which comes after all those that it requires.
fn reached_in_lessons(all: Candidates, lines: [Int]) -> List<Frozen<BitSet>> {
  components = Graph.of_lists(all.map(it => copy it.requires)).strongly_connected_components()
  var by_component = List<Frozen<BitSet>>()
  for component in 0..components.count {
    members = components.members(component)
    var reached = BitSet()
    if members.any(member => has_subject(all, member)) {
      for part in all[members[0]].lesson {
        if lines[part] > 0 { reached.add(part) }
      }
    } else {
      for required in members.flat_map(member => all[member].requires) {
        if by_component.get(components.labels[required]) is some(known) { reached.add_all(known) }
      }
    }

    by_component.push(Frozen.of(reached))
  }

  List.filled_by(all.size, at => by_component[components.labels[at]])
}

// The bytes of its lines, if this candidate's lesson were added.
pub fn OtherMaterial.lines_with(self, selection: Selection, position: Int) -> Int {
  @listed_bytes + @all[position].lesson.sum(part => {
    now = if selection.has(part) { @lines[part] } else { 0 }
    then = if @reached[position].has(part) { 0 } else { @lines[part] }
    then - now
  })
}

// The room that it takes with this many bytes of lines. It exists only if it lists something.
pub fn size_with(lines: Int) -> Int {
  if lines == 0 { 0 } else { index.other_page_size + lines }
}

// Notes that this candidate's lesson was added, and left this many bytes of lines. Returns the most
// that it can have saved on this page, whatever is added later.
pub fn OtherMaterial.note_added(edit self, position: Int, lines: Int) -> Int {
  @listed_bytes = lines
  var saved = 0
  for part in @reached[position].iter() { saved += replace(edit @lines[part], 0) }

  size_with(saved)
}
