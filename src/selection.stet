// Some of the candidates, which grow a whole lesson at a time and stay within a budget.

import ./candidates { Candidate }

pub type Selection {
  candidates: [Candidate],
  pub readonly budget: Int,
  pub readonly bytes: Int = 0,
  is_chosen: List<Bool>,

  // The positions of the chosen candidates, in the order that they were added.
  pub readonly chosen: List<u16> = [],
}

pub fn Selection.new(all: [Candidate], budget: Int) -> Selection {
  Selection { candidates: all, budget, is_chosen: List.filled(all.size, false) }
}

// The bytes that adding this candidate's lesson would take, or none if there isn't room. What has
// been chosen already costs nothing more.
pub fn Selection.cost(self, position: Int) -> Int? {
  extra = @candidates[position].lesson.sum(part => {
    if @is_chosen[part] { 0 } else { @candidates[part].bytes }
  })

  if extra <= @budget - @bytes { extra } else { none }
}

// Adds the candidate's whole lesson, or if there isn't room, adds nothing and returns false.
pub fn Selection.add(edit self, position: Int) -> Bool {
  @bytes += @cost(position) else return false
  for part in @candidates[position].lesson {
    if @is_chosen[part] { continue }
    @is_chosen[part] = true
    @chosen.push(part)
  }

  true
}

pub fn Selection.ids(self) -> Set<Text> {
  Set.of(@chosen.map(position => copy @candidates[position].item.id))
}
