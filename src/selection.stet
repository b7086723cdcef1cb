// Some of the candidates, which grow a whole lesson at a time and stay within a budget.

import ./candidates { Candidates }

pub type Selection {
  candidates: Candidates,
  pub readonly budget: Int,
  pub readonly bytes: Int = 0,
  is_chosen: List<Bool>,

  // The positions of the chosen candidates, in the order that they were added.
  pub readonly chosen: List<u16> = [],

  // How many of them count toward each of the school's minimums.
  pub readonly counts: List<Int>,
}

pub fn Selection.new(all: Candidates, minimum_count: Size, budget: Int) -> Selection {
  Selection {
    candidates: all,
    budget,
    is_chosen: List.filled(all.size, false),
    counts: List.filled(minimum_count, 0),
  }
}

pub fn Selection.has(self, position: Int) -> Bool { @is_chosen[position] }

pub fn Selection.meets(self, targets: [Int]) -> Bool {
  for minimum, target in targets {
    if @counts[minimum] < target { return false }
  }

  true
}

// The bytes that adding this candidate's lesson would take, or none if there isn't room. What has
// been chosen already costs nothing more.
pub fn Selection.cost(self, position: Int) -> Int? {
  extra = @candidates[position].lesson.sum(part => {
    if @is_chosen[part] { 0 } else { @candidates[part].bytes }
  })

  if extra <= @budget - @bytes { extra } else { none }
}

// Adds the candidate's whole lesson, or if there isn't room, adds nothing and returns false.
pub fn Selection.add(edit self, position: Int) -> Bool {
  @bytes += @cost(position) else return false
  for part in @candidates[position].lesson {
    if @is_chosen[part] { continue }
    @is_chosen[part] = true
    @chosen.push(part)
    for minimum in @candidates[part].minimums { @counts[minimum] += 1 }
  }

  true
}

// Adds each of these candidates that fits, until the minimum has `target` items.
pub fn Selection.add_toward(edit self, minimum: Int, target: Int, positions: [Int]) {
  for position in positions {
    if @counts[minimum] >= target { break }
    _ = @add(position)
  }
}

// Goes back to when `chosen` had this size.
pub fn Selection.truncate(edit self, size: Size) {
  for part in @chosen.split_off(size) {
    @is_chosen[part] = false
    @bytes -= @candidates[part].bytes
    for minimum in @candidates[part].minimums { @counts[minimum] -= 1 }
  }
}

pub fn Selection.ids(self) -> Set<Text> {
  Set.of(@chosen.map(position => copy @candidates[position].item.id))
}
