// Some of the candidates, which grow a whole lesson at a time and stay within a budget.

import ./candidates { Candidates, are_lessons, is_whole }

pub type Selection {
  candidates: Candidates,
  pub readonly budget: Int,
  pub readonly bytes: Int = 0,
  is_chosen: List<Bool>,

  // The positions of the chosen candidates, in the order that they were added.
  pub readonly chosen: List<u16> = [],

  // How many of them count toward each of the school's minimums.
  pub readonly counts: List<Int>,
}

// Whether this is some whole lessons from these candidates, which fit this budget.
pub spec fn Selection.fits(self, all: Candidates, budget: Int) -> Bool {
  identical(@candidates, all)
    and @budget == budget
    and is_whole(all, @chosen)
    and @chosen.sum(part => bytes_at(all, part)) <= @bytes <= budget
    and every at, is_chosen in @is_chosen {
      not is_chosen or any part in @chosen { part == at }
    }
}

pub spec fn bytes_at(all: Candidates, part: u16) -> Int { max(all.get(part)?.bytes else 0, 0) }

pub fn Selection.new(all: Candidates, minimum_count: Size, budget: Int) -> Selection {
  claim if budget >= 0 { result.fits(all, budget) }

  Selection {
    candidates: all,
    budget,
    is_chosen: List.filled(all.size, false),
    counts: List.filled(minimum_count, 0),
  }
}

pub fn Selection.has(self, position: Int) -> Bool { @is_chosen[position] }

pub fn Selection.meets(self, targets: [Int]) -> Bool {
  for minimum, target in targets {
    if @counts[minimum] < target { return false }
  }

  true
}

// The bytes that adding this candidate's lesson would take, or none if there isn't room. What has
// been chosen already costs nothing more.
pub fn Selection.cost(self, position: Int) -> Int? {
  extra = @candidates[position].lesson.sum(part => {
    if @is_chosen[part] { 0 } else { @candidates[part].bytes }
  })

  if extra <= @budget - @bytes { extra } else { none }
}

// Adds the candidate's whole lesson, or if there isn't room, adds nothing and returns false.
pub fn Selection.add(edit self, position: Int) -> Bool {
  claim identical(@candidates, old @candidates) and @budget == old @budget
  claim if are_lessons(@candidates) and (old self).fits(@candidates, @budget) {
    @fits(@candidates, @budget)
  }

  @bytes += @cost(position) else return false
  for done, part in @candidates[position].lesson {
    spec lesson = @candidates[position].lesson

    invariant if are_lessons(@candidates) and (old self).fits(@candidates, @budget) {
      @chosen.sum(it => bytes_at(@candidates, it))
        <= old @bytes
          + lesson[..done].sum(it => if (old @is_chosen)[it] { 0 } else { @candidates[it].bytes })
    }

    invariant every at, was_chosen in old @is_chosen { @is_chosen[at] or not was_chosen }
    invariant if (old self).fits(@candidates, @budget) {
      every at, is_chosen in @is_chosen {
        not is_chosen or any it in @chosen { it == at }
      }
    }

    invariant every it in @chosen { (old @chosen).has(it) or lesson.has(it) }
    invariant every it in old @chosen { @chosen.has(it) }
    invariant every earlier in 0..done { @is_chosen[lesson[earlier]] }

    if @is_chosen[part] { continue }
    @is_chosen[part] = true
    @chosen.push(part)
    for minimum in @candidates[part].minimums { @counts[minimum] += 1 }
  }

  true
}

// Adds each of these candidates that fits, until the minimum has `target` items.
pub fn Selection.add_toward(edit self, minimum: Int, target: Int, positions: [Int]) {
  for position in positions {
    if @counts[minimum] >= target { break }
    _ = @add(position)
  }
}

// Goes back to when `chosen` had this size.
pub fn Selection.truncate(edit self, size: Size) {
  for part in @chosen.split_off(size) {
    @is_chosen[part] = false
    @bytes -= @candidates[part].bytes
    for minimum in @candidates[part].minimums { @counts[minimum] -= 1 }
  }
}

pub fn Selection.ids(self) -> Set<Text> {
  Set.of(@chosen.map(position => copy @candidates[position].item.id))
}
