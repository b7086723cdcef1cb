// Some of the candidates, which grow a whole lesson at a time and stay within a budget.

import ./candidates { Candidates, are_lessons, bytes_to, is_whole }
import ./work

pub type Selection {
  candidates: Candidates,
  pub readonly budget: Int,
  pub readonly bytes: Int = 0,
  is_chosen: List<Bool>,

  // The room that each candidate takes, with its links to and from the chosen ones.
  pub readonly prices: List<Int>,

  // The positions of the chosen candidates, in the order that they were added.
  pub readonly chosen: List<u16> = [],

  // How many of them count toward each of the school's minimums.
  pub readonly counts: List<Int>,

  // The work that has been undone. A lesson may seem to fit until the links among its parts are
  // counted, so a loop that tries many lessons has to put a limit on this.
  pub readonly wasted_steps: Int = 0,
}

// Whether this is some whole lessons from these candidates, which fit this budget.
pub spec fn Selection.fits(self, all: Candidates, budget: Int) -> Bool {
  identical(@candidates, all)
    and @budget == budget
    and is_whole(all, @chosen)
    and @is_tallied()
    and @bytes <= budget
}

// Whether the running totals agree with `chosen`.
pub spec fn Selection.is_tallied(self) -> Bool {
  @bytes == total_of(@candidates, @chosen)
    and every at, price in @prices { price == price_of(@candidates, @chosen, at) }
    and every at, is_chosen in @is_chosen {
      not is_chosen or any part in @chosen { part == at }
    }
}

// Each part pays for its links with those before it.
pub spec fn total_of(all: Candidates, parts: [u16]) -> Int {
  last = parts.last() else return 0
  total_of(all, parts[..parts.size - 1]) + price_of(all, parts[..parts.size - 1], last)
}

pub spec fn price_of(all: Candidates, parts: [u16], position: Int) -> Int {
  (all.get(position)?.bytes else 0) + parts.sum(part => bytes_between(all, part, position))
}

pub spec fn bytes_between(all: Candidates, part: u16, position: Int) -> Int {
  candidate = all.get(part) else return 0
  bytes_to(candidate.links, position)
}

pub fn Selection.new(all: Candidates, minimum_count: Size, budget: Int) -> Selection {
  claim if budget >= 0 { result.fits(all, budget) }

  Selection {
    candidates: all,
    budget,
    is_chosen: List.filled(all.size, false),
    prices: all.map(candidate => candidate.bytes),
    counts: List.filled(minimum_count, 0),
  }
}

pub fn Selection.has(self, position: Int) -> Bool { @is_chosen[position] }

pub fn Selection.meets(self, targets: [Int]) -> Bool {
  for minimum, target in targets {
    if @counts[minimum] < target { return false }
  }

  true
}

// The bytes that adding this candidate's lesson would take, apart from optional links among its new
// parts, or none if there isn't room for that. What has been chosen already costs nothing more.
pub fn Selection.least_cost(self, position: Int) -> Int? {
  extra = @candidates[position].lesson.sum(part => if @is_chosen[part] { 0 } else { @prices[part] })
  if extra <= @budget - @bytes { extra } else { none }
}

// Adds the candidate's whole lesson, or if there isn't room, adds nothing and returns false.
pub fn Selection.add(edit self, position: Int) -> Bool {
  claim identical(@candidates, old @candidates) and @budget == old @budget
  claim if are_lessons(@candidates) and (old self).fits(@candidates, @budget) {
    @fits(@candidates, @budget)
  }

  if @least_cost(position) is none { return false }

  size_before = @chosen.size
  all = copy @candidates
  for done, part in all[position].lesson {
    spec lesson = all[position].lesson

    invariant if (old self).is_tallied() { @is_tallied() }
    invariant (old @chosen).is_prefix_of(@chosen)
    invariant every it in @chosen { (old @chosen).has(it) or lesson.has(it) }
    invariant if (old self).is_tallied() {
      every earlier in 0..done { @chosen.has(lesson[earlier]) }
    }

    if not @is_chosen[part] { @push(part) }
  }

  if @bytes <= @budget { return true }
  @truncate(size_before)
  false
}

fn Selection.push(edit self, part: u16) {
  claim @chosen == old @chosen + [part]
  claim if (old self).is_tallied() { @is_tallied() }

  @chosen.push(part)
  @is_chosen[part] = true
  @bytes += @prices[part]
  for done, link in @candidates[part].links {
    invariant every at, price in @prices {
      price == (old @prices)[at] + bytes_to(@candidates[part].links[..done], at)
    }

    @prices[link.other] += link.bytes
  }

  for minimum in @candidates[part].minimums { @counts[minimum] += 1 }
}

// Adds candidates that are known to fit.
pub fn Selection.add_all(edit self, positions: [u16]) {
  for position in positions {
    if not @add(position) { panic("they fitted before, and take no more room now") }
  }
}

// Adds each of these candidates that fits, until the minimum has `target` items.
pub fn Selection.add_toward(edit self, minimum: Int, target: Int, positions: [Int]) {
  waste_limit = @wasted_steps + work.max_waste_toward_minimum
  for position in positions {
    if @counts[minimum] >= target or @wasted_steps > waste_limit { break }
    _ = @add(position)
  }
}

// A lesson that's `too_large` wouldn't fit even with nothing reserved, and so never will. Any other
// that isn't added `lacks` some bytes, and may lack more once its own links are counted.
pub type Attempt = added | lacks(Int) | too_large

// Adds the candidate's whole lesson, if that leaves `reserved` bytes of the budget. In a hurry, it
// has to fit even if all of its links work, so that no work is undone.
pub fn Selection.add_leaving(edit self, reserved: Int, position: Int, is_hurried: Bool) -> Attempt {
  claim identical(@candidates, old @candidates) and @budget == old @budget
  claim if are_lessons(@candidates) and (old self).fits(@candidates, @budget) {
    @fits(@candidates, @budget)
  }

  least = @least_cost(position) else return :too_large
  cost = if is_hurried { @most_cost(position) } else { least }
  if @bytes + cost + reserved > @budget { return :lacks(@bytes + cost + reserved - @budget) }

  size_before = @chosen.size
  if not @add(position) { return :too_large }
  lacking = @bytes + reserved - @budget
  if lacking <= 0 { return :added }
  @truncate(size_before)
  :lacks(lacking)
}

// The bytes that adding this candidate's lesson would take if all of its links worked.
fn Selection.most_cost(self, position: Int) -> Int {
  @candidates[position].lesson.sum(part => {
    if @is_chosen[part] { 0 } else { @prices[part] + @candidates[part].optional_bytes }
  })
}

// Goes back to when `chosen` had this size.
pub fn Selection.truncate(edit self, size: Size) {
  require size <= @chosen.size
  claim @chosen == (old @chosen)[..size]
  claim if (old self).is_tallied() { @is_tallied() }

  while @chosen.size > size { @remove_at(@chosen.size - 1) }
}

// Takes out one candidate. It's up to the caller to leave nothing that requires it.
pub fn Selection.remove(edit self, position: Int) {
  @remove_at(@chosen.find(u16(position)) else panic("only what's chosen is removed"))
}

fn Selection.remove_at(edit self, at: Int) {
  claim @chosen == (old @chosen).without(at)
  claim if (old self).is_tallied() and at == @chosen.size { @is_tallied() }

  part = @chosen.remove(at)
  for minimum in @candidates[part].minimums { @counts[minimum] -= 1 }
  for done, link in @candidates[part].links {
    invariant every other, price in @prices {
      price == (old @prices)[other] - bytes_to(@candidates[part].links[..done], other)
    }

    @prices[link.other] -= link.bytes
  }

  @bytes -= @prices[part]
  @is_chosen[part] = false
  @wasted_steps += work.steps_per_removal + @candidates[part].links.size
}

pub fn Selection.ids(self) -> Set<Text> {
  Set.of(@chosen.filter_map(position => @candidates[position].id()))
}
