// Searches for the selection that meets some targets in the least room, to leave more for priority.

import ./backtrack
import ./branch { Branch, walk }
import ../candidates { Candidates }
import ./costs { selection_cost }
import ./grid { Grid }
import ./planner { Goal, Planner }
import ../selection { Selection }
import ../work { Allowance, OutOfSteps }

// For a single target, this many textbooks are few enough to try every set of them.
const max_textbooks = 12

type Thrift { all: Candidates, targets: List<Int>, best: Selection, steps: Allowance }

// Returns the cheapest selection that's found within the limit, or none if that's `current`.
// `offers` has the candidates for each target, and `nothing` is an empty selection.
pub fn cheapen(
  all: Candidates,
  current: Selection,
  nothing: Selection,
  targets: [Int],
  offers: [List<Int>],
  steps: Allowance,
) -> Selection? {
  var thrift = Thrift { all, targets: copy targets, best: current, steps }
  books = if offers is [lessons] { textbooks(all, lessons) } else { [] }
  thrift.search(
    nothing,
    offers,
    if books.size <= max_textbooks { books } else { [] },
  ) catch OutOfSteps(_) {}
  if thrift.best.chosen == current.chosen { none } else { thrift.best }
}

// The items that several of these lessons share.
fn textbooks(all: Candidates, lessons: [Int]) -> List<Int> {
  use_counts = candidates.use_counts(all, lessons)
  List.filled_by(all.size, at => at).filter(at => use_counts[at] > 1 and all[at].item is not none)
}

// Tries the selections that grow from `start`, with and without each of these books.
//
// Usually the first plan pays in full, and ends the search. It doesn't where lessons of different
// books share a subject's page, since each book's branch of the tree then pays only part of that.
// A tree that's made once the books are settled has no such branches.
fn Thrift.search(edit self, start: Selection, offers: [List<Int>], books: [Int]) {
  decreases books.size

  var planner = Planner(@all, start, offers, edit @steps, Grid.of(@all, offers))
  book = books.first()
    else return walk(start, planner.plans_per_split(), branch => @undercut(edit planner, branch))
  underpaid = @undercut(edit planner, Branch(start))
  if underpaid is none { return }

  var with_book = copy start

  // allow(deep-input): there are at most `max_textbooks` levels.
  if with_book.add(book) { @search(with_book, offers, books[1..]) }
  without_book = offers.map(lessons => lessons.filter(it => not @all[it].lesson.has(u16(book))))
  @search(start, without_book, books[1..])
}

// Tries one plan for a cheaper selection. Returns the item that it underpaid, or none if nothing on
// this branch is cheaper than the best.
fn Thrift.undercut(edit self, edit planner: Planner, branch: Branch) -> Int? {
  ceiling = selection_cost(@all, @best)
  goal = Goal { targets: @targets, raised: 0, least: @targets[0], ceiling }
  plan = try planner.plan(goal, branch.included, branch.ruled_out, edit @steps)
  if backtrack.follow(plan, copy planner.start, goal) is some(found)
      and found.meets(@targets)
      and selection_cost(@all, found) < ceiling {
    @best = found
  }

  plan.underpaid
}
