// Searches for the least room that serves the minimums, to leave more for priority.

import ../candidates { Candidates }
import ../school { Minimum }
import ../selection { Selection }
import ../work { Allowance, OutOfSteps }
import ./branch { Branch, walk }
import ./costs { selection_cost }
import ./grid { Grid }
import ./grid_planner { GridPlanner }
import ./planner { Planner }
import ./shortlist { Shortlist }
import ./tree_planner { TreePlanner }
import ./trees { Trees }

// For a single target, this many textbooks are few enough to try every set of them.
const max_textbooks = 12

type Thrift { all: Candidates, targets: List<Int>, best: Selection, steps: Allowance }

// Returns the cheapest selection that's found to serve each minimum as well as `current` does, or
// none if that's `current`.
pub fn cheapen(
  shortlist: Shortlist,
  current: Selection,
  minimums: [Minimum],
  steps: Allowance,
) -> Selection? {
  if current.chosen.is_empty() { return none }

  targets = List.filled_by(minimums.size, at => min(current.counts[at], minimums[at].items))
  offers = shortlist.offers(shortlist.nothing, targets)
  var thrift = Thrift { all: shortlist.all, targets, best: current, steps }
  thrift.search(shortlist.nothing, offers) catch OutOfSteps(_) {}
  if thrift.best.chosen == current.chosen { none } else { thrift.best }
}

fn Thrift.search(edit self, nothing: Selection, offers: [List<Int>]) {
  if Grid.of(@all, offers) is some(grid) {
    trees = Trees(@all, nothing, offers, edit @steps)
    @search_branches(GridPlanner(grid, trees), nothing)
  } else {
    @search_books(nothing, offers, few_textbooks(@all, offers))
  }
}

// The items that several lessons share, if there's a single target and they're few enough.
fn few_textbooks(all: Candidates, offers: [List<Int>]) -> List<Int> {
  [lessons] = offers else return []
  use_counts = candidates.use_counts(all, lessons)
  books =
    List.filled_by(all.size, at => at).filter(at => use_counts[at] > 1 and all[at].item is not none)
  if books.size <= max_textbooks { books } else { [] }
}

// Tries the selections that grow from `start`, with and without each of these books.
//
// Usually the first plan pays in full, and ends the search. It doesn't where lessons of different
// books share a subject's page, since each book's subtree then pays only part of that. A tree
// that's made once the books are settled has no such subtrees.
fn Thrift.search_books(edit self, start: Selection, offers: [List<Int>], books: [Int]) {
  decreases books.size

  var planner = TreePlanner(Trees(@all, start, offers, edit @steps))
  book = books.first() else return @search_branches(planner, start)
  if @try_plan(edit planner, start, Branch(start)) is none { return }

  var with_book = copy start

  // allow(deep-input): there are at most `max_textbooks` levels.
  if with_book.add(book) { @search_books(with_book, offers, books[1..]) }
  without_book = offers.map(lessons => lessons.filter(it => not @all[it].lesson.has(u16(book))))
  @search_books(start, without_book, books[1..])
}

fn Thrift.search_branches<P: Planner>(edit self, take planner: P, start: Selection) {
  walk(start, planner.plans_per_split(), branch => @try_plan(edit planner, start, branch))
}

// Tries one plan for a cheaper selection. Returns the item that it underpaid, or none if nothing on
// this branch is cheaper than the best.
fn Thrift.try_plan<P: Planner>(
  edit self,
  edit planner: P,
  start: Selection,
  branch: Branch,
) -> Int? {
  ceiling = selection_cost(@all, @best)
  plan = try planner.undercut(@targets, ceiling, branch, edit @steps)

  // Every target has to be met, so any could go last. But the order decides which of the plan's
  // lessons turn out not to be needed, so another could change some editions.
  if plan.follow(start, @targets, last: 0) is some(found)
      and found.meets(@targets)
      and selection_cost(@all, found) < ceiling {
    @best = found
  }

  plan.underpaid
}
