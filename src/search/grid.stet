// Plans all the minimums at once, for a library that's laid out like a timetable. Its minimums are
// rows, such as subjects, and columns, such as classes, and a lesson has at most one of each.
//
// Taking a lesson is then like sending a unit from its row to its column, so the cheapest lessons
// that meet every target are a cheapest flow. That's exact once the textbooks have been settled.
// Until then, each of a textbook's lessons pays a share of it, and a plan may leave some unpaid.

import ../candidates { Candidates, part_count }
import ../selection { Selection }
import ../work { Allowance }
import ./costs { Cost, byte_cost, bytes_in, rank_cost }
import ./flow { Arc, Network }

// A flow takes time for each lesson that it chooses and each cell, so this is for small libraries.
const max_parts = 4_000

// A weight beside which 1 counts for nothing.
const heavy = 1 << 40

// The lessons of one row and one column. Where they have only one of those, the other is the hub.
data Cell { row: Int, column: Int, lessons: List<Int> }

// An item or a page, and the lessons that it's part of.
data Part { position: Int, lessons: List<Int> }

pub type Grid {
  all: Candidates,

  // For each minimum. The hub is numbered after them, and supplies or takes whatever is left over.
  is_row: List<Bool>,
  cells: List<Cell>,

  // The most widely shared come last.
  parts: List<Part>,
}

// `offers` has the candidates for each minimum. Returns none if they aren't laid out this way, are
// too many, or each serve just one, in which case the minimums are better planned apart.
pub fn Grid.of(all: Candidates, offers: [List<Int>]) -> Grid? {
  if part_count(all, offers) > max_parts { return none }

  var served = Map<Int, List<Int>>(), users = Map<Int, List<Int>>()
  for minimum, positions in offers {
    for position in positions { served.get_or_insert(position, []).push(minimum) }
  }

  if served.values().map(minimums => minimums.size).max() != 2 { return none }
  is_row = try rows_among(offers.size, served.values().filter(minimums => minimums.size == 2))

  hub = offers.size
  by_cell = served.keys().group_by(
    position => (
      served[position].first_where(minimum => is_row[minimum]) else hub,
      served[position].first_where(minimum => not is_row[minimum]) else hub,
    )
  )

  for position, _ in served {
    for part in all[position].lesson { users.get_or_insert(part, []).push(position) }
  }

  parts = users.map((position, lessons) => Part { position, lessons })
  Grid {
    all,
    is_row,
    cells: by_cell.map(((row, column), lessons) => Cell { row, column, lessons }),
    parts: parts.sorted_by(part => part.lessons.size),
  }
}

// Which of the minimums to call rows so that each of these pairs has just one, if that can be done.
fn rows_among(count: Int, pairs: [List<Int>]) -> List<Bool>? {
  var is_row = Map<Int, Bool>()
  for first in 0..count {
    if is_row.has(first) { continue }

    is_row[first] = true
    var pending: List<Int> = [first]
    while pending.pop() is some(minimum) {
      opposite = not is_row[minimum]
      for pair in pairs {
        if not pair.has(minimum) { continue }

        other = if pair[0] == minimum { pair[1] } else { pair[0] }
        if not is_row.has(other) { pending.push(other) }
        if is_row.get_or_insert(other, opposite) != opposite { return none }
      }
    }
  }

  List.filled_by(count, minimum => is_row[minimum])
}

// What a lesson pays toward one of its parts.
pub data Share { lesson: Int, part: Int, bytes: Int }

pub data Cover {
  // No selection that meets the targets costs less than these lessons' shares do.
  cost: Cost,
  lessons: List<Int>,
  shares: List<Share>,

  // Some good ways to split an item's bytes between its row and its column, each with a weight for
  // every minimum. The first goes by what one item more would cost each, and the others load one
  // side.
  weightings: List<List<Int>>,
}

// The cheapest lessons that meet the targets, given what's been paid for and what's ruled out.
pub fn Grid.cover(
  self,
  targets: [Int],
  included: Selection,
  ruled_out: Set<Int>,
  edit steps: Allowance,
) -> Cover? {
  (prices, shares) = @share_out(included, ruled_out)
  queues = @cells.map(cell => @cheapest_first(cell, prices))
  var network = @network(queues, targets)
  cost = network.solve()
  values = network.values()
  steps.spend(@all.size + shares.size * work.steps_per_share + network.visits * work.steps_per_arc)

  var lessons = Set<Int>()
  for at, queue in queues {
    for (_, lesson) in queue[..network.arcs[at].carried] { lessons.add(lesson) }
  }

  Cover {
    cost: try cost,
    lessons: lessons.keys(),
    shares: shares.filter(share => lessons.has(share.lesson)),
    weightings: [
      values[..@hub()].map(value => bytes_in((value - values[@hub()]).abs()) + 1),
      @is_row.map(is_row => if is_row { heavy } else { 1 }),
      @is_row.map(is_row => if is_row { 1 } else { heavy }),
    ],
  }
}

fn Grid.hub(self) -> Int { @is_row.size }

// Each lesson's price, which is none if it's ruled out, and the shares that make those up.
//
// A part's bytes go to its cheapest lessons, and bring them up to one level. That keeps the
// cheapest way to take any number of them as dear as it can be.
fn Grid.share_out(self, included: Selection, ruled_out: Set<Int>) -> (List<Int?>, List<Share>) {
  var is_open = List.filled(@all.size, true)
  for part in @parts {
    if not ruled_out.has(part.position) { continue }
    for lesson in part.lessons { is_open[lesson] = false }
  }

  var prices = List.filled(@all.size, 0), shares = List<Share>()
  for part in @parts {
    if included.has(part.position) { continue }

    lessons = part.lessons.filter(it => is_open[it]).sorted_by(it => prices[it])
    var total = included.prices[part.position], payers = 0
    while payers < lessons.size and prices[lessons[payers]] * payers <= total {
      total += prices[lessons[payers]]
      payers += 1
    }

    for at, lesson in lessons {
      // These levels add up to exactly the total.
      level = if at < payers { (total + at) / payers } else { prices[lesson] }
      shares.push(Share { lesson, part: part.position, bytes: level - prices[lesson] })
      prices[lesson] = level
    }
  }

  (List.filled_by(@all.size, at => if is_open[at] { some(prices[at]) } else { none }), shares)
}

fn Grid.cheapest_first(self, cell: Cell, prices: [Int?]) -> List<(Cost, Int)> {
  served = if cell.row == @hub() or cell.column == @hub() { 1 } else { 2 }
  cell.lessons
    .filter_map(it => (byte_cost(try prices[it]) + rank_cost(@all, it) * served, it))
    .sorted()
}

// It has an arc for each cell, and then a free one that lets each minimum go past its target.
fn Grid.network(self, queues: [List<(Cost, Int)>], targets: [Int]) -> Network {
  var arcs = List.filled_by(@cells.size, at => {
    Arc { from: @cells[at].row, to: @cells[at].column, costs: queues[at].map(((cost, _)) => cost) }
  })

  for minimum, is_row in @is_row {
    (from, to) = if is_row { (@hub(), minimum) } else { (minimum, @hub()) }
    arcs.push(Arc { from, to, costs: List.filled(targets.sum(), Cost(0)) })
  }

  supplies =
    List.filled_by(targets.size, at => if @is_row[at] { targets[at] } else { -targets[at] })
  Network { arcs, supplies: supplies + [-supplies.sum()] }
}
