// The cheapest flow through a small network, found by sending one unit at a time by a shortest
// path.

import ./costs { Cost }

// Each unit that an arc carries has a cost of its own. They're in rising order, and none is
// negative.
pub data Arc { from: Int, to: Int, costs: List<Cost>, carried: Int = 0 }

pub data Network {
  arcs: List<Arc>,

  // How much each node has still to send, or if it's negative, to receive. These add up to 0.
  supplies: List<Int>,

  // How many times an arc has been looked at.
  visits: Int = 0,
}

// Returns the cost of the cheapest flow, or none if the arcs can't carry the supplies.
pub fn Network.solve(edit self) -> Cost? {
  while @supplies.find_where(supply => supply > 0) is some(source) {
    var distances: List<Cost?> = List.filled(@supplies.size, none)
    distances[source] = 0
    last_arcs = @shorten(edit distances)

    nodes = List.filled_by(@supplies.size, at => at)
    var node = try nodes.first_where(at => @supplies[at] < 0 and distances[at] is not none)
    @supplies[source] -= 1
    @supplies[node] += 1
    while last_arcs[node] is some(at) {
      edit arc = @arcs[at]
      is_forward = arc.to == node
      arc.carried += if is_forward { 1 } else { -1 }
      node = if is_forward { arc.from } else { arc.to }
    }
  }

  @arcs.sum(arc => arc.costs[..arc.carried].sum())
}

// What a unit is worth at each node, once it's solved. Each arc then carries the units that gain
// more than they cost, and none that gain less.
pub fn Network.values(edit self) -> List<Cost> {
  var distances: List<Cost?> = List.filled(@supplies.size, some(0))
  _ = @shorten(edit distances)
  distances.filter_map(distance => distance)
}

// Bellman and Ford's search. A path may go back along an arc, which refunds the last unit that it
// carries. Returns the last arc of the path to each node.
fn Network.shorten(edit self, edit distances: [Cost?]) -> List<Int?> {
  var last_arcs: List<Int?> = List.filled(distances.size, none), is_settled = false
  while not is_settled {
    is_settled = true
    @visits += @arcs.size
    for at, arc in @arcs {
      if distances[arc.from] is some(start)
          and arc.costs.get(arc.carried) is some(cost)
          and lower(edit distances[arc.to], start + cost) {
        last_arcs[arc.to] = at
        is_settled = false
      }

      if distances[arc.to] is some(start)
          and arc.costs.get(arc.carried - 1) is some(refund)
          and lower(edit distances[arc.from], start - refund) {
        last_arcs[arc.from] = at
        is_settled = false
      }
    }
  }

  last_arcs
}

fn lower(edit distance: Cost?, offered: Cost) -> Bool {
  if distance is some(known) and known <= offered { return false }
  distance = offered
  true
}
