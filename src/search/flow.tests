import random

fn random_network(edit rng: random.Rng) -> Network {
  arcs = List.filled_by(6, _ => {
    from = rng.below(4)
    costs = List.filled_by(rng.below(3), _ => Cost(rng.below(9))).sorted()
    Arc { from, to: (from + rng.between(1, 3)) % 4, costs }
  })

  supplies = List.filled_by(3, _ => rng.between(-1, 1))
  Network { arcs, supplies: supplies + [-supplies.sum()] }
}

// Tries every load of every arc.
fn least_cost(arcs: [Arc], supplies: [Int]) -> Cost? {
  arc = arcs.first() else return if supplies.all(it => it == 0) { 0 } else { none }
  List
    .filled_by(arc.costs.size + 1, load => load)
    .filter_map(load => {
      var rest = copy supplies
      rest[arc.from] -= load
      rest[arc.to] += load
      arc.costs[..load].sum() + try least_cost(arcs[1..], rest)
    })
    .min()
}

test "a flow costs the least that any does, and its values show why" {
  var rng = random.new(each(0..10))
  for _ in 0..200 {
    var network = random_network(edit rng)
    least = least_cost(network.arcs, network.supplies)
    expect network.solve() == least
    if least is none { continue }

    values = network.values()
    for arc in network.arcs {
      gain = values[arc.to] - values[arc.from]
      expect arc.costs[..arc.carried].all(cost => cost <= gain)
      expect arc.costs[arc.carried..].all(cost => cost >= gain)
    }
  }
}
