import random
import ./crossings
import ./samples

test "a move changes the crossings by exactly the gain that was predicted" (seed: u32) {
  var rng = random.new(seed)
  sample = samples.random_workload(edit rng, nodes: 4, rows: 7, transactions: 10)
  graph = UsageGraph.of(sample)
  var layout = Layout(graph, sample.placement, sample.capacities)
  for _ in 0..20 {
    (row, to) = (rng.below(7), rng.below(4))
    before = crossings.total(sample.transactions, layout.placement)
    gain = layout.savings(graph, row).gain(to)
    layout.move(graph, row, to)
    expect crossings.total(sample.transactions, layout.placement) == before - gain
    expect layout.room[to] == sample.capacities[to] - layout.placement.count(node => node == to)
  }
}

test "rows that go to one node change the crossings by exactly their joint gain" (seed: u32) {
  var rng = random.new(seed)
  sample = samples.random_workload(edit rng, nodes: 4, rows: 7, transactions: 10)
  graph = UsageGraph.of(sample)
  (rows, also) = (sample.transactions[0].rows, rng.below(4))
  gains = Layout(graph, sample.placement, sample.capacities).joint_gains(graph, rows, also)
  before = crossings.total(sample.transactions, sample.placement)
  expect gains.has(also)
  for to, gain in gains {
    var moved = copy sample.placement
    for row in rows { moved[row] = to }
    expect crossings.total(sample.transactions, moved) == before - gain
  }
}
