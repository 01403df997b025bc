import random
import ./crossings
import ./samples

test "a move changes the crossings by exactly the gain that was predicted" (seed: u32) {
  var rng = random.new(seed)
  sample = samples.random_workload(edit rng, nodes: 4, rows: 7, transactions: 10)
  graph = UsageGraph.of(sample)
  var layout = Layout(graph, sample.placement, sample.capacities)
  for _ in 0..20 {
    (row, to) = (rng.below(7), rng.below(4))
    before = crossings.total(sample.transactions, layout.placement)
    gain = layout.savings(graph, row).gain(to)
    layout.move(graph, row, to)
    expect crossings.total(sample.transactions, layout.placement) == before - gain
    expect layout.room[to] == sample.capacities[to] - layout.placement.count(node => node == to)
  }
}
