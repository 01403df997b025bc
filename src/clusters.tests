import random
import ./samples

test "packing never overfills a node" (seed: u32) {
  var rng = random.new(seed)
  sample = samples.random_workload(edit rng, nodes: 4, rows: 12, transactions: rng.below(12))
  placement = packed(sample, UsageGraph.of(sample))
  expect placement.size == 12
  for node, capacity in sample.capacities {
    expect placement.count(each => each == node) <= capacity
  }
}
