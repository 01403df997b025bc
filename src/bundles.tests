import random
import ./communities
import ./samples

test "packing never overfills a node" (seed: u32) {
  var rng = random.new(seed)
  sample = samples.random_workload(edit rng, nodes: 4, rows: 12, transactions: rng.below(12))
  (usage_graph, limit) = (UsageGraph.of(sample), rng.between(1, 12))
  placement = packed(
    sample,
    each(by_heaviest_edges(usage_graph, limit), communities.find(usage_graph, limit)),
  )
  expect placement.size == 12
  expect samples.fits(sample, placement)
}
