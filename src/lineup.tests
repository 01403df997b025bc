import random
import ./samples { reading }
import ./workload { Workload }

// Each tenant has two tight pairs, and one transaction joins the tenants.
test "a piece ends with a tenant, though its node has room for part of the next" {
  pairs: List<List<RowId>> = [[0, 1], [4, 5], [2, 3], [6, 7]]
  tenants: List<List<RowId>> = [[1, 2], [5, 6]]
  used = pairs.repeat(9) + tenants.repeat(3) + [[3, 4]]
  sample = Workload { placement: List.filled(8, 0), transactions: used.map(rows => reading(rows)) }
  expect pieces(UsageGraph.of(sample), pairs, [6, 6]).map(rows => rows.sorted())
    == [[0, 1, 2, 3], [4, 5, 6, 7]]
}

test "each row is in one piece, and each piece fits a node of its own" (seed: u32) {
  var rng = random.new(seed)
  var sample = samples.crowded_workload(edit rng)
  if rng.below(9) == 0 { sample.capacities.grow_by(200, 1 << 56) }

  usage_graph = UsageGraph.of(sample)
  found = pieces(usage_graph, communities.find(usage_graph, rng.between(1, 8)), sample.capacities)
  expect found.flat_map(rows => rows).sorted() == List.filled_by(sample.placement.size, row => row)

  largest_first = sample.capacities.sorted().reversed()
  for at, rows in found { expect rows.size <= largest_first[at] }
}
