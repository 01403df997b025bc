import random
import ./samples { reading }
import ./workload { Workload }

fn trimmed(sample: Workload, start: Placement, most: MaxMoves, favored: [RowId] = []) -> Placement {
  graph = UsageGraph.of(sample)
  var layout = Layout(graph, start, sample.capacities)
  to_limit(edit layout, graph, sample.placement, most, Set.of(favored))
  layout.placement
}

test "the move that gains least is left out, unless it's favored" {
  sample = Workload {
    capacities: [3, 1, 1],
    placement: [0, 1, 2],
    transactions: [reading([0, 1]), reading([0, 1]), reading([0, 2])],
  }

  expect trimmed(sample, [0, 0, 0], most: 2) == [0, 0, 0]
  expect trimmed(sample, [0, 0, 0], most: 1) == [0, 0, 2]
  expect trimmed(sample, [0, 0, 0], most: 1, favored: [2]) == [0, 1, 0]
}

// Row 1 gains nothing by leaving, but it makes room for row 2.
test "a trade is judged by both its moves" {
  sample = Workload {
    capacities: [2, 1, 2, 1],
    placement: [0, 0, 1, 2, 3],
    transactions: List.filled(3, reading([0, 2])) + [reading([3, 4])],
  }

  expect trimmed(sample, [0, 1, 0, 2, 2], most: 2) == [0, 1, 0, 2, 3]
}

test "trimming only sends rows back, and leaves a placement that fits the limit" (seed: u32) {
  var rng = random.new(seed)
  sample = samples.crowded_workload(edit rng)
  start = samples.random_placement(edit rng, sample)
  most = rng.below(start.size)
  left = trimmed(sample, start, most, favored: [rng.below(start.size)])
  expect samples.moves_to(sample, left).size <= most
  for row, node in left { expect node == start[row] or node == sample.placement[row] }
  expect samples.fits(sample, left)
}
