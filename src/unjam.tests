import random
import ./groups
import ./plain_jams
import ./plain_waste
import ./samples { reading }

fn rescued(sample: Workload, proposed: Placement) -> Placement {
  usage_graph = UsageGraph.of(sample)
  var layout = Layout(usage_graph, proposed, sample.capacities)
  tidy.remove_waste(edit layout, usage_graph, sample.placement)
  found = groups.find(usage_graph, sample.placement, [proposed], limit: proposed.size)
  by_detours(sample, usage_graph, found, layout)
}

// Rows 1 and 2 trade, and so do 4 and 5. Rows 1 and 4 are lone.
test "one free place is passed on from one jammed group to the next" {
  sample = Workload {
    capacities: [2, 1, 2, 1, 1],
    placement: [0, 0, 1, 2, 2, 3],
    transactions: [reading([0, 2]), reading([3, 5])],
  }

  expect rescued(sample, [0, 1, 0, 2, 3, 2]) == [0, 4, 0, 2, 1, 2]
}

// The pair of rows 1 and 2 makes room for the pair of 3 and 4, which gains one crossing.
test "a tight pair makes its detour together, or else the trade is left out" {
  var sample = Workload { capacities: [3, 2, 2], placement: [0, 0, 0, 1, 1] }
  sample.transactions.push(reading([0, 3]))
  for first in [1, 3] { sample.transactions.grow_by(3, reading([first, first + 1])) }
  expect rescued(sample, [0, 1, 1, 0, 0]) == [0, 2, 2, 0, 0]

  sample.capacities[2] = 1
  expect rescued(sample, [0, 1, 1, 0, 0]) == sample.placement
}

test "the result fits, moves no other row, and has no wasted or jammed move" (seed: u32) {
  var rng = random.new(seed)
  var sample = samples.crowded_workload(edit rng)
  proposed = samples.random_placement(edit rng, sample)
  sample.capacities.push(rng.below(4))
  placement = rescued(sample, proposed)
  expect samples.fits(sample, placement)
  expect samples.moves_to(sample, placement).all(move => proposed[move.row] != move.from)
  expect plain_waste.needless_moves(sample, placement) == []
  expect plain_waste.relays(sample, placement) == []
  expect plain_jams.jammed_rows(sample, placement) == []
}
