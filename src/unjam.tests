import random
import ./plain_jams
import ./plain_waste
import ./samples { reading }

fn rescued(sample: Workload, proposed: Placement) -> Placement {
  usage_graph = UsageGraph.of(sample)
  var layout = Layout(usage_graph, proposed, sample.capacities)
  tidy.remove_waste(edit layout, usage_graph, sample.placement)
  found = groups.find(usage_graph, sample.placement, [proposed], limit: proposed.size)
  by_detours(sample, usage_graph, found, layout)
}

// Rows 1 and 2 trade, and so do 4 and 5. Rows 1 and 4 are lone.
test "one free place is passed on from one jam to the next" {
  sample = Workload {
    capacities: [2, 1, 2, 1, 1],
    placement: [0, 0, 1, 2, 2, 3],
    transactions: [reading([0, 2]), reading([3, 5])],
  }

  expect rescued(sample, [0, 1, 0, 2, 3, 2]) == [0, 4, 0, 2, 1, 2]
}

// The pair of rows 1 and 2 makes room for the pair of 3 and 4, which gains one crossing.
test "a tight pair makes its detour together, or else the trade is left out" {
  var sample = Workload { capacities: [3, 2, 2], placement: [0, 0, 0, 1, 1] }
  sample.transactions.push(reading([0, 3]))
  for first in [1, 3] { sample.transactions.grow_by(3, reading([first, first + 1])) }
  expect rescued(sample, [0, 1, 1, 0, 0]) == [0, 2, 2, 0, 0]

  sample.capacities[2] = 1
  expect rescued(sample, [0, 1, 1, 0, 0]) == sample.placement
}

test "the result fits, moves no other row, and has no wasted or jammed move" (seed: u32) {
  var rng = random.new(seed)
  var sample = samples.crowded_workload(edit rng)
  proposed = samples.random_placement(edit rng, sample)
  sample.capacities.push(rng.below(4))
  placement = rescued(sample, proposed)
  expect samples.fits(sample, placement)
  expect samples.moves_to(sample, placement).all(move => proposed[move.row] != move.from)
  expect plain_waste.needless_moves(sample, placement) == []
  expect plain_waste.relays(sample, placement) == []
  expect plain_jams.jammed_rows(sample, placement) == []
}

test "a row whose trade is jammed goes to its second choice, which has room" {
  sample = workload.parse("""
    node east 2
    node west 1
    node north 2
    row ann east 0
    row al east 0
    row bo west 0
    row cy north 0
    txn read ann; read bo
    txn read ann; read bo
    txn read bo; read cy
    """)
  expect left_out_and_refined(sample, UsageGraph.of(sample), [0, 1, 0, 2])
    == [[0, 0, 1, 2], [0, 0, 2, 2]]
}

// Rows 0 and 1 trade, and so do 2 and 3. Row 4 takes the only room, which brings it to row 5. That
// gains nothing once row 0 is back with row 6.
test "a jam that comes of leaving out another's moves is left out too" {
  sample = Workload {
    capacities: [2, 1, 2, 1, 2],
    placement: [0, 1, 2, 3, 2, 4, 0],
    transactions: [reading([0, 4, 5, 6])],
  }

  proposed: Placement = [1, 0, 3, 2, 4, 4, 0]
  expect jams.jammed_rows(sample, proposed) == [0, 1]
  expect by_leaving_out(sample, UsageGraph.of(sample), proposed) == sample.placement
}
