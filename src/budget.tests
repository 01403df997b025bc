import random
import ./crossings
import ./plain_jams
import ./plain_waste
import ./samples { reading }
import ./workload { NodeId }

// With no whole plan to cut down, the search has to find every move for itself.
fn found_unaided(sample: Workload, max_moves: MaxMoves) -> Placement? {
  found = proposals(sample, UsageGraph.of(sample), [], none, max_moves)
  found.min_by(placement => crossings.total(sample.transactions, placement))
}

// There are two tight chains on two nodes, and one transaction joins their ends.
test "a group moves if the limit covers all of it, though no part of it would gain" {
  size = each(2, 3, 7, 40)
  var sample = Workload {
    capacities: [size, 3 * size],
    placement: List.filled(size, NodeId(0)) + List.filled(2 * size, NodeId(1)),
  }

  for row in 1..3 * size {
    sample.transactions.grow_by(if row == size { 1 } else { 3 }, reading([row - 1, row]))
  }

  expect found_unaided(sample, max_moves: size) == List.filled(3 * size, NodeId(1))
  expect found_unaided(sample, max_moves: size - 1) == sample.placement
}

test "rows of two full nodes meet on a third" {
  sample = Workload { capacities: [1, 1, 2], placement: [0, 1], transactions: [reading([0, 1])] }
  expect found_unaided(sample, max_moves: 2) == [2, 2]
}

// A placement that's refused would only show as a worse plan, or as none.
test "every proposal fits the nodes and the limit, and has no wasted or jammed move" (seed: u32) {
  var rng = random.new(seed)
  for _ in 0..5 {
    sample = if rng.below(2) == 0 {
      samples.small_workload(edit rng)
    } else {
      samples.crowded_workload(edit rng)
    }

    (start, extra_room, max_moves) =
      (samples.random_placement(edit rng, sample), rng.below(2), rng.below(8))
    for proposed in proposals(sample, UsageGraph.of(sample), [start], extra_room, max_moves) {
      expect samples.moves_to(sample, proposed).size <= max_moves
      for node, capacity in sample.capacities {
        expect proposed.count(each => each == node) <= capacity
      }

      expect plain_waste.needless_moves(sample, proposed) == []
      expect plain_waste.relays(sample, proposed) == []
      expect extra_room > 0 or plain_jams.jammed_rows(sample, proposed) == []
    }
  }
}
