import random
import ./plain_jams
import ./plain_waste
import ./samples { reading }
import ./workload { NodeId }

// With no whole plan to cut down, the search has to find every move for itself.
fn found_unaided(sample: Workload, max_moves: MaxMoves) -> Placement {
  propose(sample, UsageGraph.of(sample), [], none, max_moves)
}

// There are two tight chains on two nodes, and one transaction joins their ends.
test "a group moves if the limit covers all of it, though no part of it would gain" {
  size = each(2, 3, 7, 40)
  var sample = Workload {
    capacities: [size, 3 * size],
    placement: List.filled(size, NodeId(0)) + List.filled(2 * size, NodeId(1)),
  }

  for row in 1..3 * size {
    sample.transactions.grow_by(if row == size { 1 } else { 3 }, reading([row - 1, row]))
  }

  expect found_unaided(sample, max_moves: size) == List.filled(3 * size, NodeId(1))
  expect found_unaided(sample, max_moves: size - 1) == sample.placement
}

test "rows of two full nodes meet on a third" {
  sample = Workload { capacities: [1, 1, 2], placement: [0, 1], transactions: [reading([0, 1])] }
  expect found_unaided(sample, max_moves: 2) == [2, 2]
}

// A placement that's refused would only show as a worse plan, or as none.
test "every proposal fits the nodes and the limit, and has no wasted or jammed move" (seed: u32) {
  var rng = random.new(seed)
  for _ in 0..5 {
    sample = if rng.below(2) == 0 {
      samples.small_workload(edit rng)
    } else {
      samples.crowded_workload(edit rng)
    }

    (start, extra_room, max_moves) =
      (samples.random_placement(edit rng, sample), rng.below(2), rng.below(8))
    proposed = propose(sample, UsageGraph.of(sample), [start], extra_room, max_moves)
    expect samples.moves_to(sample, proposed).size <= max_moves
    expect samples.fits(sample, proposed)
    expect plain_waste.needless_moves(sample, proposed) == []
    expect plain_waste.relays(sample, proposed) == []
    expect extra_room > 0 or plain_jams.jammed_rows(sample, proposed) == []
  }
}

// Row 1 saves three crossings by joining row 0, and each of the pairs after it saves five.
test "the move with the best rate gives way to pairs that save more in all" {
  var sample = Workload { capacities: [6, 1, 2, 2], placement: [0, 1, 2, 2, 3, 3] }
  sample.transactions.grow_by(3, reading([0, 1]))
  for first in [2, 4] {
    sample.transactions.grow_by(9, reading([first, first + 1]))
    sample.transactions.grow_by(5, reading([0, first]))
  }

  expect found_unaided(sample, max_moves: 2) == [0, 1, 0, 0, 3, 3]
  expect found_unaided(sample, max_moves: 4) == [0, 1, 0, 0, 0, 0]
}

// Tries every way to move up to `moves` of the rows from `first` on.
fn fewest_crossings(sample: Workload, placement: Placement, first: RowId, moves: Int) -> Int {
  fits = samples.fits(sample, placement)
  var fewest = if fits { crossings.total(sample.transactions, placement) } else { Int.max_value() }
  if moves == 0 { return fewest }

  for row in first..placement.size {
    for node in 0..sample.capacities.size {
      if node == placement[row] { continue }

      var moved = copy placement
      moved[row] = node
      fewest = min(fewest, fewest_crossings(sample, moved, row + 1, moves - 1))
    }
  }

  fewest
}

test "on small workloads, it nearly always saves as much as any moves could" {
  var rng = random.new(1), misses = 0
  for _ in 0..200 {
    sample = samples.random_workload(edit rng, nodes: 3, rows: 8, transactions: 12)
    max_moves = rng.between(2, 3)
    left = crossings.total(sample.transactions, found_unaided(sample, max_moves))
    if left != fewest_crossings(sample, sample.placement, 0, max_moves) { misses += 1 }
  }

  expect misses <= 4
}

// Rows 4 and 8 trade, until row 4 makes a detour. The best third move would lose more than it
// gains.
test "moves that are left over aren't spent on undoing a detour" {
  used: List<List<RowId>> = [
    [0, 2, 8],
    [2, 5, 6, 8],
    [3, 8],
    [3, 5, 7, 8],
    [4, 7],
    [0, 1, 3],
    [1, 3, 7],
    [2, 8],
  ]
  sample = Workload {
    capacities: [4, 5, 1],
    placement: [1, 0, 1, 1, 1, 0, 1, 0, 0],
    transactions: used.map(rows => reading(rows)),
  }

  proposed = propose(sample, UsageGraph.of(sample), [[1, 0, 1, 1, 0, 0, 1, 0, 1]], 0, max_moves: 3)
  expect crossings.total(sample.transactions, proposed) == 6
}
