import random
import ./crossings
import ./plain_waste
import ./samples { reading }
import ./transaction { Transaction }
import ./workload { Workload }

fn without_waste(sample: Workload, start: Placement) -> Placement {
  graph = UsageGraph.of(sample)
  var layout = Layout(graph, start, sample.capacities)
  remove_waste(edit layout, graph, sample.placement)
  layout.placement
}

test "tidying leaves no wasted move, and adds no move or crossing" (seed: u32) {
  var rng = random.new(seed)
  sample = samples.small_workload(edit rng)
  start = samples.random_placement(edit rng, sample)
  tidied = without_waste(sample, start)
  expect plain_waste.needless_moves(sample, tidied) == []
  expect plain_waste.relays(sample, tidied) == []
  expect crossings.total(sample.transactions, tidied) <= crossings.total(sample.transactions, start)
  for row, node in tidied {
    home = sample.placement[row]
    is_redirected = start[row] != home and plain_waste.is_lone(sample, row)
    expect node == start[row] or node == home or is_redirected
  }

  expect samples.fits(sample, tidied)
}

// Checking every row again after each one goes back would take far longer than a test may.
const chain = 20_000

// The last row hasn't moved, and each of the others can go back once the next one has. They all
// share a transaction with row 0, and they're all in one wide transaction.
test "a long chain of rows that share transactions goes back quickly" {
  var transactions: List<Transaction> = [reading(List.filled_by(chain, row => row))]
  for row in 0..chain {
    for other in [0, row + 1, row + 1, chain, chain] { transactions.push(reading([row, other])) }
  }

  placement = List.filled(chain + 1, NodeId(0))
  sample = Workload { capacities: [chain + 1, chain], placement, transactions }
  expect without_waste(sample, start: List.filled(chain, NodeId(1)) + [0]) == placement
}

test "a long chain of rows that make room for each other goes back quickly" {
  placement = List.filled_by(chain, row => Size(row + 1))
  sample = Workload { capacities: List.filled(chain + 1, Size(1)), placement }
  expect without_waste(sample, start: List.filled_by(chain, row => row)) == placement
}
