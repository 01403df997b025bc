import ./samples { reading }
import ./workload { Workload }

test "a popular row is in few groups" {
  star = Workload {
    placement: List.filled(1000, NodeId(0)),
    transactions: List.filled_by(1000, row => reading([0, row])),
  }

  found = find(UsageGraph.of(star), star.placement, [], limit: 500)
  expect found.count(rows => rows.has(0)) <= 12
  expect found.map(rows => rows.size).max() == 500
}
