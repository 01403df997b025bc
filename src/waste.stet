// Says which moves are wasted. Every move delays transactions, so a plan may have none of these.
import ./crossings { exact_crossings }
import ./plan
import ./returns
import ./transaction { RowId }
import ./workload { NodeId, Workload }

// The row moves, its old node ends with room, and leaving out just that move adds no crossing.
pub spec fn is_needless_move(workload: Workload, placement: [NodeId], row: RowId) -> Bool {
  home = workload.placement.get(row) else return false
  node = placement.get(row) else return false
  node != home
    and placement.count(each => each == home) < (workload.capacities.get(home) else 0)
    and exact_crossings(workload.transactions, placement.with_item_at(row, home))
      <= exact_crossings(workload.transactions, placement)
}

pub spec fn has_no_needless_move(workload: Workload, placement: [NodeId]) -> Bool {
  every row in 0..placement.size { not is_needless_move(workload, placement, row) }
}

pub fn has_needless_move(workload: Workload, placement: [NodeId]) -> Bool {
  require placement.size == workload.placement.size
  claim result == not has_no_needless_move(workload, placement)

  loads = plan.rows_per_node(placement, workload.capacities.size)
  added = returns.added_crossings(workload.transactions, placement, workload.placement)
  for row, home in workload.placement {
    if placement[row] != home and loads[home] < workload.capacities[home] and added[row] <= 0 {
      return true
    }
  }

  false
}
