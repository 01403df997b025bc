// Says which moves are wasted. Every move delays transactions, so a plan may have none of these.
import ./crossings { exact_crossings }
import ./transaction { RowId }
import ./workload { NodeId, Workload }

// The row moves, its old node ends with room, and leaving out just that move adds no crossing.
pub spec fn is_needless_move(workload: Workload, placement: [NodeId], row: RowId) -> Bool {
  home = workload.placement.get(row) else return false
  node = placement.get(row) else return false
  node != home
    and placement.count(each => each == home) < (workload.capacities.get(home) else 0)
    and exact_crossings(workload.transactions, placement.with_item_at(row, home))
      <= exact_crossings(workload.transactions, placement)
}

pub spec fn has_no_needless_move(workload: Workload, placement: [NodeId]) -> Bool {
  every row in 0..placement.size { not is_needless_move(workload, placement, row) }
}
