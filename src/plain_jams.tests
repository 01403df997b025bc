// A slow, plain model of which moves are jammed.
import ./transaction { RowId }
import ./workload { Placement, Workload }

// Merges the groups of each move's two nodes, and lists the moves of groups that all start full.
pub fn jammed_rows(workload: Workload, placement: Placement) -> List<RowId> {
  var groups = List.filled_by(workload.capacities.size, node => node)
  for row, from in workload.placement {
    (merged, kept) = (groups[from], groups[placement[row]])
    groups = groups.map(group => if group == merged { kept } else { group })
  }

  var with_room = Set<Int>()
  for node, capacity in workload.capacities {
    if workload.placement.count(each => each == node) < capacity { with_room.add(groups[node]) }
  }

  var jammed = List<RowId>()
  for row, from in workload.placement {
    if placement[row] != from and not with_room.has(groups[from]) { jammed.push(row) }
  }

  jammed
}
