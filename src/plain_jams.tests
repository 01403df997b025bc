// A slow, plain model of which moves are jammed.
import ./transaction { RowId }
import ./workload { Placement, Workload }

// Gives each move's two nodes one label, and lists the moves whose label's nodes all start full.
pub fn jammed_rows(workload: Workload, placement: Placement) -> List<RowId> {
  var labels = List.filled_by(workload.capacities.size, node => node)
  for row, from in workload.placement {
    (merged, kept) = (labels[from], labels[placement[row]])
    labels = labels.map(label => if label == merged { kept } else { label })
  }

  var with_room = Set<Int>()
  for node, capacity in workload.capacities {
    if workload.placement.count(each => each == node) < capacity { with_room.add(labels[node]) }
  }

  var jammed = List<RowId>()
  for row, from in workload.placement {
    if placement[row] != from and not with_room.has(labels[from]) { jammed.push(row) }
  }

  jammed
}
