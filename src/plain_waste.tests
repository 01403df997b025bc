// A slow, plain model of which moves are wasted.
import ./crossings
import ./transaction { RowId }
import ./workload { NodeId, Placement, Workload }

// Leaves out each move in turn, and lists the rows for which that fits and adds no crossing.
pub fn needless_moves(workload: Workload, placement: Placement) -> List<RowId> {
  planned = crossings.total(workload.transactions, placement)
  var needless = List<RowId>()
  for row, home in workload.placement {
    if placement[row] == home { continue }

    var without = copy placement
    without[row] = home
    fits = without.count(node => node == home) <= workload.capacities[home]
    if fits and crossings.total(workload.transactions, without) <= planned { needless.push(row) }
  }

  needless
}

pub fn is_lone(workload: Workload, row: RowId) -> Bool {
  workload.transactions.all(each => each.rows == [row] or not each.rows.has(row))
}

// Lists the nodes that both send and receive lone rows.
pub fn relays(workload: Workload, placement: Placement) -> List<NodeId> {
  var senders = Set<NodeId>(), receivers = Set<NodeId>()
  for row, home in workload.placement {
    if is_lone(workload, row) and placement[row] != home {
      senders.add(home)
      receivers.add(placement[row])
    }
  }

  senders.intersection(receivers).keys()
}
