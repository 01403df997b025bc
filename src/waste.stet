// Says which moves are wasted. Every move delays transactions, so a plan may have none of these.
import ./crossings { exact_crossings }
import ./plan
import ./returns
import ./transaction { RowId, Transaction }
import ./workload { NodeId, Workload }

// The row moves, its old node ends with room, and leaving out just that move adds no crossing.
pub spec fn is_needless_move(workload: Workload, placement: [NodeId], row: RowId) -> Bool {
  home = workload.placement.get(row) else return false
  node = placement.get(row) else return false
  node != home
    and placement.count(each => each == home) < (workload.capacities.get(home) else 0)
    and exact_crossings(workload.transactions, placement.with_item_at(row, home))
      <= exact_crossings(workload.transactions, placement)
}

pub spec fn has_no_needless_move(workload: Workload, placement: [NodeId]) -> Bool {
  every row in 0..placement.size { not is_needless_move(workload, placement, row) }
}

pub fn has_needless_move(workload: Workload, placement: [NodeId]) -> Bool {
  require placement.size == workload.placement.size
  claim result == not has_no_needless_move(workload, placement)

  loads = plan.rows_per_node(placement, workload.capacities.size)
  added = returns.added_crossings(workload.transactions, placement, workload.placement)
  for row, home in workload.placement {
    if placement[row] != home and loads[home] < workload.capacities[home] and added[row] <= 0 {
      return true
    }
  }

  false
}

// The row shares no transaction with another row.
pub spec fn is_lone(transactions: [Transaction], row: RowId) -> Bool {
  every transaction in transactions {
    if transaction.rows.has(row) {
      every other in transaction.rows { other == row }
    }
  }
}

pub spec fn is_lone_move(workload: Workload, placement: [NodeId], row: RowId) -> Bool {
  is_lone(workload.transactions, row) and placement.get(row) != workload.placement.get(row)
}

// No node both sends and receives lone rows.
pub spec fn relays_no_lone_row(workload: Workload, placement: [NodeId]) -> Bool {
  every sent, from in workload.placement {
    every received, to in placement {
      if is_lone_move(workload, placement, sent) and is_lone_move(workload, placement, received) {
        from != to
      }
    }
  }
}

pub fn relays_a_lone_row(workload: Workload, placement: [NodeId]) -> Bool {
  require placement.size == workload.placement.size
  claim result == not relays_no_lone_row(workload, placement)

  lone = lone_rows(workload.transactions, placement.size)
  var senders = Set<NodeId>()
  for row, from in workload.placement {
    invariant every node: NodeId {
      senders.has(node) == any sent in 0..row {
        workload.placement[sent] == node and is_lone_move(workload, placement, sent)
      }
    }

    if lone[row] and placement[row] != from { senders.add(from) }
  }

  for row, to in placement {
    if lone[row] and to != workload.placement[row] and senders.has(to) { return true }
  }

  false
}

// Says of each row whether it's lone.
fn lone_rows(transactions: [Transaction], row_count: Size) -> List<Bool> {
  claim result.size == row_count
  claim every row in 0..row_count { result[row] == is_lone(transactions, row) }

  var lone = List.filled(row_count, true)
  for at, transaction in transactions {
    if transaction.rows.size > 1 {
      for done, row in transaction.rows {
        invariant every each in 0..row_count {
          lone[each]
            == (is_lone(transactions[..at], each) and not transaction.rows[..done].has(each))
        }

        lone[row] = false
      }
    }
  }

  lone
}
