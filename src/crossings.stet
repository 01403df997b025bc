// Counts crossings. A transaction runs on the node that has the most of its rows, and each of its
// rows that lives elsewhere is one crossing.
import ./transaction { RowId, Transaction }
import ./workload { NodeId }

// How many of these rows don't live on the node.
pub spec fn rows_away(rows: [RowId], placement: [NodeId], node: NodeId) -> Int {
  rows.size - rows.count(row => placement.get(row) == node)
}

// The fewest rows that are away from any of the nodes that hold one of `candidates`.
pub spec fn fewest_away(rows: [RowId], placement: [NodeId], candidates: [RowId]) -> Int {
  claim result <= rows.size
  claim every row in candidates {
    if placement.get(row) is some(node) { result <= rows_away(rows, placement, node) }
  }

  last = candidates.last() else return rows.size
  others = fewest_away(rows, placement, candidates[..candidates.size - 1])
  node = placement.get(last) else return others
  min(others, rows_away(rows, placement, node))
}

pub spec fn exact_crossings(transactions: [Transaction], placement: [NodeId]) -> Int {
  transactions.sum(transaction => fewest_away(transaction.rows, placement, transaction.rows))
}

// How many of these rows each node has. A node that has none isn't listed.
pub fn rows_by_node(rows: [RowId], placement: [NodeId]) -> Map<NodeId, Int> {
  claim every node: NodeId {
    (result.get(node) else 0) == rows.size - rows_away(rows, placement, node)
  }

  var tally = Map<NodeId, Int>()
  for at, row in rows {
    invariant every node: NodeId {
      (tally.get(node) else 0) == rows[..at].count(each => placement.get(each) == node)
    }

    tally.increment(placement[row])
  }

  tally
}

// Where a transaction runs, and how many of its rows live elsewhere.
pub data Site { node: NodeId, crossings: Int }

// Between nodes that have equally many of the rows, this picks the one with the earliest row.
pub fn best_site(rows: [RowId], placement: [NodeId]) -> Site {
  require not rows.is_empty()
  claim result.crossings == fewest_away(rows, placement, rows)
  claim result.crossings == rows_away(rows, placement, result.node)

  tally = rows_by_node(rows, placement)
  var best = Site { node: placement[rows[0]], crossings: rows.size }
  for row in rows {
    node = placement[row]
    crossings = rows.size - tally[node]
    if crossings < best.crossings { best = Site { node, crossings } }
  }

  best
}

pub fn total(transactions: [Transaction], placement: [NodeId]) -> Int {
  claim result == exact_crossings(transactions, placement)

  var sum = 0
  for transaction in transactions { sum += best_site(transaction.rows, placement).crossings }

  sum
}

test best_site {
  [0], [3]                      => Site { node: 3, crossings: 0 }
  [0, 1], [3, 3]                => Site { node: 3, crossings: 0 }
  [0, 1], [3, 2]                => Site { node: 3, crossings: 1 }
  [0, 1, 2], [0, 1, 2]          => Site { node: 0, crossings: 2 }
  [0, 1, 2, 4], [0, 1, 2, 0, 1] => Site { node: 1, crossings: 2 }
}
