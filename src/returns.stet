// Works out what it would cost to leave out each of a plan's moves, in one pass over the workload.
import ./crossings { Site, exact_crossings, fewest_away, rows_away }
import ./transaction { RowId, Transaction }
import ./workload { NodeId }

// For each row, the crossings that would be added if it alone returned to its node in `homes`.
pub fn added_crossings(
  transactions: [Transaction],
  placement: [NodeId],
  homes: [NodeId],
) -> List<Int> {
  require placement.size == homes.size
  claim result.size == placement.size
  claim every row in 0..placement.size {
    result[row]
      == exact_crossings(transactions, placement.with_item_at(row, homes[row]))
        - exact_crossings(transactions, placement)
  }

  var added = List.filled(placement.size, 0)
  for transaction in transactions { add_transaction(edit added, transaction, placement, homes) }

  added
}

// The crossings that a transaction on these rows gains if one row, theirs or not, moves to `to`.
spec fn rise(rows: [RowId], placement: [NodeId], row: RowId, to: NodeId) -> Int {
  if row >= placement.size { return 0 }
  fewest_away(rows, placement.with_item_at(row, to), rows) - fewest_away(rows, placement, rows)
}

spec fn is_ascending(rows: [RowId]) -> Bool {
  every at in 1..rows.size { rows[at - 1] < rows[at] }
}

fn add_transaction(
  edit added: List<Int>,
  transaction: Transaction,
  placement: [NodeId],
  homes: [NodeId],
) {
  require added.size == placement.size, homes.size == placement.size
  claim added.size == placement.size
  claim every row in 0..placement.size {
    added[row] == (old added)[row] + rise(transaction.rows, placement, row, homes[row])
  }

  rows = transaction.rows
  rises = rises_of(rows, placement, homes)
  for at, row in rows {
    invariant every each in 0..placement.size {
      added[each]
        == (old added)[each]
          + if rows[..at].has(each) { rise(rows, placement, each, homes[each]) } else { 0 }
    }

    prove not rows[..at].has(row)
    added[row] += rises[at]
  }

  prove every row in 0..placement.size {
    if not rows.has(row) { rise(rows, placement, row, homes[row]) == 0 }
  } by {
    others_change_nothing(rows, placement, row, homes[row], rows)
  }
}

// A row that returns has the transaction run on its home, if that then has the most of the rows.
// Otherwise it only adds a crossing by leaving the one node that has the most.
fn rises_of(rows: [RowId], placement: [NodeId], homes: [NodeId]) -> List<Int> {
  proved require is_ascending(rows)
  claim result.size == rows.size
  claim every at, row in rows {
    row < homes.size and result[at] == rise(rows, placement, row, homes[row])
  }

  site = crossings.best_site(rows, placement)
  tally = crossings.rows_by_node(rows, placement)
  most = rows.size - site.crossings
  is_tied = tally.any((node, count) => node != site.node and count == most)
  var rises = List<Int>()
  for at, row in rows {
    invariant rises.size == at

    (from, to) = (placement[row], homes[row])
    if from == to {
      prove placement.with_item_at(row, to) == placement
      rises.push(0)
      continue
    }

    most_elsewhere = if from == site.node and not is_tied { most - 1 } else { most }
    proof after_a_move(rows, placement, at, to, site, is_tied)
    rises.push(most - max(most_elsewhere, (tally.get(to) else 0) + 1))
  }

  rises
}

// Only the row's old and new nodes change, so the best node afterward is the new one, the one that
// was best, or one that tied with it.
proof fn after_a_move(
  rows: [RowId],
  placement: [NodeId],
  at: Size,
  to: NodeId,
  site: Site,
  is_tied: Bool,
) {
  require is_ascending(rows), at < rows.size, rows[at] < placement.size, placement[rows[at]] != to
  require site.crossings == fewest_away(rows, placement, rows)
  require site.crossings == rows_away(rows, placement, site.node)
  require is_tied == any node: NodeId {
    node != site.node and rows_away(rows, placement, node) == site.crossings
  }

  spec moved = placement.with_item_at(rows[at], to)
  spec fewest = min(
    rows_away(rows, placement, to) - 1,
    site.crossings + Int(placement[rows[at]] == site.node and not is_tied),
  )
  claim fewest_away(rows, moved, rows) == fewest

  prove every node: NodeId {
    rows_away(rows, moved, node)
      == rows_away(rows, placement, node) + Int(node == placement[rows[at]]) - Int(node == to)
  } by {
    one_row_moves(rows, placement, at, to, node)
  }

  prove every node: NodeId {
    fewest_away(rows, moved, rows) <= rows_away(rows, moved, node)
  }

  fewest_is_at_least(rows, moved, rows, fewest)
}

proof fn one_row_moves(rows: [RowId], placement: [NodeId], at: Size, to: NodeId, node: NodeId) {
  require is_ascending(rows), at < rows.size, rows[at] < placement.size

  spec moved = placement.with_item_at(rows[at], to)
  claim rows_away(rows, moved, node)
    == rows_away(rows, placement, node) + Int(node == placement[rows[at]]) - Int(node == to)

  count_differs_at(rows, at, row => moved.get(row) == node, row => placement.get(row) == node)
}

proof fn others_change_nothing(
  rows: [RowId],
  placement: [NodeId],
  other: RowId,
  to: NodeId,
  candidates: [RowId],
) {
  require other < placement.size, not rows.has(other), not candidates.has(other)

  spec moved = placement.with_item_at(other, to)
  claim fewest_away(rows, moved, candidates) == fewest_away(rows, placement, candidates)

  if candidates.last() is some(last) {
    others_change_nothing(rows, placement, other, to, candidates[..candidates.size - 1])
  }
}

proof fn fewest_is_at_least(rows: [RowId], placement: [NodeId], candidates: [RowId], bound: Int) {
  require every node: NodeId { bound <= rows_away(rows, placement, node) }, bound <= rows.size
  claim bound <= fewest_away(rows, placement, candidates)

  if not candidates.is_empty() {
    fewest_is_at_least(rows, placement, candidates[..candidates.size - 1], bound)
  }
}
