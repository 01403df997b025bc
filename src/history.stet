// What a finished run left on the nodes' disks, and the check that it's a serial outcome.
import ./coordinator { Decision }
import ./node { Node }
import ./store { TransactionId }
import ./transaction { Abort, RowId, Values }
import ./workload { NodeId, Placement, Workload }

pub data Record { id: TransactionId, decision: Decision }

pub data FinalRow { id: RowId, node: NodeId, value: Int }

// `records` is in the recorded order, which is by stamp. Transactions with equal stamps share no
// row. `rows` is in order of id.
pub data History { records: List<Record>, rows: List<FinalRow> }

pub table Violation | message: Str {
  not_decided_once  | "a transaction wasn't decided exactly once"
  not_serial        | "a transaction's result isn't the one that its place in the order gives"
  wrong_rows        | "a row is missing, repeated, on the wrong node or has the wrong value"
}

pub fn History.of(nodes: [Node]) -> History {
  var records = List<Record>(), rows = List<FinalRow>()
  for at, node in nodes {
    for id, decision in node.coordinator.log { records.push(Record { id, decision }) }
    for id, row in node.owner.store.rows { rows.push(FinalRow { id, node: at, value: row.value }) }
  }

  records.sort_by(record => (record.decision.stamp, record.id))
  rows.sort_by(row => row.id)
  History { records, rows }
}

// Runs the transactions again, one at a time, and fails with a Violation if anything differs.
pub fn History.check(self, workload: Workload, placement: Placement) {
  ids = @records.map(record => record.id).sorted()
  if ids != List.filled_by(workload.transactions.size, id => id) { fail Violation.not_decided_once }

  var values = copy workload.values
  for record in @records {
    transaction = workload.transactions[record.id]
    found: Values = Map.of(transaction.rows, row => (row, values[row]))
    var abort: Abort? = none
    left = transaction.run(found) catch reason {
      abort = reason
      found
    }

    if abort != record.decision.abort or left != record.decision.values {
      fail Violation.not_serial
    }

    for row, value in left { values[row] = value }
  }

  expected =
    List.filled_by(values.size, id => FinalRow { id, node: placement[id], value: values[id] })
  if @rows != expected { fail Violation.wrong_rows }
}
