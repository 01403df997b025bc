// What a finished run left on the nodes' disks, and the checks that it's a serial outcome and that
// no node went over its limit.
import ./coordinator { Decision }
import ./node { Node }
import ./room { ExtraRoom }
import ./store { TransactionId }
import ./transaction {
  Abort, RowId, Transaction, Values, is_view, run_alone, other_rows_are_untouched,
}
import ./workload { NodeId, Placement, Workload }

pub data Record { id: TransactionId, decision: Decision }

pub data FinalRow { id: RowId, node: NodeId, value: Int }

// `records` is in the recorded order, which is by stamp. Transactions with equal stamps share no
// row. `rows` is in order of id.
pub data History { records: List<Record>, rows: List<FinalRow> }

pub table Violation | message: Str {
  not_decided_once  | "a transaction wasn't decided exactly once"
  not_serial        | "a transaction's result isn't the one that its place in the order gives"
  wrong_rows        | "a row is missing, repeated, on the wrong node or has the wrong value"
  over_limit        | "a node held more rows than its capacity and the extra room allow"
}

// It has each decision and each row that's on these nodes, as many times as they do, and no other.
pub spec fn History.is_of(self, nodes: [Node]) -> Bool {
  are_records_of(@records, nodes) and is_by_stamp(@records) and are_rows_of(@rows, nodes)
}

pub spec fn are_records_of(records: [Record], nodes: [Node]) -> Bool {
  (every id: TransactionId {
    records.count(record => record.id == id) == nodes.count(node => node.coordinator.log.has(id))
  })
    and every record in records {
      any node in nodes {
        node.coordinator.log.get(record.id) is some(decision)
          and identical(decision, record.decision)
      }
    }
}

pub spec fn is_by_stamp(records: [Record]) -> Bool {
  every at in 1..records.size { records[at - 1].decision.stamp <= records[at].decision.stamp }
}

pub spec fn are_rows_of(rows: [FinalRow], nodes: [Node]) -> Bool {
  (every id: RowId {
    rows.count(row => row.id == id) == nodes.count(node => node.owner.store.rows.has(id))
  })
    and every row in rows {
      row.node < nodes.size and nodes[row.node].owner.store.rows.get(row.id)?.value == row.value
    }
}

pub fn History.of(nodes: [Node]) -> History {
  claim result.is_of(nodes)

  History { records: records_of(nodes), rows: rows_of(nodes) }
}

fn records_of(nodes: [Node]) -> List<Record> {
  claim are_records_of(result, nodes) and is_by_stamp(result)

  var records = List<Record>()
  for at, node in nodes {
    for id, decision in node.coordinator.log {
      invariant every other: TransactionId {
        records.count(record => record.id == other)
          == nodes[..at].count(each => each.coordinator.log.has(other))
            + if node.coordinator.log.has(other) and not _rest.has(other) { 1 } else { 0 }
      }

      invariant every record in records {
        any each in nodes[..at + 1] {
          each.coordinator.log.get(record.id) is some(logged) and identical(logged, record.decision)
        }
      }

      records.push(Record { id, decision })
    }
  }

  records.sort_by(record => (record.decision.stamp, record.id))
  records
}

fn rows_of(nodes: [Node]) -> List<FinalRow> {
  claim are_rows_of(result, nodes)

  var rows = List<FinalRow>()
  for at, node in nodes {
    for id, row in node.owner.store.rows {
      invariant every other: RowId {
        rows.count(each => each.id == other)
          == nodes[..at].count(each => each.owner.store.rows.has(other))
            + if node.owner.store.rows.has(other) and not _rest.has(other) { 1 } else { 0 }
      }

      invariant every each in rows {
        each.node <= at and nodes[each.node].owner.store.rows.get(each.id)?.value == each.value
      }

      rows.push(FinalRow { id, node: at, value: row.value })
    }
  }

  rows.sort_by(row => row.id)
  rows
}

// The values after running the committed transactions one at a time, in the order of these records.
pub spec fn serial_values(records: [Record], workload: Workload) -> [Int] {
  last = records.last() else return workload.values
  before = serial_values(records[..records.size - 1], workload)
  transaction = workload.transactions.get(last.id) else return before
  if last.decision.abort is none { run_alone(transaction.steps, before).database } else { before }
}

// All that a finished run has to get right.
pub spec fn History.is_right(self, workload: Workload, placement: [NodeId]) -> Bool {
  are_decided_once(@records, workload.transactions.size)
    and are_serial(@records, workload)
    and are_final_rows(@rows, placement, serial_values(@records, workload))
}

pub spec fn are_decided_once(records: [Record], transaction_count: Int) -> Bool {
  is_permutation(records.map(record => Int(record.id)), range_list(0, transaction_count))
}

// Each commit or abort is the one that the transaction's place in the order gives.
pub spec fn are_serial(records: [Record], workload: Workload) -> Bool {
  every at, record in records {
    workload.transactions.get(record.id) is some(transaction)
      and record.decision.is_right(transaction, serial_values(records[..at], workload))
  }
}

// Each row is there once, on its node and with its value, and there's no other row.
pub spec fn are_final_rows(rows: [FinalRow], placement: [NodeId], values: [Int]) -> Bool {
  rows.size == values.size and every id, row in rows {
    row.id == id and placement.get(id) == row.node and row.value == values[id]
  }
}

// Runs the transactions again, one at a time, and fails with a Violation if anything differs.
pub fn History.check(self, workload: Workload, placement: Placement) {
  claim succeeds == @is_right(workload, placement)

  check_ids(@records, workload.transactions.size)

  var values = copy workload.values
  for at, record in @records {
    invariant values == serial_values(@records[..at], workload)
    invariant every earlier in 0..at {
      workload.transactions.get(@records[earlier].id) is some(transaction)
        and @records[earlier].decision.is_right(
          transaction,
          serial_values(@records[..earlier], workload),
        )
    }

    replay(workload.transactions[record.id], record.decision, edit values)
  }

  check_rows(@rows, placement, values)
}

fn check_ids(records: [Record], transaction_count: Size) {
  claim succeeds == are_decided_once(records, transaction_count)

  ids = records.map(record => Int(record.id)).sorted()
  expected = List.filled_by(transaction_count, id => id)
  prove expected == range_list(0, transaction_count)
  if ids != expected { fail Violation.not_decided_once }
}

// Runs one transaction on `values`, and fails if its recorded decision is anything else.
fn replay(transaction: Transaction, decision: Decision, edit values: List<Int>) {
  claim succeeds == decision.is_right(transaction, old values)
  claim if succeeds { values == run_alone(transaction.steps, old values).database }

  spec outcome = run_alone(transaction.steps, old values)
  found: Values = Map.of(transaction.rows, row => (row, values[row]))
  prove is_view(found, transaction.rows, values)
  var abort: Abort? = none
  left = transaction.run(found) catch reason {
    abort = reason
    found
  }

  prove abort == outcome.abort and is_view(left, transaction.rows, outcome.database)
  if abort != decision.abort or left != decision.values { fail Violation.not_serial }

  prove every row in 0..values.size {
    if not left.has(row) { outcome.database.get(row) == values.get(row) }
  } by {
    other_rows_are_untouched(transaction.steps, values, row)
  }

  for row, value in left {
    invariant values.size == outcome.database.size
    invariant every id in 0..values.size { _rest.has(id) or values[id] == outcome.database[id] }

    values[row] = value
  }
}

fn check_rows(rows: [FinalRow], placement: Placement, values: [Int]) {
  claim succeeds == are_final_rows(rows, placement, values)

  expected =
    List.filled_by(values.size, id => FinalRow { id, node: placement[id], value: values[id] })
  if rows != expected { fail Violation.wrong_rows }
}

// `peak_rows` has the most rows that each node held just after an install.
pub spec fn is_within_room(
  peak_rows: Map<NodeId, Int>,
  capacities: [Size],
  extra_room: ExtraRoom?,
) -> Bool {
  extra = extra_room else return true
  every node, capacity in capacities {
    if peak_rows.get(node) is some(peak) { peak <= capacity + extra }
  }
}

pub fn check_room(peak_rows: Map<NodeId, Int>, capacities: [Size], extra_room: ExtraRoom?) {
  claim succeeds == is_within_room(peak_rows, capacities, extra_room)

  extra = extra_room else return
  for node, capacity in capacities {
    if peak_rows.get(node) is some(peak) and peak - capacity > extra { fail Violation.over_limit }
  }
}

// If the nodes' history passes the check, each transaction is in the log of exactly one of them.
pub proof fn each_is_logged_once(
  nodes: [Node],
  records: [Record],
  transaction_count: Size,
  id: TransactionId,
) {
  require are_records_of(records, nodes),
    are_decided_once(records, transaction_count),
    id < transaction_count
  claim nodes.count(node => node.coordinator.log.has(id)) == 1

  prove range_list(0, transaction_count).count_of(id) == 1
}

// It also has each row on its own node, with its final value, and on no other node.
pub proof fn each_row_is_in_place(
  nodes: [Node],
  rows: [FinalRow],
  placement: [NodeId],
  values: [Int],
  id: RowId,
) {
  require are_rows_of(rows, nodes), are_final_rows(rows, placement, values), id < values.size
  claim nodes[placement[id]].owner.store.rows.get(id)?.value == values[id]
  claim nodes.count(node => node.owner.store.rows.has(id)) == 1
}
