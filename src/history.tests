import ./simulation { Settings }

const sample = """
  node east 1
  node west 1
  row ann east 10
  row bo west 0
  txn transfer ann bo 7
  txn transfer ann bo 7
  """

// Checks the history of a real run, after it has been tampered with.
fn check_after(tamper: fn(edit History)) {
  observed = workload.parse(sample)
  finished = simulation.run(observed, [], Settings {})
  var history = History.of(finished.cluster.nodes)
  tamper(edit history)
  history.check(observed, observed.placement)
}

test "a real run passes, with its transactions in order" {
  check_after(history => {
    expect history.records.map(record => (record.id, record.decision.abort))
      == [(0, none), (1, :insufficient)]
    expect history.rows.map(row => row.value) == [3, 7]
  })
}

test "a history that's wrong in any way fails" {
  expect check_after(history => history.records.truncate(1)) fails :not_decided_once
  expect check_after(history => history.records[1].id = 0) fails :not_decided_once
  expect check_after(history => history.records.reverse()) fails :not_serial
  expect check_after(history => history.rows[0].value = 10) fails :wrong_rows
  expect check_after(history => history.rows[0].node = 1) fails :wrong_rows
  expect check_after(history => history.rows.truncate(1)) fails :wrong_rows
  expect check_after(history => history.rows.push(FinalRow {
    id: 1,
    node: 0,
    value: 7,
  })) fails :wrong_rows
}

test "a decision that's wrong fails, though the final values are right" {
  at = each(0, 1)  // The commit, and the abort.
  expect check_after(history => history.records[at].decision.values[0] += 1) fails :not_serial
  expect check_after(history => history.records[at].decision.values[2] = 0) fails :not_serial
  expect check_after(history => history.records[at].decision.values.clear()) fails :not_serial
  expect check_after(history => history.records[at].decision.abort = :overflow) fails :not_serial
  expect check_after(history => history.records[1].decision.abort = none) fails :not_serial
}

test "a run fails its check if a node went over its limit, and only if there is one" {
  peak_rows: Map<NodeId, Int> = Map.of_pairs([(0, 3), (1, 7)])
  expect check_room(peak_rows, [3, 5], each(0, 1)) fails :over_limit
  expect check_room(peak_rows, [3, 5], each(2, Int.max_value())) succeeds
  expect check_room(peak_rows, [3, 5], none) succeeds
}
