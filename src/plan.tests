const sample = """
  node east 2
  node west 2
  row ann east 0
  row bo west 0
  row cy west 0
  txn read ann; read bo
  txn read ann; read bo
  txn read bo; read cy
  """

test "a placement that fits and has fewer crossings is accepted" {
  plan = accept(workload.parse(sample), [0, 0, 1]) else panic("refused")
  expect plan.moves == [Move { row: 1, from: 1, to: 0 }]
  expect (plan.crossings_before, plan.crossings_after) == (2, 1)
}

fn is_accepted(proposed: Placement) -> Bool { accept(workload.parse(sample), proposed) is not none }

test is_accepted {
  [1, 1, 0]    => true
  [0, 1, 1]    => false  // Nothing moves.
  [1, 0, 0]    => false  // A tie.
  [0, 1, 0]    => false  // More crossings.
  [1, 1, 1]    => false  // No crossings, but west is over its capacity.
  [2, 2, 1]    => false  // There's no such node.
  [0, 0]       => false  // A row is left out.
  [0, 0, 1, 1] => false  // A row is made up.
}

test "a needless move is refused, but a move that makes room isn't" {
  rows = "row ann east 0\nrow bo west 0\nrow cy west 0\ntxn read ann; read bo"
  expect accept(workload.parse("node east 1\nnode west 3\n{rows}"), [1, 1, 0]) is none
  expect accept(workload.parse("node east 1\nnode west 2\n{rows}"), [1, 1, 0]) is not none
}

test "a lone row may make room, but not by taking the place of another that has to move on" {
  crowded = workload.parse("""
    node east 2
    node west 1
    node north 1
    row ann east 0
    row bo west 0
    row cy east 0
    row di north 0
    txn read ann; read bo
    """)
  expect accept(crowded, [0, 0, 1, 2]) is not none
  expect accept(crowded, [0, 0, 2, 1]) is none
}

test "a trade between full nodes is only refused if there's no extra room" {
  full = workload.parse(sample.replace("east 2", "east 1"))
  expect accept(full, [1, 1, 0]) is not none
  expect accept(full, [1, 1, 0], extra_room: 1) is not none
  expect accept(full, [1, 1, 0], extra_room: 0) is none
  expect accept(workload.parse(sample), [1, 1, 0], extra_room: 0) is not none
}

test "a placement is refused if it moves more rows than the limit" {
  expect accept(workload.parse(sample), [1, 1, 0], max_moves: 2) is not none
  expect accept(workload.parse(sample), [1, 1, 0], max_moves: 1) is none
  expect accept(workload.parse(sample), [0, 0, 1], max_moves: 1) is not none
  expect accept(workload.parse(sample), [0, 0, 1], max_moves: 0) is none
}
